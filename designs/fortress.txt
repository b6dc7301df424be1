# The castle with higher limits: a keep, eight archers and some gold. A tick is a second.
resource food   start 200  cap 400
resource wood   start 150  cap 400
resource stone  start 0    cap 300
resource gold   start 0    cap 300

building town_hall
  start 1, limit 1
  houses 6

worker builder
  start 1, limit 2, time 20
  cost 50 food
  uses town_hall

worker farmer
  start 2, limit 10, time 20
  cost 50 food
  uses town_hall
  yields 1 food

worker woodcutter
  start 1, limit 10, time 20
  cost 50 food
  uses town_hall
  yields 1 wood

worker mason
  limit 5, time 25
  cost 60 food, 20 wood
  needs 1 quarry
  uses town_hall
  yields 1 stone

worker miner
  limit 5, time 25
  cost 60 food, 20 wood
  needs 1 mine
  uses town_hall
  yields 1 gold

building house
  limit 5, time 25
  cost 40 wood
  uses builder
  houses 5

building mill
  limit 2, time 35
  cost 120 wood
  uses builder
  yields 2 food

building quarry
  limit 1, time 35
  cost 100 wood
  uses builder

building mine
  limit 1, time 40
  cost 100 wood, 30 stone
  uses builder

building storehouse
  limit 2, time 30
  cost 90 wood
  uses builder
  stores 300 food, 300 wood, 300 stone, 300 gold

building barracks
  limit 2, time 50
  cost 175 wood, 50 stone
  uses builder

worker archer
  limit 8, time 30
  cost 40 food, 45 wood, 45 gold
  uses barracks

building keep
  limit 1, time 90
  cost 300 wood, 500 stone, 150 gold
  needs 1 barracks
  uses builder

goal 1 keep, 8 archer, 300 gold
