# An advance to the next age, and then archers.
resource food  start 100
resource wood  start 100
resource gold  start 100

building town_center  start 1  limit 1  houses 5
worker builder        start 1  limit 1
worker farmer         start 2  limit 14  time 25  cost 50 food  uses town_center  yields 1 food
worker woodcutter     start 1  limit 14  time 25  cost 50 food  uses town_center  yields 1 wood
worker miner          limit 10  time 25  cost 50 food  uses town_center  yields 1 gold
  needs 1 mining_camp
building house        limit 8  time 25  cost 30 wood   uses builder  houses 5
building mill         limit 1  time 35  cost 100 wood  uses builder
building mining_camp  limit 1  time 35  cost 100 wood  uses builder
building barracks     limit 1  time 50  cost 175 wood  uses builder
building next_age     limit 1  time 130  cost 1300 food, 400 gold  uses town_center  needs 1 mill, 1 barracks
building range        limit 3  time 50  cost 175 wood  uses builder  needs 1 next_age
worker archer         limit 10  time 35  cost 25 wood, 45 gold  uses range

goal 10 archer
