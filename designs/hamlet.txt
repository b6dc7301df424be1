# A small opening: raise a watchtower.
resource food   start 100  cap 200
resource wood   start 40   cap 100

building hall       start 1  limit 1  houses 4
worker builder      start 1  limit 1
worker farmer       start 1  limit 3  time 15  cost 50 food  uses hall  yields 1 food
worker woodcutter   start 1  limit 4  time 15  cost 50 food  uses hall  yields 1 wood
building house      limit 1  time 20  cost 30 wood   uses builder  houses 4
building storehouse limit 2  time 25  cost 60 wood   uses builder  stores 150 wood
building watchtower limit 1  time 40  cost 350 wood, 80 food  uses builder

goal 1 watchtower
