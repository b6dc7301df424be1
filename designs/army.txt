# The gatherers also do the building. The goal is an army from several barracks and factories.
resource minerals  start 50
resource gas       start 0

building base      start 1  limit 1  houses 15
worker gatherer    start 8  limit 16  time 12  cost 50 minerals  uses base  yields 1 minerals
building depot     limit 6  time 21  cost 100 minerals  uses gatherer  houses 8
building refinery  limit 2  time 21  cost 75 minerals   uses gatherer  yields 2 gas
building barracks  limit 3  time 46  cost 150 minerals  uses gatherer  needs 1 depot
building factory   limit 2  time 43  cost 150 minerals, 100 gas  uses gatherer  needs 1 barracks
worker soldier     limit 16  time 18  cost 50 minerals  uses barracks
worker tank        limit 3  time 32  cost 150 minerals, 125 gas  uses factory

goal 16 soldier, 3 tank
