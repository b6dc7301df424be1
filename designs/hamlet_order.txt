# How a playtester began the hamlet.
farmer, house, storehouse
