...........##...........
...........##...........
..........####..........
..........####..........
..........####..........
.........######.........
.........######.........
.........######.........
.........######.........
........########........
......############......
....################....
..####################..
########################
########################
.........######.........
..........####..........
..........####..........
..........####..........
..........####..........
...........##...........
...........##...........
