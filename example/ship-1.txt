...........##...........
...........##...........
..........####..........
..........####..........
..........####..........
.........######.........
.........######.........
.........######.........
.........######.........
........########........
......############......
....################....
..####################..
########################
########################
.........######.........
...........##...........
...........##...........
........................
........................
........................
........................
