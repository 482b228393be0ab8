..................##
.................###
................###.
...............###..
..............###...
.............###....
............###.....
...........###......
..........###.......
.........###........
........###.........
.......###..........
...#..###...........
..######............
...####.............
...####.............
..######............
.###..#.............
###.................
##..................
