.......######.......
.....##########.....
...##############...
..################..
..################..
.##################.
.##################.
####################
####################
####################
####################
####################
####################
.##################.
.##################.
..################..
..################..
...##############...
.....##########.....
.......######.......
