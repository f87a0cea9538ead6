######1#####2######@.#########
##################...#########
##################..##########
#########A####B##...##########
########.v....v....###########
#######..v....v....###########
######............############
######............############
######.............###########
######..............##########
#####....^....^......#########
####.....^....^..##...########
###...##############...#######
###..################...######
###..#################..######
##...##C##############..######
##.....v.#######D###E#..######
##.....v..#####...*.v...######
###.......####..........######
###........###..........######
####.......##...........######
####....................######
####...^................######
######.^.####...........######
###############.....^.########
##############################
##############################

1 rains 3 on A
2 rains 3 on B
A drips to D then C
B drips to D then E
C drips to river then river marked
D drips to river then river marked
E drips to river then river
