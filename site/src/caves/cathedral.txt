######1#####2####3#####4####5###@.########
############Y###############Z###..########
################################...#######
#################################..#######
#######A#########B########C####D#..#######
######.v.#######...######..........#######
#####..v..#####.....####...........#######
####.......####......##............#######
####...............................#######
###....^...........................#######
##.....^.######.....#####...........######
##..##############################..######
#...##############################...#####
#..################################..#####
#..###E###F#####################I##..#####
#..##.....v.########G###H######.v....#####
#............######.....v.####..v....#####
#............#####......v..###......######
##.........................##.......######
##..........................#...^...######
##........^.#####.......^...###.^...######
##...##############.....^..#######..######
###..#############################..######
###..#############################..######
###..#J#######K###L####M###N###O##..######
###.....#####............*.....v....######
###......###........................######
###.......##........................######
###.................................######
####..............................########
####.....###...................^.#########
##########################################
##########################################

1 rains 4 on A
2 rains 3 on Y
3 rains 4 on B
4 rains 1 on C
5 rains 4 on Z
Y forks to A and B
Z forks to C and D
A drips to F then E
B drips to G then F
C drips to G then H
D drips to I then H
E drips to J then K
F drips to L then K
G drips to L then M
H drips to N then M
I drips to N then O marked
J drips to river then river marked
K drips to river then river marked
L drips to river then river
M drips to river then river marked
N drips to river then river
O drips to river then river
