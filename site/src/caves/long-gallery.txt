#####1##########2##@.####3#####4########
###################..###################
###################..###################
########A####B#####..##C################
#######.v......####....v.###############
######..........###.......##############
#####...........###.......##############
#####......................#############
#####.......................############
####....^.......#####..^.....###########
###...#####################...##########
##...#######################...#########
#...#########################...########
#..######################G####...#H#####
#..###D####E####F#######.v.####.....####
#..##......v....v.#####.....###......###
#..................###......###.......##
##....................................##
###...................................##
###.................####.^.######.....##
##.........^....^.##################..##
##..################################...#
##..################################...#
##..##########J###K###L###M#########...#
##..##I######.v...v.....*...######N#..##
##....v.####.................####.v...##
##.......###..................##......##
###...................................##
###...................................##
###......####.^...^..........##.......##
#####.^.########################..^.####
########################################
########################################

1 rains 2 on A
2 rains 2 on B
3 rains 4 on C
4 rains 4 on H
A drips to E then D marked
B drips to F then E
C drips to F then G
D drips to I then J marked
E drips to K then J
F drips to K then L
G drips to L then M
H drips to M then N
I drips to river then river
J drips to river then river
K drips to river then river marked
L drips to river then river
M drips to river then river
N drips to river then river
