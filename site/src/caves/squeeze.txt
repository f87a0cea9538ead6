#######1#####2#####3###@.##4########
#######################..###########
#######################..###########
################B####C#..###########
########A######.v....v...###########
#######...####..v....v...###########
######.....##............###########
######...................###########
####............^....^...###########
###.........##..^....^...###########
###..##...#############..###########
###..##################..###########
##...##################..###########
##...#D#######E###F####..####H######
##....v.#####.v.*.v####..###...#####
##.......###.......G###.........####
##.......##........v.##..........###
##...............................###
###.............................####
#####.^..###..^...^....####....#####
###################....#############
###################^.###############
####################################
####################################

1 rains 4 on A
2 rains 3 on B
3 rains 4 on C
4 rains 4 on H
A drips to D then E
B drips to F then E
C drips to G then F marked
D drips to river then river
E drips to river then river marked
F drips to river then river
G drips to river then river
H drips to river then river
