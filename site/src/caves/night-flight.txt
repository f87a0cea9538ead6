#######1######@.###2####3#########
#############...##################
#############..###################
#########A##...###########C#######
########.v....####B######.v.######
#######..v....###.v.####.....#####
######........##.....###......####
######.......###.....##.......####
######.......##...............####
######........................####
######...^.....................###
######...^.####.......###.^....###
######..########..^.#########..###
######..#####################..###
#####...#####################..###
#####...#D####E########F###G#..###
#####.......*.v.######.....v...###
#####............####.........####
#####.............##..........####
#####..........................###
#######........................###
########......^.######.....^..####
##################################
##################################

1 rains 3 on A
2 rains 3 on B
3 rains 3 on C
A drips to E then D
B drips to F then E
C drips to G then F
D drips to river then river
E drips to river then river marked
F drips to river then river
G drips to river then river
