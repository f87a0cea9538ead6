######@.#####1####2#####3######4########
######..################Y###############
#####...################################
#####..#################################
#####..#################################
#####...###A########B########C##########
######.....v.######.v.######...#########
#######.......####.....####.....########
#######.......####......##.......#######
#######...........................######
######............................######
######..##.^.######.^..#####......######
#####...########################..######
#####..#########################..######
#####..###############F#########..######
#####..#D###E########.v.######G#..######
#####.........######.....####.v...######
#####..........####.......##......######
#####...........###.......#.......######
####............####.....##........#####
###............######.^..###........####
###...........###############.^.##..####
##...#############################...###
##..###############################...##
##..###H###I########################..##
##.........v.######J####K#########L#..##
###...........####.v..*...#######.v....#
###............##..........#####.......#
####........................####.......#
####........................###.......##
#####......^..###...........###......###
##################.^......#######.^..###
########################################
########################################

1 rains 4 on A
2 rains 1 on B
3 rains 5 on Y
4 rains 2 on C
Y forks to B and C
A drips to E then D marked
B drips to F then E
C drips to F then G
D drips to H then I
E drips to I then J
F drips to J then K
G drips to L then K marked
H drips to river then river
I drips to river then river
J drips to river then river
K drips to river then river marked
L drips to river then river
