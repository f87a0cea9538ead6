###########1#####2######3#######4##@.###
###########Y#####Z#################..###
###################################...##
###################################...##
######################C#########D##...##
#########A###B#######.v.#######......###
########.v...v.#####.....#####.......###
#######..v......###......#####......####
#######..v......###.......###.......####
######...........##.......###.......####
#####.....................##........####
#####....^................#........#####
####.....^.......####.^.###..##...######
####..##.^...^..##########...###########
####..###################...############
###...###################..#############
###...#E###F###G####H###...###I###J#####
###....v...v......*.v.##..###.......####
###....v............v.....##.........###
###.................v....##...........##
###......................##...........##
####.....................##...........##
####................^.................##
#####..^............^.................##
######.^...^........^.######........####
########################################
########################################

1 rains 3 on Y
2 rains 5 on Z
3 rains 1 on C
4 rains 4 on D
Y forks to A and B
Z forks to B and C
A drips to F then E
B drips to F then G
C drips to H then G marked
D drips to I then J
E drips to river then river marked
F drips to river then river marked
G drips to river then river
H drips to river then river
I drips to river then river
J drips to river then river
