########1#########2##########3####4##@.###
#############################Y#######..###
#####################################...##
######################################..##
###########A####B#######C#############..##
##########.v......#####...########D##...##
#########..v.......###.....######.v....###
########............#......#####.......###
########............#.................####
#######....^.......###................####
######.....^......#####...#####.......####
#####...#########################.^...####
#####..#############################...###
####...##############################..###
####..################G###H####I#####..###
####..##E####F#######.v..........###...###
####...........#####..............##..####
#####...........###...................####
#####................................#####
#####...............................######
####.............####.^.............######
####...........###################...#####
###...#############################..#####
###..##############################...####
##...###########################O###..####
##...#J###K####L####M###N######.v.##..####
##....v...v..*.v....v.....####........####
##....v........v...........##.........####
###..................................#####
###................................#######
###...^........^............###.^..#######
#####.^...^....^....^.....################
##########################################
##########################################

1 rains 3 on A
2 rains 2 on B
3 rains 4 on Y
4 rains 1 on D
Y forks to C and D
A drips to F then E marked
B drips to F then G
C drips to H then G
D drips to H then I
E drips to J then K
F drips to L then K
G drips to M then L
H drips to M then N marked
I drips to O then N
J drips to river then river marked
K drips to river then river
L drips to river then river
M drips to river then river
N drips to river then river
O drips to river then river
