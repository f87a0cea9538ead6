########1####@.#####2######3##########
############...#######################
############..########################
###########...########################
########A##..#####B#########C#########
#######......####.v.#######.v.########
######.......###.....#####.....#######
######......###.......####......######
####........###.................######
####........####................######
####......######..^.######..^....#####
####..#########################..#####
####..#########################...####
####..#D#######E################..####
###....v.#####...######F####G###..####
###.......###.....####.v......##..####
###........##......##..v..........####
###..............................#####
###..............................#####
###....^.####....####..^.........#####
###..################..^..........####
##...###########################..####
##..############################..####
##..####################K####L#...####
##..##H###I###J########.v....v...#####
##....v.*.v.....######..v........#####
##........v......####............#####
###..............................#####
###.....................^........#####
###.......^.......#####.^....^.#######
#####.^...^.....######################
######################################
######################################

1 rains 3 on A
2 rains 2 on B
3 rains 2 on C
A drips to E then D
B drips to E then F
C drips to F then G marked
D drips to I then H
E drips to J then I
F drips to J then K
G drips to L then K
H drips to river then river
I drips to river then river
J drips to river then river marked
K drips to river then river
L drips to river then river
