###@.##1#########2####3###########
###..#################Y###########
##...#############################
##..##############################
##..####A#########B#######C#######
##...##.v.#######.v.#####.v.######
###.....v..#####..v..###..v..#####
###.....v...###.......##.....#####
####........###...............####
#####.......###...............####
#####...^.....................####
#####...^.........^.......^...####
####....^.######..^..####.^...####
###...######################..####
###..#######################..####
##...#######################..####
##..###########E####F####G##..####
##..##D#######.v..*.v....v....####
##......#####................#####
##.......###.................#####
##...........................#####
###..........................#####
####......####.^....^....^.#######
####....##########################
##################################
##################################

1 rains 4 on A
2 rains 1 on B
3 rains 5 on Y
Y forks to B and C
A drips to E then D marked
B drips to E then F
C drips to G then F
D drips to river then river
E drips to river then river
F drips to river then river
G drips to river then river marked
