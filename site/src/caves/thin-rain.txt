###########1######2#####3##@.#####
###########################...####
############################..####
##############A#############..####
#############.v.########B###..####
############.....######.......####
############......####.......#####
###########.......###........#####
##########........###........#####
#########.....^.######.......#####
########...############......#####
#######...#################..#####
######...##################..#####
######..###########D####E##..#####
######..###C######...........#####
######..##.v.####...........######
######........##............######
#######.....................######
#######.....................######
#######........###...........#####
######.....^..#############..#####
#####...###################...####
#####..#####################..####
#####..##F###G####H#########..####
#####....v.....*..v.######I#..####
#####.............v..####.....####
#####.................##......####
#####.........................####
#######...........^...........####
#######..^........^.###......#####
#########################...######
##################################
##################################

1 rains 3 on A
2 rains 3 on D
3 rains 2 on B
A drips to D then C marked
B drips to D then E
C drips to F then G
D drips to H then G
E drips to H then I
F drips to river then river
G drips to river then river marked
H drips to river then river
I drips to river then river
