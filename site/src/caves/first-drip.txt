########1######2######3######@.###
#############################..###
############################...###
#########A##################..####
#######..v..######B########...####
######.......###..v..#####...#####
#####.........#........##...######
#####......................#######
####.......................#######
####........................######
###..........................#####
###...#..^..###.........##...#####
##...############.^..######...####
##..########################..####
##..########################..####
##...#C#######D#############..####
###......###..v.*.####E####...####
###.......#...........v..#...#####
####.........................#####
####........................######
####.......................#######
#####....####.^..###......########
#####################.^..#########
##################################
##################################

1 rains 3 on A
2 rains 1 on B
3 rains 3 on B
A drips to C then D marked
B drips to E then D
C drips to river then river marked
D drips to river then river
E drips to river then river
