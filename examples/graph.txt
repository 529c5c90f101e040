# A parabola and a circle, on a pair of axes. Both run out of the window and are clipped.
open 161 141
label 4 131 1 Ann's graph
window 20 4 140 124
scale -6 -6 6 6

line -6 0 6 0
line 0 -6 0 6
label 5.5 0.3 1 x
label 0.3 5.4 1 y

pen red
line -4 12 -3.5 8.25
line -3.5 8.25 -3 5
line -3 5 -2.5 2.25
line -2.5 2.25 -2 0
line -2 0 -1.5 -1.75
line -1.5 -1.75 -1 -3
line -1 -3 -0.5 -3.75
line -0.5 -3.75 0 -4
line 0 -4 0.5 -3.75
line 0.5 -3.75 1 -3
line 1 -3 1.5 -1.75
line 1.5 -1.75 2 0
line 2 0 2.5 2.25
line 2.5 2.25 3 5
line 3 5 3.5 8.25
line 3.5 8.25 4 12
label -5.5 -5.2 1 y=x²-4

pen blue
arc 3 -2 4.5 0 360
label 3 -3.5 1 r=4.5

finish
status
fetch
