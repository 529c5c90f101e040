# A parabola and a circle, on a pair of axes. Both run out of the window and are clipped.
open 161 141
label 4 131 1 Ann's graph
window 20 4 140 124
scale -6 -6 6 6

line -6 0 6 0
line 0 -6 0 6
label 5.5 0.3 1 x
label 0.3 5.4 1 y

pen red
graph y = x² - 4
label -5.5 -5.2 1 y=x²-4

pen blue
arc 3 -2 4.5 0 360
label 3 -3.5 1 r=4.5

finish
status
fetch
