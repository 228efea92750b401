// A sloop has to round a headland, and a gale closes the way for its third and fourth hours.

wind-limit 34
winds       0   6    12   20   28
angle 0     0   0    0    0    0
angle 45    1   3.5  5.5  6    5
angle 90    1   4.5  7    8    7.5
angle 135   1   4    6.5  8.5  9
angle 165   1   3    5    7    8.5

cell-miles 3
chart 12 8
.....##.....
.....##.....
.....###....
.....###....
......##....
......#.....
............
..#.........
start 1,1
goal 10,1

zone-cells 4
period-minutes 120

minute 0
270/14 270/16 260/12
250/18 240/26 250/20

minute 120
260/20 250/28 250/22
240/30 230/41 240/33

minute 240
290/22 280/24 270/26
280/24 270/30 260/37

minute 360
330/16 320/18 300/20
320/18 310/22 290/26

minute 480
350/10 350/12 340/14
350/12 340/14 330/16

end
