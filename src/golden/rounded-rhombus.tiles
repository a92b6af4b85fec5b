shape star
angles 1/6 2/3
sides 5 5
repeat 6
shape rhombus
angles 0.1667 0.3333
sides 5 5
repeat 2
floor 120000
