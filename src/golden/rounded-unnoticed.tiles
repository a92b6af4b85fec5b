shape whole
angles 0.175 0.325
sides 3 3
repeat 2
shape short
angles 0.17 0.33
sides 4 4
repeat 2
shape padded
angles 0.16670 0.33330
sides 5 5
repeat 2
shape fraction
angles 1667/10000 3333/10000
sides 6 6
repeat 2
