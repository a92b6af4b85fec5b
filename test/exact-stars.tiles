shape s1x2
angles 0.147583618 2483457337/3500000000
sides 5 5
repeat 7
shape s1x3
angles 0.102416382 2641542663/3500000000
sides 5 5
repeat 7
shape s2x3
angles 0.187167042 2344915353/3500000000
sides 5 5
repeat 7
shape s1x4
angles 0.077979130 545414609/700000000
sides 5 5
repeat 7
shape s3x4
angles 0.204832765 913234129/1400000000
sides 5 5
repeat 7
shape s1x5
angles 0.062832958 2780084647/3500000000
sides 5 5
repeat 7
shape s2x5
angles 0.121118942 2576083703/3500000000
sides 5 5
repeat 7
shape s3x5
angles 0.172020870 479585391/700000000
sides 5 5
repeat 7
shape s4x5
angles 0.214776713 4496563009/7000000000
sides 5 5
repeat 7
shape s1x6
angles 0.052568457 5632020801/7000000000
sides 5 5
repeat 7
shape s5x6
angles 0.221142062 2226002783/3500000000
sides 5 5
repeat 7
shape s1x7
angles 0.045167235 1136765871/1400000000
sides 5 5
repeat 7
shape s2x7
angles 0.088585533 5379901269/7000000000
sides 5 5
repeat 7
shape s3x7
angles 0.128881058 2548916297/3500000000
sides 5 5
repeat 7
shape s4x7
angles 0.165249341 4843254613/7000000000
sides 5 5
repeat 7
shape s5x7
angles 0.197431543 4617979199/7000000000
sides 5 5
repeat 7
shape s6x7
angles 0.225562748 1105265191/1750000000
sides 5 5
repeat 7
shape s1x8
angles 0.039583424 89420563/109375000
sides 5 5
repeat 7
shape s3x8
angles 0.114200251 5200598243/7000000000
sides 5 5
repeat 7
shape s5x8
angles 0.177807684 1188836553/1750000000
sides 5 5
repeat 7
shape s7x8
angles 0.228810695 879665027/1400000000
sides 5 5
repeat 7
shape s1x9
angles 0.035223287 5753436991/7000000000
sides 5 5
repeat 7
shape s2x9
angles 0.069604487 5512768591/7000000000
sides 5 5
repeat 7
shape s4x9
angles 0.133124939 5068125427/7000000000
sides 5 5
repeat 7
shape s5x9
angles 0.161414467 4870098731/7000000000
sides 5 5
repeat 7
shape s7x9
angles 0.210416576 70735687/109375000
sides 5 5
repeat 7
shape s8x9
angles 0.231297441 4380917913/7000000000
sides 5 5
repeat 7
