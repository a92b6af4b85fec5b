shape t1-1-10
angles 1/24 1/24 10/24
sides 5.000 2.588 2.588
shape t1-2-9
angles 1/24 2/24 9/24
sides 7.071 2.588 5.000
shape t1-3-8
angles 1/24 3/24 8/24
sides 8.660 2.588 7.071
shape t1-4-7
angles 1/24 4/24 7/24
sides 9.659 2.588 8.660
shape t1-5-6
angles 1/24 5/24 6/24
sides 10.000 2.588 9.659
shape t2-2-8
angles 2/24 2/24 8/24
sides 8.660 5.000 5.000
shape t2-3-7
angles 2/24 3/24 7/24
sides 9.659 5.000 7.071
shape t2-4-6
angles 2/24 4/24 6/24
sides 10.000 5.000 8.660
shape t2-5-5
angles 2/24 5/24 5/24
sides 9.659 5.000 9.659
shape t3-3-6
angles 3/24 3/24 6/24
sides 10.000 7.071 7.071
shape t3-4-5
angles 3/24 4/24 5/24
sides 9.659 7.071 8.660
shape t4-4-4
angles 4/24 4/24 4/24
sides 8.660 8.660 8.660
