shape strip one-sided
angles 0.334 0.166 0.334 0.166
sides 100 1 100.1 2
