shape twelve
angles 0.417 0.417 0.416
sides 5 5 5
repeat 4
