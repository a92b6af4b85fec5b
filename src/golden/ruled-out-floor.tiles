shape cross
  angles 1/4 3/8 3/4 3/8
  sides 5 5 5 5
  repeat 4
floor 120000
