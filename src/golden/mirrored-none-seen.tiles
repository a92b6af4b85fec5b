shape octagon
  angles 3/8
  sides 5
  repeat 8
shape square
  angles 1/4
  sides 5
  repeat 4
floor 120000
  mirrored
