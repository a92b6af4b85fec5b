shape square
  angles 1/4
  sides 5
  repeat 4
shape star
  angles 1/4 5/8
  sides 5 5
  repeat 8
