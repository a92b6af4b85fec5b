shape star
  angles 1/4 5/8
  sides 5 5
  repeat 8
shape cross
  angles 1/4 3/8 3/4 3/8
  sides 5 5 5 5
  repeat 4
shape pentagon
  angles 3/10
  sides 5
  repeat 5
floor 120000
  spare 7.5
  stock star 200
  stock pentagon 12
