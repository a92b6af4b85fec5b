shape star
  angles 1/4 5/8
  sides 5 5
  repeat 8
shape cross
  angles 1/4 3/8 3/4 3/8
  sides 5 5 5 5
  repeat 4
shape pentagon
  angles 3/10
  sides 5
  repeat 5
floor 120000
  mirrored
  seen star.1 cross.3
  seen star.2 cross.2
  seen star.1 cross.1 star.1 cross.1
