# These pass the counting test, and yet cover no floor: a pentagon's five neighbors would have to
# alternate between the two shapes.
shape pentagon
  angles 3/10
  sides  1
  repeat 5

shape decagon
  angles 2/5
  sides  1
  repeat 10
