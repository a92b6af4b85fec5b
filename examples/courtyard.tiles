# An eight-pointed star, the cross that goes between stars, and a pentagon. Lengths are in cm.
shape star
  angles 1/4 5/8
  sides  5   5
  repeat 8

shape cross
  angles 1/4 3/8 3/4 3/8
  sides  5   5   5   5
  repeat 4

shape pentagon
  angles 3/10
  sides  5
  repeat 5
