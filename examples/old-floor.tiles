# A floor of 12 square meters, with two octagons and a square at every point. Lengths are in cm.
shape octagon
  angles 3/8
  sides  5
  repeat 8

shape square
  angles 1/4
  sides  5
  repeat 4

floor 120000
  spare 5
  stock square 300
  seen octagon.1 octagon.1 square.1
