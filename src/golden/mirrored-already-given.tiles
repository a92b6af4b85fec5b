shape square
  angles 1/4
  sides 5
  repeat 4
shape hexagon
  angles 1/3
  sides 5
  repeat 6
shape dodecagon
  angles 5/12
  sides 5
  repeat 12
floor 50000
  mirrored
  seen square.1 hexagon.1 dodecagon.1
  seen hexagon.1 square.1 dodecagon.1
