shape blue
  angles 1/25 23/50
  sides 1 1
  repeat 2
shape white
  angles 1/25 23/50
  sides 1 1
  repeat 2
