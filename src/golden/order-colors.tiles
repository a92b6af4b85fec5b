shape black
  angles 1/4
  sides 0.1
  repeat 4
floor 12
  spare 10
  stock white 1000
  seen black.1 white.1 white.1 white.1
shape white
  angles 1/4
  sides 0.1
  repeat 4
shape green
  angles 1/4
  sides 0.1
  repeat 4
