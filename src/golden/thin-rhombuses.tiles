shape needle
  angles 1/64 31/64
  sides 1 1
  repeat 2
shape lance
  angles 1/32 15/32
  sides 1 1
  repeat 2
