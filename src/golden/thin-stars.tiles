shape red
  angles 1/32 61/96
  sides 1 1
  repeat 3
shape green
  angles 1/32 61/96
  sides 1 1
  repeat 3
