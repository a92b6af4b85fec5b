shape decagon
  angles 2/5
  sides 5
  repeat 10
shape pentagon
  angles 3/10
  sides 5
  repeat 5
