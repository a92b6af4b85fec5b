shape band
  angles 1/4 1/4 1/4 1/4
  sides 20 2 20 2.2
