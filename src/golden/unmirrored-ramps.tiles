shape ramp
  angles 1/4 1/4 3/8 1/8
  sides 5 5 7.071 10
floor 10000
  spare 10
  stock ramp 50
  seen ramp.1 ramp.4 ramp.3 ramp.2'
