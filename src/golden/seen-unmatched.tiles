shape brick
  angles 1/4 1/4
  sides 10 5
  repeat 2
floor 10000
  seen brick.1 brick.1 brick.1 brick.1
