shape wedge
  angles 1/4 1/6 1/12
  sides 5 10 8.66
floor 10000
  seen wedge.1 wedge.1' wedge.1 wedge.1'
  seen wedge.2 wedge.2' wedge.2 wedge.2' wedge.2 wedge.2'
  seen wedge.3 wedge.3' wedge.3 wedge.3' wedge.3 wedge.3' wedge.3 wedge.3' wedge.3 wedge.3' wedge.3 wedge.3'
