shape diamond
  angles 1/6 1/3
  sides 5 5
  repeat 2
floor 120000
  seen diamond.1 diamond.2 diamond.1 diamond.2
  seen diamond.2 diamond.2 diamond.2
