shape spike # one-sided
  angles 1/32 15/64 1/2 15/64
  sides 10 0.5 1.46 10
