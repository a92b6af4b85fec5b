shape plug one-sided
  angles 1/9 2/9 1/6
  sides 0.879 0.653 1
shape socket
  angles 1/4 7/18 7/9 1/3 1/4 1/4 1/4
  sides 1 0.879 0.653 1 5 3 5
