shape strip
  angles 1/4 1/4 1/4 1/4
  sides 100 1 100 3
