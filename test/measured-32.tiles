shape t0
angles 51/360 86/360 43/360
sides 10.4 12.0 15.3
shape t1
angles 29/360 112/360 39/360
sides 10.3 8.0 15.3
shape t2
angles 38/360 92/360 50/360
sides 10.3 8.3 13.4
shape t3
angles 51/360 75/360 54/360
sides 11.2 10.8 13.4
shape t4
angles 58/360 75/360 47/360
sides 11.2 12.9 14.8
shape t5
angles 51/360 91/360 38/360
sides 9.2 11.4 14.8
shape t6
angles 44/360 77/360 59/360
sides 9.2 7.4 10.4
shape t7
angles 60/360 61/360 59/360
sides 10.4 10.4 10.4
shape t8
angles 18/360 132/360 30/360
sides 11.2 6.9 16.6
shape t9
angles 46/360 95/360 39/360
sides 10.4 12.0 16.6
shape t10
angles 66/360 65/360 49/360
sides 10.4 12.5 12.4
shape t11
angles 40/360 105/360 35/360
sides 7.4 8.3 12.4
shape t12
angles 30/360 128/360 22/360
sides 7.4 10.0 15.7
shape t13
angles 53/360 78/360 49/360
sides 12.1 12.9 15.7
shape t14
angles 56/360 71/360 53/360
sides 12.1 12.6 14.2
shape t15
angles 31/360 98/360 51/360
sides 11.2 7.4 14.2
shape t16
angles 50/360 73/360 57/360
sides 10.2 9.2 11.6
shape t17
angles 31/360 120/360 29/360
sides 6.6 6.9 11.6
shape t18
angles 49/360 105/360 26/360
sides 6.6 11.2 14.4
shape t19
angles 57/360 73/360 50/360
sides 11.7 12.5 14.4
shape t20
angles 40/360 84/360 56/360
sides 11.7 9.0 13.9
shape t21
angles 44/360 106/360 30/360
sides 7.2 10.0 13.9
shape t22
angles 60/360 85/360 35/360
sides 7.2 10.8 12.4
shape t23
angles 67/360 65/360 48/360
sides 10.2 12.6 12.4
shape t24
angles 27/360 118/360 35/360
sides 9.8 8.0 15.4
shape t25
angles 36/360 86/360 58/360
sides 12.9 9.2 15.4
shape t26
angles 42/360 85/360 53/360
sides 12.9 10.8 16.1
shape t27
angles 44/360 97/360 39/360
sides 10.2 11.2 16.1
shape t28
angles 47/360 92/360 41/360
sides 10.2 11.4 15.6
shape t29
angles 35/360 96/360 49/360
sides 11.9 9.0 15.6
shape t30
angles 41/360 90/360 49/360
sides 11.9 10.4 15.7
shape t31
angles 42/360 100/360 38/360
sides 9.8 10.8 15.7
