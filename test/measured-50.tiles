shape t0
angles 35/360 81/360 64/360
sides 12.9 8.3 14.2
shape t1
angles 34/360 102/360 44/360
sides 10.0 8.0 14.2
shape t2
angles 60/360 78/360 42/360
sides 10.0 12.9 14.7
shape t3
angles 48/360 90/360 42/360
sides 9.9 10.8 14.7
shape t4
angles 47/360 91/360 42/360
sides 9.9 10.9 14.9
shape t5
angles 49/360 97/360 34/360
sides 8.3 11.4 14.9
shape t6
angles 28/360 117/360 35/360
sides 8.3 6.9 13.0
shape t7
angles 32/360 72/360 76/360
sides 13.2 7.3 13.0
shape t8
angles 42/360 89/360 49/360
sides 13.2 11.6 17.4
shape t9
angles 49/360 84/360 47/360
sides 12.9 13.3 17.4
shape t10
angles 39/360 115/360 26/360
sides 6.8 10.0 14.3
shape t11
angles 35/360 96/360 49/360
sides 10.8 8.3 14.3
shape t12
angles 48/360 82/360 50/360
sides 10.8 10.6 14.1
shape t13
angles 64/360 76/360 40/360
sides 9.2 12.9 14.1
shape t14
angles 52/360 77/360 51/360
sides 9.2 9.2 11.6
shape t15
angles 61/360 68/360 51/360
sides 9.6 10.9 11.6
shape t16
angles 54/360 81/360 45/360
sides 9.6 11.2 13.6
shape t17
angles 24/360 126/360 30/360
sides 8.4 6.9 13.6
shape t18
angles 49/360 94/360 37/360
sides 8.4 10.3 13.7
shape t19
angles 58/360 93/360 29/360
sides 6.8 11.6 13.7
shape t20
angles 49/360 83/360 48/360
sides 10.9 10.9 14.5
shape t21
angles 39/360 114/360 27/360
sides 7.1 10.0 14.5
shape t22
angles 46/360 95/360 39/360
sides 7.1 8.3 11.3
shape t23
angles 58/360 65/360 57/360
sides 10.4 10.6 11.3
shape t24
angles 49/360 91/360 40/360
sides 10.4 12.3 16.3
shape t25
angles 34/360 91/360 55/360
sides 13.3 9.2 16.3
shape t26
angles 32/360 91/360 57/360
sides 13.3 8.6 15.9
shape t27
angles 45/360 91/360 44/360
sides 10.9 11.2 15.9
shape t28
angles 51/360 74/360 55/360
sides 10.9 10.3 12.8
shape t29
angles 51/360 74/360 55/360
sides 10.9 10.3 12.8
shape t30
angles 36/360 77/360 67/360
sides 13.3 8.6 14.1
shape t31
angles 50/360 87/360 43/360
sides 9.6 10.9 14.1
shape t32
angles 46/360 99/360 35/360
sides 9.6 11.8 16.3
shape t33
angles 30/360 105/360 45/360
sides 12.0 8.3 16.3
shape t34
angles 30/360 109/360 41/360
sides 12.0 8.9 17.1
shape t35
angles 46/360 97/360 37/360
sides 10.4 12.3 17.1
shape t36
angles 49/360 85/360 46/360
sides 10.4 11.0 14.4
shape t37
angles 36/360 95/360 49/360
sides 10.9 8.6 14.4
shape t38
angles 38/360 103/360 39/360
sides 10.9 10.8 17.1
shape t39
angles 37/360 92/360 51/360
sides 13.3 10.3 17.1
shape t40
angles 40/360 108/360 32/360
sides 6.6 8.0 11.8
shape t41
angles 41/360 65/360 74/360
sides 12.6 8.6 11.8
shape t42
angles 43/360 83/360 54/360
sides 12.6 10.8 15.5
shape t43
angles 49/360 95/360 36/360
sides 9.2 11.8 15.5
shape t44
angles 54/360 86/360 40/360
sides 9.2 11.4 14.2
shape t45
angles 38/360 105/360 37/360
sides 9.0 8.9 14.2
shape t46
angles 43/360 81/360 56/360
sides 9.0 7.3 10.7
shape t47
angles 72/360 68/360 40/360
sides 7.5 11.0 10.7
shape t48
angles 76/360 71/360 33/360
sides 7.5 13.3 12.9
shape t49
angles 56/360 93/360 31/360
sides 6.6 10.8 12.9
