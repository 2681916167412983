2027-01-08 07:00 basket B1 P7 14000
2027-01-08 10:30 weight T1 12100
2027-01-08 12:30 weight T1 10600
2027-01-08 14:30 weight T1 9400
2027-01-08 16:30 weight T1 8400
2027-01-08 18:30 weight T1 7650
2027-01-08 18:40 weight T1 7600
2027-01-08 19:10 rolled L1
2027-01-08 21:35 dried L1 3200
