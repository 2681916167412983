# Two plots send leaf in the morning.
2027-01-08 07:00 basket B1 P7 14000
2027-01-08 07:10 basket B2 P9 12000
2027-01-08 07:40 basket B3 P7 16000

# The scales are only read every three hours or more. The worker calls a scale silent after two, so
# it says that for both troughs at 11:01, 14:01 and 20:01, and for T1 at 17:01. T2's scale has a
# fault at 15:00, and that reading is refused, so its silence from 14:01 lasts until 18:00.
2027-01-08 09:00 weight T1 29400
2027-01-08 09:00 weight T2 11800
2027-01-08 12:00 weight T1 25400
2027-01-08 12:00 weight T2 10300
2027-01-08 15:00 weight T1 22100
2027-01-08 15:00 weight T2 12
2027-01-08 18:00 weight T1 19500
2027-01-08 18:00 weight T2 7900
2027-01-08 22:30 weight T1 16450
2027-01-08 22:40 weight T1 16350
2027-01-08 22:40 weight T2 6580
2027-01-08 22:50 weight T2 6550

# Both dryers fail while L1 is rolling, so L2 is held in its trough until one is assured.
2027-01-08 23:00 delay D1 240
2027-01-08 23:05 delay D2 160
2027-01-08 23:10 rolled L1
2027-01-09 00:10 rolled L2
2027-01-09 02:10 dried L1 6900
2027-01-09 02:35 dried L2 2750
