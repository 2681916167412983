2027-01-08 07:00  LOAD B1 into T1 for L1, of plot P7
2027-01-08 07:10  LOAD B2 into T2 for L2, of plot P9
2027-01-08 07:40  LOAD B3 into T1 for L1, of plot P7
2027-01-08 08:30  L1 is withering in T1
2027-01-08 08:30  L1 is booked: R1 at Fri 23:30, then D1 at Sat 02:00
2027-01-08 08:40  L2 is withering in T2
2027-01-08 08:40  L2 is booked: R1 at Sat 00:00, then D1 at Sat 02:30
2027-01-08 11:01  L1 has had no reading for over 2h00m: check T1's scale, or call it ready
2027-01-08 11:01  L2 has had no reading for over 2h00m: check T2's scale, or call it ready
2027-01-08 12:00  L1 is rebooked: R1 at Fri 21:58, then D1 at Sat 00:28
2027-01-08 13:44  L2 is rebooked: R1 at Fri 23:04, then D1 at Sat 01:34
2027-01-08 14:01  L1 has had no reading for over 2h00m: check T1's scale, or call it ready
2027-01-08 14:01  L2 has had no reading for over 2h00m: check T2's scale, or call it ready
2027-01-08 15:00  line 14 is refused: 12,000 g of leaf can't weigh 12 g: check the scale
2027-01-08 17:01  L1 has had no reading for over 2h00m: check T1's scale, or call it ready
2027-01-08 20:01  L1 has had no reading for over 2h00m: check T1's scale, or call it ready
2027-01-08 20:01  L2 has had no reading for over 2h00m: check T2's scale, or call it ready
2027-01-08 22:30  L1 is rebooked: R1 at Fri 22:31, then D1 at Sat 01:01
2027-01-08 22:40  ROLL L1 from T1 on R1 at Fri 22:40, for D1 at Sat 01:10
2027-01-08 22:50  L2 is ready in T2
2027-01-08 22:50  L2 is rebooked: R1 at Fri 23:10, then D1 at Sat 01:40
2027-01-08 23:00  L1 is rebooked: D2 at Sat 01:10
2027-01-08 23:05  L1 is rebooked: D2 at Sat 01:45
2027-01-08 23:05  L2 is rebooked: R1 at Fri 23:40, then D2 at Sat 02:10
2027-01-08 23:10  L1 is resting from Fri 23:10
2027-01-08 23:40  ROLL L2 from T2 on R1 at Fri 23:40, for D2 at Sat 02:10
2027-01-09 00:10  L2 is resting from Sat 00:10
2027-01-09 01:21  L1 is marked: resting for over 2h10m
2027-01-09 01:45  DRY L1 in D2 at Sat 01:45
2027-01-09 02:10  L1 is finished: 30,000 g of leaf made 6,900 g
2027-01-09 02:10  DRY L2 in D2 at Sat 02:10
2027-01-09 02:35  L2 is finished: 12,000 g of leaf made 2,750 g
