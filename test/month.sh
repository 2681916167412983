#!/bin/sh
# Replays four weeks of a factory that's far busier than the estate's through the built program,
# $PROGRAM. It opens a lot every half hour, and each of 31 scales reports every ten minutes.
set -eu

troughs=$(seq -f '"T%g"' 0 30 | paste -sd,)
echo "{\"troughs\": [$troughs], \"trough_grams\": 100000, \"rollers\": [\"R1\"], \"dryers\": [\"D1\"]}" \
  > layout.json

# A lot fills for 90 minutes and withers for 840. It then takes 30, 120 and 25.
awk 'function say(report) {
  printf "2027-01-%02d %02d:%02d %s\n", 1 + int(now / 1440), int(now / 60) % 24, now % 60, report
}
BEGIN {
  lots = 28 * 48
  for (now = 0; now < lots * 30 + 1200; now += 5) {
    for (lot = int(now / 30) - 40; lot <= now / 30; lot++) {
      if (lot < 0 || lot >= lots) continue
      age = now - lot * 30
      if (age == 0) for (n = 0; n < 8; n++) say("basket B" lot "-" n " P" lot % 12 " 12500")
      if (age >= 90 && age <= 930 && age % 10 == 0)
        say("weight T" lot % 31 " " int(22000 + 78000 * exp(log(33 / 78) * (age - 90) / 825)))
      if (age == 960) say("rolled L" lot + 1)
      if (age == 1105) say("dried L" lot + 1 " 23000")
    }
  }
}' > month.log

"$PROGRAM" replay layout.json month.log > orders
if grep -m 3 -E 'refused|marked|overdue|waits' orders; then exit 1; fi
[ "$(grep -c 'is finished: 100,000 g of leaf made 23,000 g' orders)" = 1344 ]
