#!/bin/sh
# Runs a million-line log through the built program, $PROGRAM, and checks that the fit recovers the
# energy and the shape that made it.
set -eu

# The lives in each oven are evenly spaced quantiles of the model, at 0.7 eV and a shape of 0.5.
awk 'BEGIN {
  count = 250000
  for (oven = 90; oven <= 150; oven += 20) {
    life = 1000 * exp(0.7 / 8.617333262e-5 * (1 / (oven + 273.15) - 1 / 398.15))
    for (i = 0; i < count; i++) printf "%d,%.9g,0\n", oven, life * log((i + 0.5) / count) ^ 2
  }
}' > log.csv

"$PROGRAM" log.csv --field-hours 8760 --use-temp 55 --oven 125 > out
cat out
grep -q '^Lines: 1000000 used, 0 rejected' out
grep -q '^Activation energy: 0.7000 eV' out
grep -q '^Weibull shape: 0.5000' out
grep -q '^ *125  *77.65  *6770$' out

# So many failures leave only a small margin, but it has to lengthen the time.
"$PROGRAM" log.csv --field-hours 8760 --use-temp 55 --oven 125 --confidence 99 > out
cat out
tail -n 1 out | awk '{ exit !($1 == 125 && 0.69 < $2 && $2 < 0.7 && 6770 < $4 && $4 < 7200) }'

# With no scatter there's no peak, however much rounding error a million lines add up to.
awk 'BEGIN { for (i = 0; i < 1000000; i++) print i < 500000 ? "100,50,0" : "150,5,0" }' > alike.csv
code=0
"$PROGRAM" alike.csv > out 2> err || code=$?
[ "$code" = 3 ]
grep -q "didn't settle" err

# Spoil every tenth line. Each of those has to be listed once, by its number, and no other.
awk '{ print NR % 10 ? $0 : "spoiled" }' log.csv > spoiled.csv
code=0
"$PROGRAM" spoiled.csv > out 2> err || code=$?
cat out
[ "$code" = 1 ]
grep -q '^Lines: 900000 used, 100000 rejected' out
awk '$3 != NR * 10 { wrong = 1 } END { exit wrong || NR != 100000 }' err
