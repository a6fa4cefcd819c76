#!/bin/sh
# Runs logs of a million readings through the built program, $PROGRAM.
set -eu

# Each unit is read at its own hours, around a quantile of the model at 0.7 eV and a shape of 0.5.
awk 'BEGIN {
  count = 250000
  for (oven = 90; oven <= 150; oven += 20) {
    life = 1000 * exp(0.7 / 8.617333262e-5 * (1 / (oven + 273.15) - 1 / 398.15))
    for (i = 0; i < count; i++) {
      hours = life * log((i + 0.5) / count) ^ 2
      printf "%d,%.9g,0,1 failed since %.9g\n", oven, hours * 1.001, hours / 1.001
    }
  }
}' > log.csv

"$PROGRAM" log.csv > out
cat out
grep -q '^Units: 1000000 failed, 0 still running' out
grep -q '^Activation energy: 0.7000 eV' out
grep -q '^Weibull shape: 0.5000 (standard' out

# Gives each unit of whole.csv a line of its own. That mustn't change anything but the line count.
expect_same_when_split() {
  expected_code=$1
  shift
  awk -F '[, ]' '{
    for (i = 0; i < $4; i++) print $1 "," $2 ",0,1 failed since " $7
    for (i = 0; i < $3; i++) print $1 "," $2 ",1,0 failed since " $7
  }' whole.csv > split.csv

  for log in whole split; do
    code=0
    "$PROGRAM" $log.csv "$@" > out 2>&1 || code=$?
    [ "$code" = "$expected_code" ] || { echo "$log.csv: got exit code $code: $(cat out)"; exit 1; }
    sed 1d out > $log.out
  done

  diff whole.out split.out
}

# This log only just tells the shape, so any change in its rounding could keep it from settling.
cat > whole.csv <<LOG
105,24,200000,100000 failed since 0
105,24.01,99990,50010 failed since 0
150,168,2000,548000 failed since 0
LOG
expect_same_when_split 0

# This one doesn't tell it at all, so rounding mustn't pass for a peak.
cat > whole.csv <<LOG
105,24,200000,100000 failed since 0
150,168,200000,500000 failed since 0
LOG
expect_same_when_split 3
expect_same_when_split 0 --shape 0.5
