#!/bin/sh
# Runs an alarm on peers over a month of readings from 100 inverters in one group. Each is polled
# once a minute, at its own moment. That has to take under a minute.
set -eu

cat > rules <<'END'
measurements p
max gap 5m
min peers 2
alarm weak
  when peers(p) > 4000 and p < 0.8 * peers(p)
  for 30m
  clear when p > 0.9 * peers(p)
END

# Output rises until noon and then falls, with noise that keeps changing the inverters' order. Each
# day, INV-150 makes a third less from 10:00 to 14:00.
awk 'BEGIN {
  srand(1)
  print "time,inverter,p"
  for (day = 1; day <= 31; day++)
    for (minute = 0; minute < 1440; minute++)
      for (turn = 0; turn < 100; turn++) {
        p = (5000 + 50 * (minute < 720 ? minute : 1440 - minute)) * (0.97 + 0.06 * rand())
        if (turn == 50 && minute >= 600 && minute < 840) p = p * 2 / 3
        printf "2027-07-%02dT%02d:%02d:%04.1fZ,INV-%d,%.2f\n", day, int(minute / 60), minute % 60,
          turn * 0.6, 100 + turn, p
      }
}' > readings

timeout 60 "$PROGRAM" run rules readings > out

awk 'BEGIN {
  print "INVERTER  ALARM  FIRED                 CLEARED"
  for (day = 1; day <= 31; day++)
    printf "INV-150   weak   2027-07-%02dT10:30:30Z  2027-07-%02dT14:00:30Z\n", day, day
  print ""
  print "weak skipped 2 readings, for an empty cell, a division by zero or too few peers."
  print "4,464,000 readings from 100 inverters, with 0 gaps of more than 5m."
}' > expected

diff expected out
