#!/bin/sh
# Pipes four weeks of readings from 50 inverters through the built program, newest first.
set -eu

cat > rules <<'END'
measurements temperature
max gap 5m
alarm hot when temperature > 80 for 30m clear when temperature < 75
alarm cool when temperature < 75 clear when temperature > 80 for 30m
END

# There's a reading each minute from 06:00 to 17:59. It's hot from 17:40 until 07:00 the next day,
# so 19 minutes are counted before each night's gap, and the other 11 after it. That goes for
# hot's hold time and for cool's clearing time.
awk 'BEGIN {
  print "time,inverter,temperature"
  for (day = 28; day >= 1; day--)
    for (minute = 1079; minute >= 360; minute--)
      for (inverter = 10; inverter < 60; inverter++) {
        is_hot = minute >= 1060 || (day > 1 && minute < 420)
        printf "2027-06-%02dT%02d:%02d:00Z,INV-%d,%s\n", day, int(minute / 60), minute % 60,
          inverter, is_hot ? "85.5" : "60.25"
      }
}' | "$PROGRAM" run rules - > out

awk 'BEGIN {
  print "INVERTER  ALARM  FIRED                 CLEARED"
  for (inverter = 10; inverter < 60; inverter++) {
    for (day = 2; day <= 28; day++) {
      printf "INV-%d    cool   2027-06-%02dT%s:00Z  2027-06-%02dT06:11:00Z\n", inverter, day - 1,
        day == 2 ? "06:00" : "07:00", day
      printf "INV-%d    hot    2027-06-%02dT06:11:00Z  2027-06-%02dT07:00:00Z\n", inverter, day, day
    }
    printf "INV-%d    cool   2027-06-28T07:00:00Z  still active\n", inverter
  }
  print ""
  for (inverter = 10; inverter < 60; inverter++)
    printf "hot is pending on INV-%d, with 19m of 30m counted.\n", inverter
  for (inverter = 10; inverter < 60; inverter++)
    printf "cool is clearing on INV-%d, with 19m of 30m counted.\n", inverter
  print "1,008,000 readings from 50 inverters, with 1,350 gaps of more than 5m."
}' > expected

diff expected out
