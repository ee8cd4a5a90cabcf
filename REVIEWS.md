# Reviews

## 2027-01-06, at 87f2181, after clearing times were added

I found no alarm that fired or cleared at the wrong time, no lost row and no panic. There are two small bugs, both at the limits of the check.

### What I tried
All of it was on the built program.
- About 3,000 random runs against a model of my own, with hold and clearing times, gaps, empty cells, peers, groups, `--max-gap`, and split, repeated and shuffled rows in three zones. Every report agreed.
- 4,000 random alarms on two measurements, against a search of all their values. The check accepted just the sound ones.
- About 50 spellings of a clearing time, misplaced `for`s, and odd times, numbers and inverter names.
- Readings that were cut short, joined to themselves, reached through a link or a pipe, or had odd line ends, byte-order marks or a 1 MiB row.
- A month of 100 inverters (4.3 million rows), with peers and a clearing time. It took 6 s, or 15 s with ratios of 16-digit values.
- Eleven shapes of rule on 8, 12 and 24 strings, and lists of up to 10,000 codes.

### Bugs
1. **A sound alarm on 2,000 codes is rejected if its `clear when` lists them too.**

       python3 -c '
       codes = range(1, 2001)
       print("measurements code max gap 5m alarm fault")
       print("when", " or ".join(f"code == {c}" for c in codes))
       print("clear when", " and ".join(f"code != {c}" for c in codes), "for 10m")' > tmp/codes.rules
       tmp/main check tmp/codes.rules

   It should be accepted, since NOTES.md says "A list of 2,000 codes fits". The program exits with 1: "alarm `fault` is too complicated to check for contradictions". It does the same with `clear when not (…)` around the first list, or with the two conditions swapped. It accepts 1,975 codes, and 2,000 with no `clear when`, but a clearing time needs one.

2. **The check can take over a minute to give up.** This is README.md's own hard rule, with each string divided by a calibration factor:

       python3 -c '
       strings = [f"i{k}" for k in range(24)]
       scaled = [f"i{k} / 1.{k + 1:03}" for k in range(24)]
       average = "(" + " + ".join(scaled) + ") / 24"
       print("measurements", ", ".join(strings), "max gap 5m alarm uneven")
       print("when", " + ".join(f"abs({s} - {average})" for s in scaled), "> 14")
       print("clear when", " and ".join(f"7.5 < {s} < 8.5" for s in strings))' > tmp/uneven.rules
       time tmp/main check tmp/uneven.rules

   README.md says that it gives up "after about 20 seconds". It took 65 s, on an idle machine where the rule without the factors took 20 s.

### For the owner to decide
README.md or NOTES.md allows each of these, but they could mislead a technician. All have `max gap 5m`.

1. **Should the report say when `clear when` couldn't be decided?** Take `when t > 80 clear when t < 75 and v > 0 for 10m`. An inverter reads 85 once, and then 20 every five minutes for ten hours, with `v` empty. The report says `still active`, with no note and no skipped readings, just as if it had stayed hot. The same goes for `clear when t < 75 and t < peers(t) + 5` in a group that's too small, where the alarm can never clear.
2. **Should the report count the gaps that empty cells make?** If a measurement is filled in less often than `max gap`, its timer never moves, yet the last line says "0 gaps of more than 5m". With the alarm above and `v` in every other row, ten good hours end with "is clearing on A, with 0s of 10m counted", and nothing says why. With `when t > 80 for 10m` and `t` in every other row, ten hours at 95 give "No alarms fired", though that report does count the skipped readings.
3. **Should a clearing count outlast a long gap?** The ticket doesn't say, and today it does. With a clearing time of 10m, five good minutes before a silence of nearly 15 hours and five after it clear the alarm.

The owner has already settled two other gaps, and both behave as README.md says: a cut last row is used, with a note, and a rule with a product is accepted even if it can never fire.

One quibble: README.md says that a length of time has a unit, but `for 0` is accepted, and means `for 0s`.

## 2027-01-06, at be41755, a second look at the same code

I looked where the review above didn't. There's one very small bug, about leap seconds. Otherwise I found no wrong answer, no lost row and no panic. The first two questions for the owner matter more than the bug.

### What I tried
All of it was on the built program.
- 6,000 random values with products, ratios, `abs` and leading minuses, each used in both conditions of an alarm, against exact fractions. The readings had 0, the limits of 64-bit integers, and floats from 5e-324 to 1.8e308. All 4,042 reports agreed. The other alarms were rejected for a condition that's never true, and my readings showed none of them to be sound.
- 30,000 copies of the examples, with random damage to the rules or the readings. Each ran or was refused with a message.
- Odd command lines, 33 spellings of `--max-gap` and `max gap`, and output that's full or closed.
- The years 0 and 9999, impossible dates, odd zones and leap seconds. Names with wide, invisible or control characters. A spreadsheet's semicolons, decimal commas and UTF-16.
- Typing slips in rules, nesting at its limit, and eleven shapes of rule, such as every pair of 24 strings, their variance, and a curve of 24 pieces. Each was checked in under a second.
- Other kinds of size. A million firings took 1 s, 2,500 groups of 20 took 4 s, a number with a million digits took 9 s, and 300 alarms on 2 million rows took 35 s. I stopped 500,000 rows from one group of 50,000 after 90 s, but README.md warns of large groups.

### Bugs
1. **A leap second is taken for the second after it.** This needs a logger that writes `:60`, and the last leap second was in 2016.

       echo 'measurements t max gap 5m alarm hot when t > 80' > tmp/hot.rules
       printf '%s\n' time,inverter,t 2016-12-31T23:59:59.9Z,A,90 2016-12-31T23:59:60.9Z,A,90 \
         2017-01-01T00:00:00.8Z,A,60 2017-01-01T00:00:01.8Z,A,60 | tmp/main run tmp/hot.rules -

   The readings go hot, hot, cool, cool, so the alarm should fire once, or else the `:60` should be refused. The program reports a second firing at 2017-01-01T00:00:00.9Z, a time that no row has. With just the rows `2016-12-31T23:59:60Z,A,90` and `2017-01-01T00:00:00Z,A,60`, it exits with 3, and says that they have the same time.

### For the owner to decide
README.md or NOTES.md allows each of these, but they could mislead a technician. All have `max gap 5m`, and the first three have ten hours of readings, five minutes apart.

1. **Should the report name an inverter that goes silent for good?** B has one row, at 08:00, and A goes on until 18:00. The whole report is "No alarms fired" and "122 readings from 2 inverters, with 0 gaps of more than 5m". Only a silence between two rows is counted, so a dead inverter looks like a healthy one.
2. **Should the report name an inverter that never had enough peers?** Take `when sun > 200 and p < 0.8 * peers(p)`, with `group small "E", "F"` and four other inverters. F makes nothing all day, and can never fire. If `sun` is 0 on even one reading, that one is decided, so the line "weak skipped every reading of F" is left out. The report has just "No alarms fired" and a total of 240 skipped readings. So with such a rule, any log that includes a night loses the warning.
3. **Should an alarm without `peers(…)` also name an inverter that it never judged?** With `when t > 80 for 10m clear when t < 75`, and B's `t` always empty, the report says "hot skipped 121 readings". On a large farm, that doesn't tell a dead sensor from a few scattered empty cells.
4. **Should the check reject a part that's always true?** `when f > 49.5 or f < 50.5`, whose signs are swapped, is rejected. But `when p > 1000 and (f > 49.5 or f < 50.5)` is accepted, and fires at exactly 50. Likewise, `clear when t < 75 and (code != 3 or code != 4)` clears while `code` is 3. The owner has allowed a part that can never matter beside the others, but these are wrong on their own, like the never-true parts that are rejected.
5. **Should README.md say that each run starts with every alarm off?** Only NOTES.md does. With the alarm in question 3, one day's file ends at 90 and `still active`. The next day's stays at 78, and gives "No alarms fired". Run as one file, they show that the alarm never cleared.
