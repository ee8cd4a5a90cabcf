# Reviews

## 2027-01-06, at 87f2181, after clearing times were added

I found no alarm that fired or cleared at the wrong time, no lost row and no panic. There are two small bugs, both at the limits of the check.

### What I tried
All of it was on the built program.
- About 3,000 random runs against a model of my own, with hold and clearing times, gaps, empty cells, peers, groups, `--max-gap`, and split, repeated and shuffled rows in three zones. Every report agreed.
- 4,000 random alarms on two measurements, against a search of all their values. The check accepted just the sound ones.
- About 50 spellings of a clearing time, misplaced `for`s, and odd times, numbers and inverter names.
- Readings that were cut short, joined to themselves, reached through a link or a pipe, or had odd line ends, byte-order marks or a 1 MiB row.
- A month of 100 inverters (4.3 million rows), with peers and a clearing time. It took 6 s, or 15 s with ratios of 16-digit values.
- Eleven shapes of rule on 8, 12 and 24 strings, and lists of up to 10,000 codes.

### Bugs
1. **A sound alarm on 2,000 codes is rejected if its `clear when` lists them too.**

       python3 -c '
       codes = range(1, 2001)
       print("measurements code max gap 5m alarm fault")
       print("when", " or ".join(f"code == {c}" for c in codes))
       print("clear when", " and ".join(f"code != {c}" for c in codes), "for 10m")' > tmp/codes.rules
       tmp/main check tmp/codes.rules

   It should be accepted, since NOTES.md says "A list of 2,000 codes fits". The program exits with 1: "alarm `fault` is too complicated to check for contradictions". It does the same with `clear when not (…)` around the first list, or with the two conditions swapped. It accepts 1,975 codes, and 2,000 with no `clear when`, but a clearing time needs one.

2. **The check can take over a minute to give up.** This is README.md's own hard rule, with each string divided by a calibration factor:

       python3 -c '
       strings = [f"i{k}" for k in range(24)]
       scaled = [f"i{k} / 1.{k + 1:03}" for k in range(24)]
       average = "(" + " + ".join(scaled) + ") / 24"
       print("measurements", ", ".join(strings), "max gap 5m alarm uneven")
       print("when", " + ".join(f"abs({s} - {average})" for s in scaled), "> 14")
       print("clear when", " and ".join(f"7.5 < {s} < 8.5" for s in strings))' > tmp/uneven.rules
       time tmp/main check tmp/uneven.rules

   README.md says that it gives up "after about 20 seconds". It took 65 s, on an idle machine where the rule without the factors took 20 s.

### For the owner to decide
README.md or NOTES.md allows each of these, but they could mislead a technician. All have `max gap 5m`.

1. **Should the report say when `clear when` couldn't be decided?** Take `when t > 80 clear when t < 75 and v > 0 for 10m`. An inverter reads 85 once, and then 20 every five minutes for ten hours, with `v` empty. The report says `still active`, with no note and no skipped readings, just as if it had stayed hot. The same goes for `clear when t < 75 and t < peers(t) + 5` in a group that's too small, where the alarm can never clear.
2. **Should the report count the gaps that empty cells make?** If a measurement is filled in less often than `max gap`, its timer never moves, yet the last line says "0 gaps of more than 5m". With the alarm above and `v` in every other row, ten good hours end with "is clearing on A, with 0s of 10m counted", and nothing says why. With `when t > 80 for 10m` and `t` in every other row, ten hours at 95 give "No alarms fired", though that report does count the skipped readings.
3. **Should a clearing count outlast a long gap?** The ticket doesn't say, and today it does. With a clearing time of 10m, five good minutes before a silence of nearly 15 hours and five after it clear the alarm.

The owner has already settled two other gaps, and both behave as README.md says: a cut last row is used, with a note, and a rule with a product is accepted even if it can never fire.

One quibble: README.md says that a length of time has a unit, but `for 0` is accepted, and means `for 0s`.
