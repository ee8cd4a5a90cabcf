# alarms

`alarms` is a terminal command for the technicians at a solar farm. They write their own alarms for inverters, the boxes that turn panel output into grid power, in a small language. The command checks those rules, runs them over a log of readings, and reports when each alarm fired and cleared on each inverter.

This page starts with an example. It then explains [rules](#rules), [readings](#readings), [timers](#timers-and-gaps), [peers](#peers) and [the report](#the-report), and ends with [the limits](#limits) and [what's proved and what's only tested](#whats-proved-and-whats-tested).

## A first run

A run needs a rule file and a CSV file of readings. The rule file examples/farm.rules has three alarms:

```
measurements temperature, dc_voltage, dc_current, ac_power, frequency

# A longer silence than this pauses the hold timers.
max gap 5m

alarm overheating
  when temperature > 80
  for 10m
  clear when temperature < 75

alarm low_efficiency
  when dc_current > 5 and ac_power / (dc_voltage * dc_current) < 0.9
  for 5m
  clear when ac_power / (dc_voltage * dc_current) > 0.93

alarm grid_frequency
  when abs(frequency - 50) > 0.5
```

The readings in examples/readings.csv cover an hour on two inverters:

```
time,inverter,temperature,dc_voltage,dc_current,ac_power,frequency
2027-06-01T12:00:00Z,INV-01,81.0,800,50,38800,50.0
2027-06-01T12:05:00Z,INV-01,83.5,800,50,38800,50.0
2027-06-01T12:40:00Z,INV-01,84.0,800,50,38700,50.1
2027-06-01T12:45:00Z,INV-01,82.0,800,50,38700,50.0
2027-06-01T12:50:00Z,INV-01,78.0,790,48,36800,49.9
2027-06-01T12:55:00Z,INV-01,80.5,790,48,36800,50.0
2027-06-01T13:00:00Z,INV-01,74.0,790,48,36800,50.0
2027-06-01T12:40:00Z,INV-02,66.0,800,50,38800,50.5
2027-06-01T12:45:00Z,INV-02,71.0,800,50,34000,50.6
2027-06-01T12:50:00Z,INV-02,76.0,800,50,33900,50.1
2027-06-01T12:55:00Z,INV-02,81.0,800,50,36400,
2027-06-01T13:00:00Z,INV-02,82.0,800,50,36500,50.0
```

From the top of this project, build the command with the Stet toolchain, and then run the rules over the readings:

    stet build -o tmp/alarms
    tmp/alarms run examples/farm.rules examples/readings.csv

It prints this report:

```
INVERTER  ALARM           FIRED                 CLEARED
INV-01    overheating     2027-06-01T12:45:00Z  2027-06-01T13:00:00Z
INV-02    grid_frequency  2027-06-01T12:45:00Z  2027-06-01T12:50:00Z
INV-02    low_efficiency  2027-06-01T12:50:00Z  still active

overheating is pending on INV-02, with 5m of 10m counted.
grid_frequency skipped 1 reading, for an empty cell or a division by zero.
12 readings from 2 inverters, with 1 gap of more than 5m.
```

The table lists each time that an alarm was on. INV-01 is above 80 from 12:00 to 12:05, and then sends nothing until 12:40. That gap pauses its timer, so it reaches its ten minutes at 12:45, and the alarm stays on until it's below 75. The [notes](#the-report) under the table say that INV-02 has been hot for five minutes so far, and that one reading had no frequency.

To check a rule file without running it, use `check`:

    tmp/alarms check examples/farm.rules

```
3 alarms, and no problems.
```

Give `-` as the readings to use standard input, and `--max-gap 15m` to replace the rule file's limit for one run. The exit code is 0 whether or not alarms fired, 1 for rejected rules, 2 for a wrong command line or a file that can't be read, 3 for rejected readings, and 101 if the report couldn't be written.

## Rules

A rule file declares its measurements, gives one `max gap`, which is more than 0s and has no default, and has at least one alarm:

```
measurements temperature, dc_voltage, dc_current  # all that the rules may use
max gap 5m                                        # how far apart readings may be

alarm overheating
  when temperature > 80 and dc_voltage * dc_current > 1000
  for 10m                      # the hold time. Without it, the alarm fires at once
  clear when temperature < 75  # hysteresis. Without it, the alarm clears once `when` is false
  for 5m                       # the clearing time. Without it, the alarm clears at once
```

- **Values** are measurements and numbers, with `+ - * /`, `abs(…)`, [`peers(…)`](#peers) and parentheses. Arithmetic is exact, so `0.1 + 0.2 == 0.3`.
- **Conditions** compare values with `< <= > >= == !=`, or as in `49.5 <= frequency <= 50.5`. Combine them with `not`, `and` and `or`, which bind in that order.
- **Lengths of time** have a unit and no spaces, as in `30s`, `10m`, `1h30m` or `2d`. Only `0` may go without one.

A rule file is rejected, with the line and column, if it uses a measurement that it doesn't declare, or if an alarm contradicts itself:

| Alarm | Why it's rejected |
|-|-|
| `when t > 80 clear when t < 85` | At 81, it would both fire and clear. |
| `when t > 80 or v > 900 clear when t < 75` | The same, when t is low and v is high. Add `and v < 850`. |
| `when t > 80 and t < 70` | This can never be true. That goes for any part of either condition, taken on its own. |
| `when t > 70 or t < 80` | This is always true, so it would never clear. |
| `when p > 1000 and (f > 49.5 or f < 50.5)` | The signs are swapped, so the part in parentheses is always true. That too goes for any part of either condition. |

A range counts as one part, so `0 <= abs(v) < 5` is accepted, though `0 <= abs(v) and abs(v) < 5` isn't.

The check doesn't look for a part that can never matter beside the others. So it accepts `t > 80 and (t < 70 or v > 900)`, whose `t < 70` does nothing.

If you multiply or divide one measurement by another, the check treats the result as a value of its own. So it misses that `v > 900 and i > 10 and v * i < 100` is never true, and that `v * v >= 0` is always true. And it rejects an alarm unless it can see that the two conditions are apart, even a sound one such as `when v * i > 5000 clear when v * i < 4000 or i == 0`. Use the same product or ratio in both.

A few alarms have too many cases to check, and are rejected as too complicated. See [Limits](#limits).

## Readings

Readings are a CSV file whose header has `time`, `inverter` and each measurement that an alarm uses. Other columns are ignored. A time needs a zone, as in `2027-06-01T12:00:00Z` or `2027-06-01 14:00:00+02:00`, and is reported in UTC. It also needs seconds from 00 to 59, so a leap second is a bad row.

A row is one line, and so is the header. A quoted cell may hold commas and doubled quotes, but a line that ends with one still open is a bad row, whichever column it's in.

Rows may come in any order. Rows with the same inverter and time are one reading, and mustn't disagree. Any bad row stops the run, with its line number.

If you copy a log while it's being written, its last row may be cut short. The program can't tell a cut number from a whole one, so it reads a 90 that was cut after the 9 as 9. Instead, whenever the last row has no line ending, it uses the row and [notes that](#the-report). A cut that leaves a bad row stops the run.

## Timers and gaps

The timer starts at the first reading that meets the condition. It adds the time between two readings that both meet it, and is reset by one that doesn't. The alarm fires at the reading that brings the timer to the hold time, and stays on until a reading meets its clearing condition, or until that has lasted for its [clearing time](#clearing-time), if it has one.

Each run starts with every alarm off, and with nothing counted. So if you run each day's file by itself, an alarm that was still active last night is missing from today's report, unless it fires again. To follow it, put both days' rows in one file.

If two readings are more than `max gap` apart, the time between them isn't added, and what was counted is kept.

An empty cell, a division by zero or too few peers can leave a condition undecided, though `a > 1 or b > 1` is still true if a is 2 and b is empty. An undecided `clear when` doesn't clear. If `when` is undecided and the reading doesn't meet the clearing condition, the report counts that reading as skipped, and the hold timer goes on as if it had never arrived.

## Clearing time

One good reading, perhaps at the edge of a cloud, is enough to clear an alarm, which may then fire again and again. To make it wait, put a `for` after the `clear when` condition:

```
alarm overheating
  when temperature > 80
  for 5m
  clear when temperature < 75
  for 10m
```

A clearing time is written like a hold time, and an alarm may have either or both. It needs a `clear when`, and may be given once. Without one, or with `0s`, the alarm clears at once. It makes no difference to the check for contradictions.

The count starts at the first reading that meets the clearing condition, and is reset by one on which that's false, even between the two thresholds. The alarm clears at the reading that brings the count to the clearing time. Until then it stays on, with the same firing time, and afterward it needs its whole hold time again.

In this example INV-01 dips to 73 at 12:10, is back at 78 by 12:15, and stays below 75 from 12:20. The readings end partway through INV-02's count, so it's still active:

    tmp/alarms run examples/clearing.rules examples/clearing.csv

```
INVERTER  ALARM        FIRED                 CLEARED
INV-01    overheating  2027-06-01T12:05:00Z  2027-06-01T12:30:00Z
INV-02    overheating  2027-06-01T12:20:00Z  still active

overheating is clearing on INV-02, with 5m of 10m counted.
11 readings from 2 inverters, with 0 gaps of more than 5m.
```

- A gap pauses the count, as it does the hold timer. What was counted is kept, and the silence adds nothing.
- If `clear when` is undecided, the count goes on as if that reading had never arrived. But a reading that meets `when` always resets it.
- If `clear when` is false, the count is reset even if `when` is undecided, though the report counts that reading as skipped.

## Peers

Output follows the weather, so a fixed threshold can miss a weak inverter. Compare it with the others instead:

```
measurements p
max gap 15m

group small "INV-15", "INV-16", "INV-17", "INV-18"
min peers 2

alarm weak
  when peers(p) > 4000 and p < 0.8 * peers(p)
  for 30m
  clear when p > 0.9 * peers(p)
```

In this example a cloud passes over the whole farm at 12:15, but only INV-03 makes a third less than its peers:

    tmp/alarms run examples/peers.rules examples/peers.csv

```
INVERTER  ALARM  FIRED                 CLEARED
INV-03    weak   2027-06-01T12:30:10Z  2027-06-01T12:45:10Z

weak skipped 4 readings, for an empty cell, a division by zero or too few peers.
Group small lists INV-18, which has no readings.
24 readings from 6 inverters, with 0 gaps of more than 15m.
```

**`peers(VALUE)`** is the exact median of VALUE over the other inverters in this one's group. With an even count, that's the mean of the middle two. It may stand wherever a value may, and VALUE is any value without `peers(…)` in it, as in `peers(ac / dc)`.

- Each peer contributes once, from its latest reading, at or before this one's time, on which VALUE can be worked out. If that's more than `max gap` (or `--max-gap`) earlier, the peer doesn't count.
- If fewer than `min peers` count, the value is missing, just like an empty cell. That's why the first two readings of each group were skipped above. `min peers` takes a whole number from 1 up, may be given once, and is otherwise 3.
- An alarm is still judged only at its own inverter's readings.

**A group** has a name, formed like an alarm's, and one or more inverters. Each is quoted within one line, with `""` for a quote and `#` as plain text, and has to match an inverter's name exactly. The unlisted inverters together form one more group. A rule file is rejected if it repeats a group's name, lists an inverter twice anywhere, or lists an empty name. You can still call a measurement or an alarm `peers`, `group` or `min`.

**The check** treats `peers(VALUE)` like another measurement, which could be any number. Two are the same if they're written alike, apart from spacing and comments, so `peers(v * i)` isn't `peers(i * v)`. Without `peers(p) > 4000`, the alarm above is rejected, because it would both fire and clear when p is -17 and peers(p) is -20.

## The report

The report starts with a table of each time that an alarm was on, in order of inverter and then of firing time, or else with "No alarms fired." Notes follow, and the last line counts the readings, the inverters and the gaps. A gap is counted between two of an inverter's rows, whatever cells they have.

### The notes, in order

Each alarm's notes come first, one alarm after another in the rule file's order. Within an alarm, each numbered kind goes in order of inverter.

1. These three say how things stood at an inverter's last reading.
   - **`hot is pending on A, with 5m of 10m counted.`** The alarm is off, and partway through its hold time.
   - **`hot is clearing on A, with 5m of 10m counted.`** The alarm is still active, and partway through its clearing time.
   - **`hot is active on A, but undecided since TIME.`** The alarm is still active, but the fault may be over. On the last reading, the clearing condition was undecided and `when` wasn't true, or with no `clear when`, `when` was undecided. The time is that of the first in the final unbroken run of such readings, and a gap doesn't break the run. This comes after any "is clearing" note for the same inverter.
2. **`hot skipped 2 readings, for an empty cell or a division by zero.`** This counts the readings, on all the inverters, on which `when` was undecided and the clearing condition wasn't met. If either condition uses `peers(…)`, it ends with "for an empty cell, a division by zero or too few peers."
3. **`weak skipped every reading of A.`** The alarm never judged this inverter, perhaps because its group is too small. Only an alarm that uses `peers(…)` gets this note.
4. **`hot never had a value for temperature on A.`** Either condition uses this measurement or `peers(…)`, and it's missing at every one of the inverter's readings, even if none was skipped. A measurement that the alarm only uses inside `peers(…)` is left out. One inverter's lines go in order of the value's bytes.

The notes that belong to no alarm come next.

5. **`Group small lists A, which has no readings.`** A group lists an inverter that has no rows. These go in the rule file's order, and appear even if no alarm uses `peers(…)`.
6. **`A has no readings after TIME.`** The inverter has gone silent: its last reading is more than `max gap` (or `--max-gap`) before the latest reading of any inverter. A reading counts whatever cells it has, and this silence isn't in the count of gaps. These go in order of inverter.
7. **`The last row, on line 3, has no line ending, so it may have been cut short.`** The row was used as it stands. Line numbers count blank lines, and a header with no rows gets no note.

### Dead inverters and sensors

An alarm can't fire or clear on readings that it doesn't get, so look to the notes for what it couldn't see. In this example, INV-01's fan sensor stops while its alarm is on, INV-02's thermometer never works, and INV-03 stops altogether:

    tmp/alarms run examples/dead.rules examples/dead.csv

```
INVERTER  ALARM        FIRED                 CLEARED
INV-01    overheating  2027-06-01T08:00:00Z  still active

overheating is active on INV-01, but undecided since 2027-06-01T08:05:00Z.
overheating skipped 3 readings, for an empty cell or a division by zero.
overheating never had a value for temperature on INV-02.
INV-03 has no readings after 2027-06-01T08:00:00Z.
7 readings from 3 inverters, with 0 gaps of more than 5m.
```

## Limits

The report can mislead you in these cases:

- **A measurement that's filled in less often than `max gap` never moves a timer that needs it.** With `max gap 5m`, a row every five minutes and a temperature in every other row, `when temperature > 80 for 10m` never fires. The last line may still say "0 gaps", since it only looks at the rows' times. Look for skipped readings or a count that stays at 0s, and raise `max gap`.
- **A sensor that dies partway through a log, while its alarm is off, isn't named.** At most, it adds to the alarm's count of skipped readings. "Never had a value" leaves out a sensor that worked even once.
- **One row that's dated far in the future makes every other inverter look dead.** Each is said to have "no readings after" its last one. Look for the bad date among the rows of the inverter that isn't named.

The check does a limited amount of work, and rejects an alarm as "too complicated" if that runs out, even if the alarm is sound:

- **Giving up on a hard rule can take over a minute.** One such alarm fires on the total distance of 24 strings of panels from their average, and clears when each is in a range. The check gives up on that after about 20 seconds. If each string is also divided by a calibration factor, as in `i1 / 1.002`, it has taken 65 seconds. Compare the same total in both conditions, or split the alarm up.
- **A list of 2,000 codes fits, but not if `clear when` lists them again.** So `when code == 1 or code == 2 or …` is accepted by itself, and is rejected with `clear when code != 1 and code != 2 and …`. Leave that `clear when` out, since the alarm clears anyway once `when` is false. If you need one for a clearing time, split the list between two alarms.

All the readings are held in memory. A month of five measurements a minute from 100 inverters (4.3 million rows) took 5 seconds and 820 MB. The alarm `weak`, on a month of one measurement from 100 inverters in one group, took 8 seconds and 960 MB. Its time for each reading grows with the group: the same number of rows from one group of 3,000 took 51 seconds.

## What's proved and what's tested

Stet's prover shows that what's proved holds for every input, while a test only tries some. `stet prove --thorough` checks the proofs, and `stet test --thorough --scripts` runs the tests.

The proofs start once the rule file and the rows have been parsed, and stop before the report is turned into text. They're about calls that return, so they don't rule out a crash or a slow run.

These rules are proved:
- **Arithmetic is exact.** `+ - * /`, `abs` and comparisons give what they do in mathematics, at any size. A condition is true, false or undecided just as described above.
- **No reading can both fire and clear an accepted alarm,** even with products, ratios or empty cells, and whatever its peers read.
- **Accepted rules have been through the rest of the check.** Every measurement that they use is declared, and `max gap` is given once and is more than 0s. The check has also finished looking for a part that's never true, and for one that's always true. That it does find those is only tested, and it can miss one that has a product or a ratio.
- **No reading is read until the rules have been accepted.**
- **No row runs over two lines.** A line is accepted only if the CSV reader isn't left in the middle of a row. That each line that isn't blank then becomes a row is only tested.
- **A row with no line ending is marked as perhaps cut short,** and no other line is. The report has the note exactly if a row was marked. Telling whether a line has an ending, numbering it and the note's text are only tested.
- **An alarm fires at the first reading by which its condition has lasted for its hold time,** and is never on twice at once. Here and in the next rule, gaps and undecided readings count just as described above.
- **An alarm clears at the first reading by which its clearing condition has lasted for its clearing time.** It never clears within that time after a reading on which `when` was true or `clear when` was false. With no clearing time, the first reading that meets the condition clears it, and it's never left partway to clearing.
- **A run uses the right numbers:** each alarm's own conditions, hold time and clearing time, the rule file's groups, its `min peers` or else 3, and `--max-gap` if it's given, or else the rule file's limit.
- **The report's alarms are just what the timers found.** Each time that an alarm was on is listed once, in order of inverter and then of time. The report also has just the right notes on pending and clearing alarms, skipped readings, and listed inverters with no rows. That the notes come in order of inverter is only tested.
- **The report says "undecided since", "never had a value" and "has no readings after" exactly when it should,** as described above, and with the right time. How a `peers(…)` is spelled in one is only tested.
- **`peers(…)` is exactly the median of the peers that count,** and is missing just when too few do. It never uses the inverter's own readings, another group's, a later one or one that's too old.
- **An alarm without `peers(…)` depends on no other inverter's readings,** even if other alarms use it.
- **Merging rows loses nothing.** Each row goes to its own inverter. An inverter's rows, in any order, become one reading for each time, in order, with just those rows' values. They're refused exactly when two with the same time give different values for a measurement. That a number is the same value however it's spelled, as in 85 and 85.0, is only tested.

These are checked on every call, so that a bug stops the run and doesn't change its answer:
- The timer is given readings in order of time, and medians are worked out in that order too.
- A condition only refers to measurements that the parser listed.
- Reducing a large fraction leaves no remainder.

The reading in "it would both fire and clear when …" is tried before it's shown, too.

The rest is only tested:
- Parsing rules, numbers, times and CSV, the limits on their size, and passing a file's lines and rows from one step to the next.
- Which uses of `peers(…)` are the same, and which parts of a condition are ranges.
- That good rules are accepted, and that repeated, reserved or empty names and a nested `peers(…)` aren't.
- That the order of the rows changes no alarm in a whole run. Merging and the medians are each proved, as above.
- That the check is quick for long lists of codes and common rules about 24 strings, and gives up on a hard one. slow/hard_rule.sh tries the real limit, and is run by hand.
- The report's text and its last line, the messages and the exit codes.

Most of that is compared with a plain model on generated inputs: expressions, decimals, the search for contradictions, the parts that are never or always true, the medians of up to 16 inverters in three groups, and whole reports. A generated run has up to four alarms on three inverters, with rows that are split, repeated and shuffled, in three time zones. Generated logs also get stray quotes in any column, and are cut at each of their last bytes.
