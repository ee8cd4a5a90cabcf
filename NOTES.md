# Notes

## Open questions about the spec
None.

## Rules that must always hold
1. An alarm fires at the first reading by which its condition has lasted for its hold time, and never earlier.
2. An active alarm clears at the first reading by which its clearing condition has lasted for its clearing time, and never earlier. With no clearing time, or with `0s`, that's the first reading that meets the condition. Until then it stays on, with the same firing time.
3. A gap pauses the timer, for a hold time and a clearing time alike. The time that was counted is kept, and the gap adds nothing, so only a reading can fire or clear an alarm.
4. Nothing runs if a rule has an unknown measurement, contradictory thresholds, or a part that's always true. So no reading can both fire and clear an accepted alarm, whatever its peers read.
5. One inverter's readings change another's alarms only through `peers(…)`, which is exactly the median of the peers that count. It never uses the inverter's own readings, another group's, a later one or one that's too old.
6. The order of the rows changes no alarm.
7. A value that's exactly on a threshold is treated as exactly on it. Nothing is rounded.
8. If a run prints a report, every line under the header that isn't blank was read as a row of its own.
9. A report that used a row with no line ending always says so, and no other report does.
10. The report names an inverter as silent exactly if its last reading is more than `max gap` before the latest reading of any inverter.
11. The report says that an alarm never had a value on an inverter exactly if either condition uses that measurement or `peers(…)`, and it's missing at every one of the inverter's readings.
12. The report calls an alarm undecided on an inverter exactly if it's still active there, and on the last reading its clearing condition is undecided and `when` isn't true. It gives the first reading of the final unbroken run of those, which a gap doesn't break.

## Other rules
- The check reports only the smallest parts that are never or always true, and then doesn't compare the alarm's two conditions. A part is always true if no reading makes it false, even though an empty cell or a division by zero leaves it undecided.
- Statements may come in any order, and line breaks and indentation mean nothing, except that a comment runs to the end of its line. In a rule file, that's an LF, a CR LF or a lone CR. An alarm's clauses go in the order `when`, `for`, `clear when`, `for`. Any other `for` is a syntax error.
- A name has ASCII letters, digits, `_` and `.`, starts with a letter or `_`, and is case-sensitive. It can't be a keyword or be declared twice, and a measurement can't be `time` or `inverter`.
- `peers` is the median only when a `(` comes next. A group may have the name of an alarm or a measurement.
- `min peers` is written in digits alone, so `2.0`, `+2` and `1e1` are bad. It has no upper limit, and isn't compared with the sizes of the groups.
- Spaces inside a listed inverter's quotes are part of its name. A cell's are ignored, so `" A"` matches no row, and is reported as having no readings.
- The check's messages show a `peers(…)` without its spacing, as in `peers(ac/dc)`. They leave out a measurement that the alarm only uses inside one.
- `check` stops at the first syntax error. It looks for contradictions only once every measurement is known.
- The check's limit on work is for each search, and is the same on every machine.
- The reading after a gap counts like any other: it can start or reset a timer, clear an alarm that has no clearing time, or fire one that has no hold time.
- A clearing time only delays an active alarm. One reading that meets the clearing condition resets a pending alarm's timer.
- A time with no seconds and no zone is blamed on its seconds.
- A line of readings ends at an LF or a CR LF, and is blank only if there's nothing else on it. A lone CR is text inside a quoted cell, and makes a bad row anywhere else, as in a file that's cut between a CR and its LF.
- Spaces and tabs around a cell's text are ignored, but one outside its quotes makes a bad row. `NaN` and the like are bad rows, and not missing values.
- Both files have to be UTF-8, even in comments and in columns that aren't used.
- Times and lengths of time are kept to the microsecond, and anything finer is dropped.
- The report orders inverters by the bytes of their names.
- To keep a damaged file from using up the stack or memory, conditions nest at most 100 deep, counting the outermost, an exponent has at most three digits, and a CSV row has at most 1 MiB. A longer line is refused before the rest of it is read.
