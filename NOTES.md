# Notes

## Open questions about the spec
- **What makes a measurement known?** The spec has no list, and inverters differ. So the rule file declares its measurements, and a run also refuses readings that have no column for one that a rule uses.
- **Is it contradictory if an alarm's two conditions can be true at once?** We say yes, even when they're about different measurements, since steady readings would switch that alarm on and off.
- **Is an empty cell silence?** We say yes, but only for an alarm that can't be decided without it. To that alarm, it's as if the reading had never arrived.

## Rules that must always hold
1. An alarm fires at the first reading by which its condition has lasted for its hold time, and never earlier.
2. A gap pauses the timer. The time that was counted is kept, and the silence adds nothing.
3. A gap never fires or clears anything. Only a reading does.
4. An active alarm stays on until a reading meets its clearing condition.
5. Nothing runs if a rule has an unknown measurement or contradictory thresholds.
6. One inverter's readings never change another's alarms, and the order of the rows changes nothing.
7. A value that's exactly on a threshold is treated as exactly on it. Nothing is rounded.
