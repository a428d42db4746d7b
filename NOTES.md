# Notes

## Rules that must always hold
1. **A lock holds.** Once I'm told that I'm covered through a date, no drop in my hours ends that sooner.
2. **An overlap favors me.** If either my newcomer's period or a regular one earned me coverage for a day, I have it.
3. **Protected leave never counts against me, and light work on it earns nothing.** Its days are left out of my average with their hours, each just once. So if I work a seventh of a period's threshold or less on one, that period comes out as if I hadn't worked that day, and if that's so for each period that measures the day, my whole standing does. A day of leave on which I work more counts as an ordinary day.
4. **Nothing is rounded.** An average right at the threshold qualifies, and one that's short by any amount doesn't.
5. **Coverage is earned.** Nobody is offered a day that no finished period earned, or, once their departure is known, any day after their last.
6. **The hours that I'm told I need are right.** Working them on days outside the leave that has begun qualifies me. Working any less doesn't, unless long days on leave make up the rest, or new leave begins in that period.
7. **I don't fall between periods.** From my first lock on, every day has a period that decides it.
8. **A day has 24 hours.** No accepted history gives a driver more than that on one date.
9. **More never costs me.** With the same shifts, more protected leave never takes away a day of coverage. With the same leave, more hours never do.
10. **A statement agrees with the roster.** A day up to `--on` is `covered` exactly when that day's own roster offers it. A later day is `covered` exactly when the roster of `--on` offers it.
11. **The past stays as stated.** A day up to `--on` keeps its state in every later statement, whatever events begin afterward.
12. **A day has one state.** It doesn't depend on the range or form that I ask for.
13. **A period has one threshold.** It's the one in force on the period's last measured day, whatever the report's date. So a change never reaches a period that finished before it, and the order of the changes makes no difference to any answer.
14. **No line of an accepted history is lost inside another row.**
15. **No accepted history has two look-alike names,** which are different names that match once A to Z are lowered, and the spaces and no-break spaces around them are dropped.
16. **Leave past my last day earns nothing.** From that day on, unless I'm rehired, I get the same answers as if my leave had ended on it.

## Other rules
- Where SPEC.md is silent, the program follows the look-back method of US employer health coverage, or else favors the driver. But a policy isn't held to any law's limits, and nobody is hired as full time.
- A threshold change may have any date, even a past one, and may repeat the threshold before it. `null` in place of the list is refused.
- A period that would begin on a day that its month lacks begins on that month's last day.
- A shift counts wholly on its date.
- Only protected leave is left out of an average. Paid time off that should count as hours is entered as shifts.
- Leave lowers the hours needed from the day that it begins, by its whole recorded length, apart from its days on which enough has been worked to count by the report's date.
- Hours needed are rounded up to a hundredth. A period that has its hours, but hasn't finished, needs 0.00.
- One bad row or contradiction refuses the whole history, whatever its date. A bad row is reported first, then look-alike names, and then a driver's earliest contradiction.
- A lone CR inside a quoted cell counts as a line break, since it could hide a row too.
- Spaces around a name are ignored, in the history and after `--driver`.
- A wrong range is reported before any file is read.
- A statement's range may reach the end of the year 9999. It's refused for a period outside the calendar only when the roster of `--on` is.
- A statement's lines end with LF. A name is printed as it is, even one that a spreadsheet would take for a formula.
