# Notes

SPEC.md is a short brief. Where it's silent, the program follows the look-back method of US employer health coverage, which the brief resembles, or else favors the driver.

## Rules that must always hold
1. **A lock holds.** Once I'm told that I'm covered through a date, no drop in my hours ends that sooner.
2. **An overlap favors me.** If either my newcomer's period or a regular one earned me coverage for a day, I have it.
3. **Protected leave never counts against me.** Its days are left out of my average with their hours, each just once. But one on which I work more than a seventh of the period's threshold counts as an ordinary day.
4. **Nothing is rounded.** An average right at the threshold qualifies, and one that's short by any amount doesn't.
5. **Coverage is earned.** Nobody is offered a day that no finished period earned, or, once their departure is known, any day after their last.
6. **The hours that I'm told I need are right.** Working them on days outside the leave that has begun qualifies me, and working any less doesn't, unless long days on leave make up the rest.
7. **I don't fall between periods.** From my first lock on, every day has a period that decides it.
8. **A day has 24 hours.** No accepted history gives a driver more than that on one date.
9. **Light work on leave earns nothing.** If I work a seventh of a period's threshold or less on a day of protected leave, that period comes out as if I hadn't worked that day. If that's so for each of my periods that measures the day, my whole standing is the same.
10. **More never costs me.** With the same shifts, more protected leave never takes away a day of coverage. With the same leave, more hours never do.
11. **A statement agrees with the roster.** A day up to `--on` is `covered` exactly when that day's own roster offers it. A later day is `covered` exactly when the roster of `--on` offers it.
12. **The past stays as stated.** A day up to `--on` keeps its state in every later statement, whatever events begin afterward.
13. **A day has one state.** It doesn't depend on the range or form that I ask for.
14. **A period has one threshold.** It's the one in force on the period's last measured day, whatever the report's date. So a change never reaches a period that finished before it, and a policy with no changes holds every period to its own `weekly_hours`.
15. **The order of the threshold changes makes no difference** to any answer.
16. **No line of an accepted history is lost inside another row.**
17. **No accepted history has two look-alike names,** which are different names that match once A to Z are lowered, and the spaces and no-break spaces around them are dropped.
18. **Leave past my last day earns nothing.** From that day on, unless I'm rehired, I get the same answers as if my leave had ended on it.

## Other rules
- An average is the hours that count over the period's weeks, where a week is seven days that aren't left out.
- A leave day's shifts are added up, and compared with a seventh of the threshold without rounding. A shift that's dated after the report isn't known yet, so for now its day is left out.
- Two periods that overlap may have different thresholds, so a day of leave can count in one and be left out of the other.
- A threshold change may have any date, even a past one, and may repeat the threshold before it. Two with the same `from` are refused even if they agree, and so is `null` in place of the list.
- A period whose days are all left out has no average, and qualifies.
- A shift counts wholly on its date. Rows for the same day add up, even identical ones.
- Only protected leave is left out. Paid time off that should count as hours is entered as shifts.
- A regular period applies only to a driver who was hired by its first day.
- With `first_of_month`, hours before that day don't count toward the newcomer's period.
- A newcomer's lock that would end before their first regular lock begins is extended to meet it, whichever way it came out.
- A period earns coverage only once it has finished. Until then, one that already has its hours needs 0.00.
- "Eligible through" runs on through every adjoining lock that has been earned. "Not eligible through" ends the day before the earliest lock that has been earned, or still could be.
- "Not eligible through" counts every period that's still being measured, however many hours it needs.
- A departure that's dated after the report isn't known yet, so it doesn't shorten an offer.
- Coverage ends with the last day employed. A lock resumes after a short break, and not after a long one.
- Leave lowers the hours needed from the day that it begins, by its whole recorded length, apart from the days that have come to count.
- Hours needed are rounded up to a hundredth, and a shown average is rounded down. Neither is used to decide.
- Only a departure begins a break, and weeks with no shifts never do. The days of a short break count in the average, with no hours, unless they're in leave.
- A period that would begin on a day that its month lacks begins on that month's last day.
- One bad row refuses the whole history, whatever its date. So does a hire while employed, a shift or departure while not employed, leave that begins while not employed, or a rehire after a day or more away while earlier leave is still running.
- So does a date on which one driver's shifts add up to more than 24.00, even a day of leave. The refusal names that driver's earliest contradiction.
- A lone CR inside a quoted cell counts as a line break, since it could hide a row too.
- Names are compared exactly, apart from spaces around them. Look-alikes are reported after any bad row, and before any driver's contradiction.
- A statement knows nothing of a hire or departure after `--on`. So a driver who has left is `departed` from then on, and any other is taken to stay.
- A driver who's rehired the day after their last has no `departed` day, and their stretch runs on.
- A statement's range may reach the end of the year 9999. It's refused for a period outside the calendar only when the roster of `--on` is.
- A wrong range is reported before any file is read.
- A statement's lines end with LF. A name is printed as it is, even one that a spreadsheet would take for a formula.
- A policy isn't held to any law's limits, and nobody is hired as full time.
