# Reviews

## 2027-01-09, at c974bf7

**No bug found.**

### What was tried
- A day-by-day model, written for this review, against the built command: 600 random policies with four drivers each, on three dates. The roster, `--driver` and all three statements agreed in every cell. The draws favored ties, month ends, threshold changes within a day of a period's end, and rehires on either side of `break_weeks`.
- The 23 given cases, which pass.
- About 110 odd policies, histories and command lines: wrong threshold entries, repeated keys and columns, byte order marks, line endings, quotes, odd names and numbers, a row cut short, two files joined, a pipe, a closed output, and the calendar's ends. None panicked.
- The library from another project: policies built in code, a JSON round trip, and a timeline over the whole calendar.
- Size, with a 12-month period beginning every month: 3,000 drivers with a row for every day of ten years took 7 s, and 200,000 drivers with just a hire took 9 s.

### For the owner to decide
These aren't bugs, but each could hurt someone. Each example uses demo/policy.json and a driver hired on 2027-02-01, who needs 120 hours in February. Dates are in 2027, and the report is on March 15 unless another day is given.

README.md or NOTES.md already names these:
1. **A backdated threshold change ends a lock, with no warning.** With 120 hours, the driver is eligible through June 30. Add a change to 32 from 2026-07-01, as a mistyped year would, and they're not eligible.
2. **A change reaches a period by its last measured day** (the open question in NOTES.md). A driver with 120 hours on February 10 needs 0.00. Enter 32 from February 28, and they need 8.00, or lose March to June. The other way, a cut to 25 from March 1 doesn't help a driver who averaged 27.5 in February.
3. **Leave that's entered as weekdays costs coverage.** After three weeks of 30 hours, leave for February 22 to 26 gives an average of 27.39, which falls short. Through the 28th, it gives 30.00, which qualifies.
4. **Leave can earn coverage on few hours, or none.** Leave for all of February, with no shift ever, is eligible through June 30. So is one 12-hour shift each Monday with leave from the 8th, which falls short without the leave.
5. **A departure that's in the file, but dated after the report, is ignored.** With 120 hours and a last day of March 20, the roster offers coverage through June 30, and `--changes` shows no stop.
6. **Shifts that were exported twice earn coverage.** Ten 6-hour shifts fall short, and the same rows twice qualify.
7. **One driver who quits during leave stops the whole fleet's report.** Leave through May 31 with a departure on April 20 exits with 1, until the leave's row is shortened.
8. **Hours needed count on leave running its full length.** With 30 hours and leave for February 8 to 28, the driver needs 0.00 on the 10th. If they come back early and the row is cut to the 14th, they need 60.00.
9. **Hours needed may be out of reach.** On February 27, a driver with no shifts needs 120.00, with one day left, and is "not eligible through" only February 28.
10. **A short break counts as days with no hours.** Two 40-hour weeks around two weeks away average 20.00, and fall short.
11. **A statement prints a name such as `=1+1` as it is,** so a spreadsheet would run it.

Neither names these:

12. **A history that stops early passes for a drop in hours.** With 6 hours a day exported only through February 14, a report on March 1 says "not eligible through 2027-06-30", with no warning.
13. **Extra CSV columns are ignored.** A shift of 8 with 4 in an `overtime` column counts as 8.
14. **A repeated option keeps its last value.** `--driver a --driver b` states b alone, and exits with 0.

Rule 6 in NOTES.md says that working less than the hours needed doesn't qualify, and leaves out new leave. A driver who needs 30.00 on February 10, works no more, and takes leave for the 22nd to the 28th does qualify. That's right by rule 3, and README.md and the claim both make the exception.
