# Reviews

## 2027-01-09, at c974bf7

**No bug found.**

### What was tried
- A day-by-day model, written for this review, against the built command: 600 random policies with four drivers each, on three dates. The roster, `--driver` and all three statements agreed in every cell. The draws favored ties, month ends, threshold changes within a day of a period's end, and rehires on either side of `break_weeks`.
- The 23 given cases, which pass.
- About 110 odd policies, histories and command lines: wrong threshold entries, repeated keys and columns, byte order marks, line endings, quotes, odd names and numbers, a row cut short, two files joined, a pipe, a closed output, and the calendar's ends. None panicked.
- The library from another project: policies built in code, a JSON round trip, and a timeline over the whole calendar.
- Size, with a 12-month period beginning every month: 3,000 drivers with a row for every day of ten years took 7 s, and 200,000 drivers with just a hire took 9 s.

### For the owner to decide
These aren't bugs, but each could hurt someone. Each example uses demo/policy.json and a driver hired on 2027-02-01, who needs 120 hours in February. Dates are in 2027, and the report is on March 15 unless another day is given.

README.md or NOTES.md already names these:
1. **A backdated threshold change ends a lock, with no warning.** With 120 hours, the driver is eligible through June 30. Add a change to 32 from 2026-07-01, as a mistyped year would, and they're not eligible.
2. **A change reaches a period by its last measured day** (the open question in NOTES.md). A driver with 120 hours on February 10 needs 0.00. Enter 32 from February 28, and they need 8.00, or lose March to June. The other way, a cut to 25 from March 1 doesn't help a driver who averaged 27.5 in February.
3. **Leave that's entered as weekdays costs coverage.** After three weeks of 30 hours, leave for February 22 to 26 gives an average of 27.39, which falls short. Through the 28th, it gives 30.00, which qualifies.
4. **Leave can earn coverage on few hours, or none.** Leave for all of February, with no shift ever, is eligible through June 30. So is one 12-hour shift each Monday with leave from the 8th, which falls short without the leave.
5. **A departure that's in the file, but dated after the report, is ignored.** With 120 hours and a last day of March 20, the roster offers coverage through June 30, and `--changes` shows no stop.
6. **Shifts that were exported twice earn coverage.** Ten 6-hour shifts fall short, and the same rows twice qualify.
7. **One driver who quits during leave stops the whole fleet's report.** Leave through May 31 with a departure on April 20 exits with 1, until the leave's row is shortened.
8. **Hours needed count on leave running its full length.** With 30 hours and leave for February 8 to 28, the driver needs 0.00 on the 10th. If they come back early and the row is cut to the 14th, they need 60.00.
9. **Hours needed may be out of reach.** On February 27, a driver with no shifts needs 120.00, with one day left, and is "not eligible through" only February 28.
10. **A short break counts as days with no hours.** Two 40-hour weeks around two weeks away average 20.00, and fall short.
11. **A statement prints a name such as `=1+1` as it is,** so a spreadsheet would run it.

Neither names these:

12. **A history that stops early passes for a drop in hours.** With 6 hours a day exported only through February 14, a report on March 1 says "not eligible through 2027-06-30", with no warning.
13. **Extra CSV columns are ignored.** A shift of 8 with 4 in an `overtime` column counts as 8.
14. **A repeated option keeps its last value.** `--driver a --driver b` states b alone, and exits with 0.

Rule 6 in NOTES.md says that working less than the hours needed doesn't qualify, and leaves out new leave. A driver who needs 30.00 on February 10, works no more, and takes leave for the 22nd to the 28th does qualify. That's right by rule 3, and README.md and the claim both make the exception.

## 2027-01-09, at 184a479

**No bug found.** This review looked where the one above didn't.

### What was tried
- 150 histories built from a known answer, with 7,838 drivers who were each right at the hours needed or 0.01 short. They had shuffled rows and columns, split shifts, overlapping leave, names and notes with quotes and line breaks, and came through a pipe in pieces as small as a byte. Every statement was right. The one surprise was harmless: a CR LF inside a quoted name is read as LF.
- Files: the demo's history cut at every byte, a link, a link to itself, a folder, UTF-16, CR line endings, and the command's own output as its input. Only the link and the cuts at a line's end were accepted (15). A history that was replaced by a rename during a run gave the old file's whole answer, and one that was emptied exited with 2.
- About 100 more odd cells, headers and policies, such as decimal commas, timestamps, columns named like the real ones, control characters in names, and misplaced or huge policy fields. None panicked.
- Size, in other shapes: ten years of one-day leave rows, a rehire every day, a fresh start every eight days, 40 shifts a day, and hires dated 1900 or the year 1. None took over 5 s.
- The library from another project: a `History` can't be built, edited or decoded around its checks, and pushing a second threshold change from the same day panics.

### For the owner to decide
These aren't bugs, but each could hurt someone. The numbers go on from those above, and the examples have the same policy, hire and report date. "Ana" has a 12-hour shift on each of February 1 to 10, which makes her eligible through June 30.

Neither README.md nor NOTES.md names these:

15. **A file that's cut short can pass for a whole one.** If the cut takes Ana's last row, a departure on March 5, she's offered coverage through June 30. If `hours` is the last column, even a cut inside a row passes: her last `12` reads as `1`, and she falls short.
16. **Two stray quotes in an extra column swallow rows.** Add a `note` column, and type a ditto mark (`"`) in it on two neighboring rows of Ana's. CSV takes the second row as part of the first one's note, so she has 108 hours and falls short, with no warning.
17. **A mistyped year in the policy gives away coverage.** With `lock_from` as 2072-01-01, Ana is eligible through 2072-06-30. With 2028-01-01, she gets an extra year. Nothing limits the wait between measuring and a lock, and a newcomer's lock is extended across it.
18. **`--changes` never takes back a start.** A driver who's hired on February 2 and qualifies has the row `2027-04-01,waiting,covered`. If they leave on March 20, the same statement on March 25 has no row for them. So a start that was already sent to the carrier gets no stop.
19. **Hours written as hours and minutes are read as decimals.** Sixteen shifts of seven and a half hours qualify as `7.50`, and fall short as `7.30`. README.md does say that hours are decimal.
20. **Leave with no real end earns coverage for good.** With leave through 9999-12-31, as payroll systems often write "until further notice", a driver who never works is still eligible in 2037. This is 4, with no limit on a leave's length.
21. **A sound policy can be refused for a reason that isn't true of it.** Measuring 6 months from 2026-10-31 ends on April 29. Yet a 12-month lock from 2027-04-30 is refused with "the lock must begin after the measuring ends", though it does so every year. A lock from May 1 is accepted.

README.md or NOTES.md gives the rule behind these:

22. **A name is a driver's only identity.** Ana leaves on March 5. If she's rehired on the 10th as `Ana`, she's a newcomer and loses her lock. The same goes for a name that looks identical, with a no-break space after it or an accent that's encoded another way. If a different person is hired as `ana` that day, they're eligible through June 30 on her hours.
23. **Leave that's entered ahead doesn't lower the hours needed until it begins.** With leave for February 15 to 28 in the file, a driver is told on the 10th that they need 120.00, when 60.00 would do.
24. **A transfer that's entered as a departure and a hire can stop the whole fleet's report.** With both on March 5, it's "hired while already employed". With the hire on the 6th and leave for March 1 to 10, it's "protected leave while not employed, on 2027-03-06", though the driver is employed on every one of those days.
