# Benefits From Measured Hours

This program tells a ride-hailing fleet which of its drivers must be offered benefits coverage, through what date, and how many hours each needs to qualify again. It works that out from the company's policy and a history of hires, shifts, leave and departures. It's a library with a small command, written in Stet.

## How coverage is earned

A driver's hours change every week, so the company averages them over a stretch of months, called a **period**. A period **qualifies** if its weekly average reaches the company's **threshold**, such as 30 hours. Days of protected leave are left out of the average.

Each period decides a later stretch of months, called its **lock**. If the period qualified, the driver is offered coverage for all of its lock, however little they work by then.

The company's **regular periods** fall on the same dates for everyone. A new driver also gets one **newcomer's period**, which is counted from their hire, so that they needn't wait for a regular one. Where two locks overlap, the driver is covered if either period qualified.

Coverage ends with a driver's last day employed. If they're rehired after a short break, their lock resumes. After a long one they **start over** as a newcomer. That rehire, like a first hire, is called a **fresh start**.

## Printing the roster

The command's main job is the roster, which has a row for each driver. Give it a policy, a history and a date. From this folder, these two lines build it and run it on the demo's files:

    stet build
    tmp/main demo/policy.json demo/history.csv --on 2027-02-10

    Driver  Standing                         Offer coverage            Hours needed
    ana     eligible through 2027-03-31      2027-02-10 to 2027-03-31  112.00 in 2027-02-01 to 2027-02-28
    ben     eligible through 2027-02-28      2027-02-10 to 2027-02-28  120.00 in 2027-02-01 to 2027-02-28
    cruz    eligible through 2027-03-31      2027-02-10 to 2027-03-31  70.00 in 2027-02-01 to 2027-02-28
    dee     not eligible through 2027-03-31  -                         67.50 in 2027-02-01 to 2027-02-28
    eli     not eligible through 2027-02-28  2027-03-01 to 2027-05-31  100.00 in 2027-02-01 to 2027-02-28
    fay     departed on 2026-12-18           -                         -

Here, ana must be offered coverage through March 31, and needs 112 more hours in February to earn her next lock. Eli isn't covered yet, but has already earned March through May.

A report is as of the end of the `--on` day, and doesn't count events that begin later. So a driver has departed as of their last day, and is offered that day alone, if they earned it. "Hours needed" is what's still to be worked in each period that hasn't finished, on days outside the leave that has begun. Add `--driver ben` to see the periods behind one row. There, "Hours" is the hours that count, and "Leave days" is the days that were left out.

The command exits with 1 if it refuses the policy, the history or the driver's name, 2 for a wrong command line or a file that can't be read, and 3 if output was lost. Giving any option twice is a wrong command line, even with the same value.

## The policy

The policy is a JSON file, and every field is required but `threshold_changes`. The demo's periods are short, to keep its history small. This one is more usual:

```json
{
  "weekly_hours": 30,
  "break_weeks": 13,
  "regular": {"measure_from": "2025-10-15", "measure_months": 12, "lock_from": "2027-01-01", "lock_months": 12},
  "newcomer": {"measure_from": "hire_day", "measure_months": 12, "wait_months": 1, "lock_months": 12},
  "threshold_changes": [{"from": "2027-07-01", "weekly_hours": 32}]
}
```

- `weekly_hours` is the threshold, the average that earns coverage. It's 0 to 168, with up to two decimal places.
- `break_weeks` is how long a driver has to be away to be rehired as a newcomer.
- `regular` gives any one of the company's periods. The others repeat every `lock_months`, before and after it. Its lock has to begin after its measuring ends. And when `lock_from`'s month is just `measure_months` after `measure_from`'s, its day of the month can't be earlier than `measure_from`'s, since those days can overlap in other months. So 6 months from 2026-10-31 end on April 29, but can lock from May 1 at the earliest.
- `newcomer` measures from `hire_day`, or from the `first_of_month` on or after it. Its lock begins on the first of the month after the measuring ends, plus `wait_months`. If that lock would end before the driver's first regular lock begins, it's extended to meet it, whichever way it came out.
- `threshold_changes` puts each entry's `weekly_hours` in force from its `from` day until the next entry's. Before the earliest, the policy's own is in force. Entries may be in any order. A wrong one, or two with the same `from` even if they agree, refuses the policy.

**A period is held to the threshold that's in force on its last measured day,** for all of its days. That decides who qualifies, the hours needed, and which days of leave are left out. Above, the period that ends on 2026-10-14 is held to 30, and its lock stands through 2027. The one that ends on 2027-10-14 is held to 32, and its hours needed say so even in a report from before July.

So enter a change as soon as it's announced, since it alters the hours needed in any period that will end on or after its day. Leave it in the list once its day has passed, and leave `weekly_hours` as it was. Editing that instead would judge finished periods again.

## The history

The history is a CSV file with a row for each event, in any order. A rehire is another `hire`, and a `departure` is dated on the last day employed. A shift is 0 to 24 hours, with up to two decimal places, and a history is refused if one driver's shifts on one date add up to more than 24.

```csv
driver,event,date,hours,through
ana,hire,2026-11-01,,
ana,shift,2026-11-02,7.25,
ana,protected_leave,2026-11-10,,2026-12-04
ana,departure,2026-12-18,,
```

Other columns are ignored. A quoted cell may have commas and doubled quotes, but each row has to fit on one line. A line break inside quotes refuses the history, in any column or the header, and the refusal names the line on which that row begins.

A history is also refused if two different names look alike: they match once the capitals A to Z are lowered, and the spaces and no-break spaces (U+00A0) around them are dropped. The refusal gives both, and they're never merged. `--driver` takes a name as the history spells it.

A day of protected leave is left out of an average, along with its hours, if its shifts come to a seventh of the period's threshold or less. If they come to more, it counts as an ordinary day. At 30 a week, 4.28 hours are left out, and 4.29 count.

Leave has to begin on a day employed, and may run past a departure. That earns no day after the last one employed. Its days are left out as they were entered, even inside a short break, whose other days count with no hours. It also runs on through a transfer, which is a departure and a hire on the next day. But a rehire after a day or more away is refused if earlier leave is still running on its date, so end that leave before the rehire.

## Statements

A statement gives each driver's coverage across a range of dates, as CSV. Add `--from FIRST --to LAST` to print one in place of the roster. The range includes both ends, has at most 3,660 days, and may lie before, after or across `--on`. Events that begin after `--on` still aren't known, so a driver who has left is taken to stay away, and any other to stay on. `--driver NAME` limits a statement to one driver.

Each day from a driver's first known hire has the first of these states that fits:

| State | The day is |
|-|-|
| `departed` | after a last day, and before any rehire |
| `covered` | in the lock of a period that qualified |
| `undecided` | in the lock of a period that hasn't finished by `--on`, even one that hasn't begun, or already has its hours |
| `fell_short` | in the lock of a period that fell short |
| `waiting` | in no lock yet |

A day's periods count from the latest fresh start up to it. So a lock resumes after a short break. After a long one the driver waits again, and the days before the rehire keep their states.

**Stretches** are the default. Each row is a longest run of one state, cut to the range.

    tmp/main demo/policy.json demo/history.csv --on 2027-02-10 --from 2027-01-01 --to 2027-06-30 --driver eli

    driver,from,through,state
    eli,2027-01-01,2027-01-03,departed
    eli,2027-01-04,2027-02-28,waiting
    eli,2027-03-01,2027-05-31,covered
    eli,2027-06-01,2027-06-30,undecided

**`--changes`** has a row for each day on which a driver enters or leaves `covered`. `was` is the state of the day before, which may be outside the range.

    tmp/main demo/policy.json demo/history.csv --on 2027-02-10 --from 2027-03-01 --to 2027-04-30 --changes

    driver,date,was,now
    ana,2027-04-01,covered,undecided
    ben,2027-03-01,covered,fell_short
    cruz,2027-04-01,covered,undecided
    eli,2027-03-01,waiting,covered

**Going from `covered` to `undecided` isn't yet a stop to send to the carrier.** The period that decides that day hasn't finished, and may still qualify. Here, ben stops on March 1, but ana and cruz may well stay covered in April. Run the statement again once that period has finished.

**`--months`** takes a range of whole calendar months. A cell is the first of these that fits: `undecided` if any day is, `full` if every day is covered, `part` if any day is, `none` if the driver is employed on any day, and otherwise empty.

    tmp/main demo/policy.json demo/history.csv --on 2027-02-10 --from 2026-11-01 --to 2027-04-30 --months

    driver,2026-11,2026-12,2027-01,2027-02,2027-03,2027-04
    ana,none,full,full,full,full,undecided
    ben,none,full,full,full,none,undecided
    cruz,none,full,full,full,full,undecided
    dee,none,none,none,none,none,undecided
    eli,,,none,none,full,full
    fay,none,none,,,,

Stretches and months leave out a driver who's employed on no day of the range. Changes don't, since a last day just before it can end coverage.

## Limits

The program can't tell that these inputs are wrong, and gives no warning:
- A history that stops early, or a file that's cut short, can pass for a whole one. Missing shifts look like a drop in hours, and a driver whose departure is missing is still offered coverage.
- Only the `hours` column is counted. Hours in another column, such as `overtime`, don't count.
- Hours are decimals, so `7.30` isn't seven and a half hours. Write `7.50` for that.
- Rows that were exported twice go unnoticed while no day passes 24 hours.
- A wrong year in `lock_from` can extend a newcomer's lock by years, since that lock runs on until their first regular one begins.
- Leave through 9999-12-31, as payroll systems often write "until further notice", keeps qualifying a driver who never works. A period that's all leave qualifies with no hours.
- A name is a driver's only identity, so any other spelling is another driver. One who's rehired as `Anna`, or with an accent that's encoded another way, starts with no lock. Two people with one name are one driver.
- Leave is measured in whole calendar days. Enter an absence as one span, with its weekends and days off, since only the days that are entered are left out.

These follow from the rules, but may surprise you:
- `--changes` doesn't take back a start that a later departure cancels. If a driver leaves before their coverage begins, its row just stops appearing, so a start that you've sent to the carrier gets no stop.
- A part-time driver who works a few long days inside a span of leave can still qualify by them.
- "Not eligible through" doesn't promise that the next period is within reach.

## The library

`Standing.of(policy, History.of(events), day)` gives one driver's status, their offers of coverage, and each period's outcome. It reads no files and no clock. [benefits.stet](benefits.stet) lists the types that a caller gets.

A `Policy` may have `threshold_changes: [ThresholdChange { from, weekly_hours }]`. Building one with two changes from the same day panics, so check a list from outside with `ThresholdChanges.of(list)`, which returns none for that.

`Timeline.of(policy, history, day)` gives the state of each of a driver's days. Its `stretches(range)`, `changes(range)` and `months(range)` are the three forms of a statement. They take any range: `months` judges each month that it touches on all of that month's days. They don't leave a driver out, so ask `is_employed_during(range)` for that. A month that prints as `part`, `none` or nothing is `:partial`, `:uncovered` or `:not_employed`.

To use it in another Stet project, run `stet add DIR fleet/benefits` there, with this folder as DIR, and `import fleet/benefits`. [demo/library.stet](demo/library.stet) is a whole program to start from. Inside this project, its import is just `benefits`:

    stet build demo/library.stet -o tmp/library
    tmp/library

    covered through 2027-04-30
    needs 132.86 hours in 2027-05-01 to 2027-05-31

## What's proved

A proof is a check by the compiler that a rule holds for every policy, history and date, and not just for the examples that someone thought to try. In short, these things are proved:

- A driver who stays employed keeps the coverage that they were told of, however far their hours drop.
- A driver is offered a day only if a finished period earned it. Where two locks overlap, either period is enough.
- Once a driver has left, they're offered nothing after their last day, unless they're rehired.
- An average is compared with the threshold exactly, with nothing rounded.
- With the same shifts, marking more days as protected leave never costs a driver coverage. Working more hours never does either.
- A driver who stays employed, and works the hours that they're told they need by the period's end, on days outside their leave, qualifies.
- A statement shows a day as covered exactly when that day's roster offers it, or today's for a day to come. Later events don't change a day that has passed.

These suppose that nobody edits the policy or the past events between one report and the next. They're about the calculation alone. Reading the two files and printing the answers are only tested, and nothing can check that the files tell the truth.

### In detail

The proofs run from the events that `History.of` is given to the standing that `Standing.of` returns, and to a timeline's stretches, changes and months, for every policy and date. The numbers are those of the rules in [NOTES.md](NOTES.md).

Two limits apply throughout:
- A report counts only the events that have begun by its date. So an offer can run past a departure that's already entered for a later day.
- A rule that compares two dates supposes that the policy, with its threshold changes, and the past events are the same on both. Nothing is saved between runs, so editing either can change what a driver was told.

**The history**
- It holds exactly the events that were given, in whatever order, and identical shifts all count.
- It's refused exactly when its events contradict each other: a hire while employed, a shift, a departure or the start of leave while not employed, a rehire after a day or more away while earlier leave is still running, or more than 24 hours on one date (8).
- A driver has departed only if they have a departure and no hire since. They start over exactly when they're rehired after at least `break_weeks` away. Shifts and leave play no part in either.

**The periods**
- Every period's measured and locked dates are the ones that the policy describes, including short months and a newcomer's extended lock.
- A driver's periods count from their latest fresh start, which is their first hire or the rehire at which they started over. Nothing before it is measured, and no earlier lock carries over.
- A regular period that has begun applies exactly when that fresh start was on or before its first day.
- From the first lock after that fresh start until the report's date, every day employed is in the lock of a period that has finished (7).

**The threshold**
- A period's threshold is that of the latest change that's dated on or before its last measured day, or the policy's own if there's none (13). That's "the threshold" in all that follows.
- The order of the changes makes no difference to a standing, or to any day's state (13).
- Entering or withdrawing a change that's dated after a report leaves that report's status and offered days as they were. It can alter the hours needed.

**A standing**
- A day is left out, with its hours, exactly when it's in protected leave and its shifts come to a seventh of the threshold or less. Overlapping leave counts once (3).
- A period qualifies exactly when it has finished, and the weekly average of the days that aren't left out reaches the threshold, with nothing rounded (4). If every day is left out, it has no average, and qualifies with no hours.
- Working a seventh of a period's threshold or less on a day of leave gives that period the same average and result as not working that day. If that's so for each period that measures the day, the whole standing is the same (3).
- With the same shifts, more leave never takes away an offered day. With the same leave, more hours on any days never do (9).
- A driver who hasn't departed is offered exactly the days, from the report's date on, that are in the lock of some period that qualified. So an overlap favors the driver (2).
- A driver who has departed is offered nothing after their last day, even by a report on that day (5). Their periods are exactly those that had finished by then.
- From their last day until any rehire, a driver has the same standing, and each day the same state, as if their leave had ended on that last day (16).
- "Eligible through" is the end of the current run of earned days. "Not eligible through" is the day before the next lock that has been earned or is still being measured.
- "Hours needed" is the least that would qualify if it were worked outside the leave that has begun, given the shifts so far (6). There may be too few days left to work it. A shown average is rounded down.
- `History.of` and `Standing.of` never panic, and `Standing.of` always ends. It can fail only on a date that's within a few of the policy's periods of the end of the year 9999.

**From one report to a later one,** whatever events come after the first, as long as the driver is still employed at the end of the later date and hasn't started over:
- Every day that was offered and hasn't passed is still offered, and an "eligible through" date that hasn't passed is never brought forward (1). A driver who has no departure always meets the conditions, however little they work.
- A driver who was "not eligible through" a date isn't eligible on any day up to it.
- A driver who works the hours needed by the period's end, on days outside the leave that had begun, qualifies, and is offered what's left of its lock (6).
- One who works any less falls short, unless new leave has begun in that period. Hours on a day of leave that isn't left out count as work here.

If the later date is the driver's last day, that day is still offered if it was before.

**A timeline**
- Every day from the first known hire has the first state that fits in the table under Statements, and no earlier day has any. Days past the last regular lock that a standing lists are taken to be in the locks of periods still to come.
- A day up to the timeline's date is covered exactly when that day's own standing offers it. A later day is covered exactly when the standing on that date offers it (10).
- A day up to that date keeps its state in every later timeline, whatever events begin afterward (11). It's never undecided, and it's departed exactly when the driver wasn't employed on it.
- A range's stretches are exactly its days, in order, in the longest runs of one state. Its changes and months are exactly those that the same days give. So no state depends on the range or the form (12).
- `Timeline.of` never panics, and always ends. Like `Standing.of`, it can fail only near the end of the year 9999.

## What's only tested

- Reading the CSV and printing the roster are tested by examples, and against a day-by-day model on random fleets, from shuffled rows to printed cells.
- The same model checks whole standings, stretches, changes and months on random policies and careers, with and without threshold changes.
- That no line is lost inside another row (14), and that a history is refused exactly when two of its names look alike (15), are tested on random files.
- Printing a statement, which drivers it leaves out, and which ranges are refused are tested by examples.
- Reading the policy, the table that `--driver` prints, repeated options, exit codes, and which day and reason a refusal names are tested by examples. A simulation checks that a failed read or write never passes for a whole roster or statement. A script runs the built command on 1,000 drivers and 720,000 shifts, for the roster and for ten years of each form, and again with 3,360 threshold changes.

The ranges of a policy's numbers and a shift's hours, the two rules on when a regular lock begins, and that no two threshold changes have the same day, are checked at run time, as each is read or built.

## Where things are

`stet prove` checks the proofs, and `stet test --scripts` runs the tests.

| In src/ | What it does | Its proofs |
|-|-|-|
| standing | Decides a standing | lock, needed, waiting, leave, departure and thresholds, which share snapshot and replays |
| timeline | Gives each day a state | states, agreement |
| policy | Gives the thresholds, and the periods that a driver is measured over | schedule |
| history | Checks one driver's events against each other | consistency |
| service, spells | Say who's employed when, as parts of history | employment, past |
| hours | Averages a driver's hours as they're known on a date, as a part of history | past |
| average, calendar | Work with exact averages, and with days | |
| fleet | Reads the CSV | |
| report, statement, main | Make up the command | |

A module's tests are beside it, and src/model.tests has the slow model. The tests that run the whole command are in src/main.tests and, by subject, in src/command/.
