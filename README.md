# Benefits From Measured Hours

A library and a small command, in Stet. They replay drivers' shifts, leave, departures and rehires through a newcomer's period and the company's regular ones, and report who must be offered coverage, through what date, and the hours needed to qualify again.

## The command

    stet build
    tmp/main demo/policy.json demo/history.csv --on 2027-02-10

    Driver  Standing                         Offer coverage            Hours needed
    ana     eligible through 2027-03-31      2027-02-10 to 2027-03-31  112.00 in 2027-02-01 to 2027-02-28
    ben     eligible through 2027-02-28      2027-02-10 to 2027-02-28  120.00 in 2027-02-01 to 2027-02-28
    cruz    eligible through 2027-03-31      2027-02-10 to 2027-03-31  70.00 in 2027-02-01 to 2027-02-28
    dee     not eligible through 2027-03-31  -                         67.50 in 2027-02-01 to 2027-02-28
    eli     not eligible through 2027-02-28  2027-03-01 to 2027-05-31  100.00 in 2027-02-01 to 2027-02-28
    fay     departed on 2026-12-18           -                         -

A report is as of the end of the `--on` day, and doesn't count events that begin later. "Hours needed" is what's still to be worked in each period that hasn't finished. Add `--driver ben` to see the periods behind one row.

It exits with 1 if it refuses the policy, the history or the driver's name, 2 for a wrong command line or a file that can't be read, and 3 if output was lost.

## The policy

A JSON file, with every field required. The demo's periods are short, to keep its history small. This one is more usual:

```json
{
  "weekly_hours": 30,
  "break_weeks": 13,
  "regular": {"measure_from": "2025-10-15", "measure_months": 12, "lock_from": "2027-01-01", "lock_months": 12},
  "newcomer": {"measure_from": "hire_day", "measure_months": 12, "wait_months": 1, "lock_months": 12}
}
```

- `weekly_hours` is the average that earns coverage.
- `break_weeks` is how long a driver has to be away to be rehired as a newcomer.
- `regular` gives any one of the company's periods. The others repeat every `lock_months`, before and after it.
- `newcomer` measures from `hire_day`, or from the `first_of_month` on or after it. Its lock begins on the first of the month after the measuring ends, plus `wait_months`.

## The history

A CSV file, with its rows in any order. A rehire is another `hire`, and a `departure` is dated on the last day employed. A shift is 0 to 24 hours, with up to two decimal places.

```csv
driver,event,date,hours,through
ana,hire,2026-11-01,,
ana,shift,2026-11-02,7.25,
ana,protected_leave,2026-11-10,,2026-12-04
ana,departure,2026-12-18,,
```

## The library

`Standing.of(policy, History.of(events), day)` gives one driver's status, their offers of coverage, and each period's outcome. It reads no files and no clock. [demo/library.stet](demo/library.stet) is a whole program to start from:

    stet build demo/library.stet -o tmp/library
    tmp/library

    covered through 2027-04-30
    needs 132.86 hours in 2027-05-01 to 2027-05-31

| In src/ | |
|-|-|
| standing, lock | Decides a standing, and proves that it holds |
| policy | Thresholds, and the periods that a driver is measured over |
| history | One driver's events, checked against each other |
| average, calendar | Exact averages, and days |
| fleet | Reads the CSV |
| report, main | The command |

## What's proved

For every policy and history for which the library gives an answer:

- A driver who's eligible through a date is still eligible on every day up to it, whatever shifts and leave come later, unless they've departed or started over after a long break. Changing the policy or correcting past events can change the answer.
- A period qualifies exactly when it has finished, and its hours × 7 reach the threshold × its days outside protected leave. Nothing is rounded, overlapping leave counts once, and more leave never makes a period fall short.
- A driver who hasn't departed is offered exactly the days, from the report's date on, that are in the lock of some period that qualified. So an overlap favors the driver. One who has departed is offered nothing.
- The shortfall of an average is just enough: that many more hours meet the threshold, and any fewer don't.
- No day falls between one of a driver's locks and the next.

These are only tested, by examples and against a day-by-day model on random careers: the dates of each period, building a history from events, deciding who has departed or starts over, the date in "not eligible through", and the hours and leave so far that "Hours needed" is worked out from. Reading the files and printing the tables are tested by examples. That a lock begins after its measuring ends is checked at run time.
