#!/bin/sh
# Runs the built program, $PROGRAM, on a fleet of 1,000 drivers and 720,000 shifts.
set -eu

cat > policy.json <<'END'
{
  "weekly_hours": 30,
  "break_weeks": 13,
  "regular": {"measure_from": "2025-10-15", "measure_months": 12, "lock_from": "2027-01-01", "lock_months": 12},
  "newcomer": {"measure_from": "hire_day", "measure_months": 12, "wait_months": 1, "lock_months": 12}
}
END

# A year takes 1,564.29 hours. Its 240 shifts come to 1,564.80 for the even drivers, and to 1,562.40
# for the odd ones.
awk 'BEGIN {
  print "driver,event,date,hours,through"
  for (driver = 0; driver < 1000; driver++) printf "d%d,hire,2024-01-01,,\n", driver
  for (year = 2024; year <= 2026; year++)
    for (month = 1; month <= 12; month++)
      for (day = 1; day <= 20; day++)
        for (driver = 0; driver < 1000; driver++)
          printf "d%d,shift,%d-%02d-%02d,%s,\n", driver, year, month, day, driver % 2 ? "6.51" : "6.52"
}' > history.csv

"$PROGRAM" policy.json history.csv --on 2027-01-08 > out

expect_rows() {
  count=$(grep -cE -- "$2" out) || true
  [ "$count" = "$1" ] || { echo "expected $1 rows like '$2', but got $count"; exit 1; }
}

expect_rows 500 '^d[0-9]*[02468] +eligible through 2027-12-31 +2027-01-08 to 2027-12-31 +1264.37 '
expect_rows 500 '^d[0-9]*[13579] +not eligible through 2027-12-31 +- +1264.83 '

# Each form of statement, over the longest range that it takes. The newcomer's year has a leap day,
# so everyone falls short in it.
"$PROGRAM" policy.json history.csv --on 2027-01-08 --from 2024-01-01 --to 2034-01-07 > out
expect_rows 1000 '^d[0-9]+,2024-01-01,2025-01-31,waiting$'
expect_rows 500 '^d[0-9]*[02468],2025-02-01,2025-12-31,fell_short$'
expect_rows 500 '^d[0-9]*[02468],2026-01-01,2027-12-31,covered$'
expect_rows 500 '^d[0-9]*[13579],2025-02-01,2027-12-31,fell_short$'
expect_rows 1000 '^d[0-9]+,2028-01-01,2034-01-07,undecided$'
expect_rows 3501 ''

"$PROGRAM" policy.json history.csv --on 2027-01-08 --from 2024-01-01 --to 2034-01-07 --changes > out
expect_rows 500 '^d[0-9]*[02468],2026-01-01,fell_short,covered$'
expect_rows 500 '^d[0-9]*[02468],2028-01-01,covered,undecided$'
expect_rows 1001 ''

"$PROGRAM" policy.json history.csv --on 2027-01-08 --from 2024-01-01 --to 2033-12-31 --months > out
expect_rows 500 '^d[0-9]*[02468](,none){24}(,full){24}(,undecided){72}$'
expect_rows 500 '^d[0-9]*[13579](,none){48}(,undecided){72}$'
expect_rows 1001 ''

# A threshold of 29 lets the odd drivers qualify too, and it's in force on just the last day of the
# period that locks in 2027. There's a change for nearly every day of ten years, latest first.
awk 'NR > 1 { print; next } {
  printf "{\"threshold_changes\": [\n"
  for (year = 2033; year >= 2024; year--)
    for (month = 12; month >= 1; month--)
      for (day = 28; day >= 1; day--) {
        from = sprintf("%d-%02d-%02d", year, month, day)
        printf "%s{\"from\": \"%s\", \"weekly_hours\": %d}\n", comma, from, from == "2026-10-14" ? 29 : 31
        comma = ","
      }
  print "],"
}' policy.json > changing.json
"$PROGRAM" changing.json history.csv --on 2027-01-08 > out
expect_rows 500 '^d[0-9]*[02468] +eligible through 2027-12-31 +2027-01-08 to 2027-12-31 +1316.51 '
expect_rows 500 '^d[0-9]*[13579] +eligible through 2027-12-31 +2027-01-08 to 2027-12-31 +1316.97 '
"$PROGRAM" changing.json history.csv --on 2027-01-08 --from 2024-01-01 --to 2033-12-31 --months > out
expect_rows 1000 '^d[0-9]+(,none){36}(,full){12}(,undecided){72}$'

# A second export of the same 720,000 shifts stays under 24 hours a day. One long shift more doesn't.
{ cat history.csv; grep ,shift, history.csv; echo d777,shift,2026-12-20,10.99,; } > doubled.csv
status=0
"$PROGRAM" policy.json doubled.csv --on 2025-01-01 > refused 2> err || status=$?
[ "$status" = 1 ] || { echo "expected to exit with 1 on 24.01 hours, but got $status"; exit 1; }
[ ! -s refused ] || { echo "expected no roster from a refused history"; exit 1; }
grep -q 'driver d777: shifts that add up to more than 24 hours, on 2026-12-20$' err

# On leave for all three years, a driver is measured over just the days that they worked.
awk 'BEGIN {
  for (driver = 0; driver < 1000; driver++) printf "d%d,protected_leave,2024-01-01,,2026-12-31\n", driver
}' | cat history.csv - > on_leave.csv
"$PROGRAM" policy.json on_leave.csv --on 2027-01-08 > out
expect_rows 1000 '^d[0-9]+ +eligible through 2027-12-31 '

# That leave runs on through a transfer, and past the odd drivers' departure.
awk 'BEGIN {
  for (driver = 0; driver < 1000; driver++) {
    printf "d%d,departure,2025-06-25,,\nd%d,hire,2025-06-26,,\n", driver, driver
    if (driver % 2) printf "d%d,departure,2026-12-25,,\n", driver
  }
}' | cat on_leave.csv - > moved.csv
"$PROGRAM" policy.json moved.csv --on 2027-01-08 > out
expect_rows 500 '^d[0-9]*[02468] +eligible through 2027-12-31 '
expect_rows 500 '^d[0-9]*[13579] +departed on 2026-12-25 +- +-$'

# A roster that was cut short mustn't pass for a whole one.
if [ -c /dev/full ]; then
  status=0
  "$PROGRAM" policy.json history.csv --on 2027-01-08 > /dev/full 2> err || status=$?
  [ "$status" = 3 ] || { echo "expected to exit with 3 on a full disk, but got $status"; exit 1; }
  grep -q '^benefits: the output is incomplete: ' err
fi
