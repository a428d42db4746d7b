{
  "weekly_hours": 30,
  "break_weeks": 13,
  "regular": {"measure_from": "2026-11-01", "measure_months": 1, "lock_from": "2027-01-01", "lock_months": 3},
  "newcomer": {"measure_from": "hire_day", "measure_months": 1, "wait_months": 0, "lock_months": 3}
}
