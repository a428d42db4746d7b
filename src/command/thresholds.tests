// Threshold changes: which periods they reach, and which lists of them are refused.
import server/scenarios { run_command }
import /src/average { Hours }
import /src/helpers { hours_from, leave_over, policy_json, rows_of, shift_on }
import /src/main { demo, failure, first_month, printed, with_tool, write_history, write_policy }

// Ana works just these hours in February, and ben a hundredth less.
fn write_near_miss(hours: Hours) {
  write_history(rows_of("ana", first_month(hours)) + rows_of("ben", first_month(hours - 0.01)))
}

test "a higher threshold decides who qualifies, and the hours needed" with scenarios {
  roster = """
    Driver  Standing                         Offer coverage            Hours needed
    ana     eligible through 2027-03-31      2027-03-01 to 2027-03-31  141.72 in 2027-03-01 to 2027-03-31
    ben     not eligible through 2027-03-31  -                         141.72 in 2027-03-01 to 2027-03-31
    """
  with_tool(() => {
    write_policy(policy_json(threshold_changes: `[{"from": "2027-02-01", "weekly_hours": 32}]`))
    write_near_miss(128)
    expect run_command("policy.json history.csv --on 2027-03-01") == printed(roster)
  })
}

test "a change in the middle of a period isn't prorated" with scenarios {
  roster = """
    Driver  Standing                         Offer coverage  Hours needed
    ana     not eligible through 2027-02-28  -               60.00 in 2027-02-01 to 2027-02-28; 60.00 in 2027-02-01 to 2027-02-28
    """
  with_tool(() => {
    write_policy(policy_json(threshold_changes: `[{"from": "2027-02-15", "weekly_hours": 25}]`))
    write_history(rows_of("ana", first_month(40)))
    expect run_command("policy.json history.csv --on {each("2027-02-14", "2027-02-15")}")
      == printed(roster)
  })
}

test "a change on a period's last day applies to all of it" with scenarios {
  roster = """
    Driver  Standing                         Offer coverage            Hours needed
    ana     not eligible through 2027-02-28  2027-03-01 to 2027-03-31  121.79 in 2027-03-01 to 2027-03-31
    ben     not eligible through 2027-03-31  -                         121.79 in 2027-03-01 to 2027-03-31
    """
  with_tool(() => {
    write_policy(policy_json(threshold_changes: `[{"from": "2027-02-28", "weekly_hours": 27.5}]`))
    write_near_miss(110)
    expect run_command("policy.json history.csv --on 2027-02-28") == printed(roster)
  })
}

test "the policy's own threshold holds until the earliest change, if there is one" with scenarios {
  roster = """
    Driver  Standing                         Offer coverage            Hours needed
    ana     eligible through 2027-03-31      2027-03-01 to 2027-03-31  132.86 in 2027-03-01 to 2027-03-31
    ben     not eligible through 2027-03-31  -                         132.86 in 2027-03-01 to 2027-03-31
    """
  with_tool(() => {
    write_policy(
      policy_json(threshold_changes: each(`[{"from": "2028-01-01", "weekly_hours": 35}]`, "[]"))
    )
    write_near_miss(120)
    expect run_command("policy.json history.csv --on 2027-03-01") == printed(roster)
  })
}

test "a new threshold decides which days of leave are left out" with scenarios {
  explanation = """
    Driver  Standing                     Offer coverage            Hours needed
    cruz    eligible through 2027-03-31  2027-03-01 to 2027-03-31  155.00 in 2027-03-01 to 2027-03-31

    Period    Measured                   Hours  Leave days  Weekly  Result        Locks in
    newcomer  2027-02-01 to 2027-02-28  110.00           7   36.66  qualified     2027-03-01 to 2027-03-31
    regular   2027-02-01 to 2027-02-28  110.00           7   36.66  qualified     2027-03-01 to 2027-03-31
    regular   2027-03-01 to 2027-03-31    0.00           0       -  needs 155.00  2027-04-01 to 2027-04-30
    """
  with_tool(() => {
    write_policy(policy_json(threshold_changes: `[{"from": "2027-01-01", "weekly_hours": 35}]`))
    events = first_month(104.99) + [
      leave_over("2027-02-21", "2027-02-28"),
      shift_on("2027-02-22", 5),
      shift_on("2027-02-23", 5.01),
    ]
    write_history(rows_of("cruz", events))
    expect run_command("policy.json history.csv --on 2027-03-01 --driver cruz")
      == printed(explanation)
  })
}

test "a statement follows changes that are out of order" with scenarios {
  changes =
    `[{"from": "2030-01-01", "weekly_hours": 10}, {"from": "2027-01-15", "weekly_hours": 28},`
      + ` {"from": "2026-06-01", "weekly_hours": 40}]`
  months = """
    driver,2027-02,2027-03,2027-04,2027-05
    ana,none,full,none,undecided
    ben,none,none,full,undecided
    """
  with_tool(() => {
    write_policy(policy_json(threshold_changes: changes))
    write_history(
      rows_of("ana", first_month(112) + hours_from("2027-03-01", 123.99))
        + rows_of("ben", first_month(111.99) + hours_from("2027-03-01", 124))
    )
    expect run_command(
      "policy.json history.csv --on 2027-03-31 --from 2027-02-01 --to 2027-05-31 --months"
    ) == printed(months)
  })
}

test "two changes from the same day are refused, even if they agree" with scenarios {
  changes =
    `[{"from": "2027-07-01", "weekly_hours": 32}, {"from": "2027-01-01", "weekly_hours": 28},`
      + ` {"from": "2027-07-01", "weekly_hours": `
      + each("32", "33")
      + "}]"
  with_tool(() => {
    write_policy(policy_json(threshold_changes: changes))
    expect run_command(demo)
      == failure(1, `policy.json: "threshold_changes": two entries are from the same day`)
  })
}

test "a wrong change is refused, and its field is named" with scenarios {
  (changes, path, reason) = each(
    (`[{"from": "2027-07-01", "weekly_hours": 168.01}]`, "[0].weekly_hours", "must be 0 to 168"),
    (`[{"from": "2027-07-01", "weekly_hours": -0.01}]`, "[0].weekly_hours", "must be 0 to 168"),
    (
      `[{"from": "2027-07-01", "weekly_hours": 30.001}]`,
      "[0].weekly_hours",
      "must have at most 2 digits after the point",
    ),
    (
      `[{"from": "2027-02-30", "weekly_hours": 32}]`,
      "[0].from",
      "must be a date, such as 2027-01-31",
    ),
    (`[{"from": "2027-07-01"}]`, "[0].weekly_hours", "is needed"),
    (`[{"weekly_hours": 32}]`, "[0].from", "is needed"),
    (
      `[{"from": "2027-07-01", "weekly_hours": 32, "to": 1}]`,
      "[0].to",
      "line 2: the name at column 88 isn't allowed here",
    ),
    ("[32]", "[0]", "must be an object"),
    (`{"from": "2027-07-01", "weekly_hours": 32}`, "", "must be a list"),
    ("null", "", "is null"),
  )
  with_tool(() => {
    write_policy(policy_json(threshold_changes: changes))
    expect run_command(demo) == failure(1, "policy.json: \"threshold_changes{path}\": {reason}")
  })
}
