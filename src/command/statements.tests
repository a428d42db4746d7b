// Statements: their stretches, changes and months, and the ranges that they take.
import server/scenarios { run_command }
import /src/helpers { daily, departure, hire, leave_over, policy_json, rows_of }
import /src/main { demo, failure, printed, with_tool, write_history, write_policy }

// Runs the tool on a fleet in which ana departs in May, cruz takes a break that's a day too short
// to start over, dee takes one that's just long enough, eli leaves for good, and fay is hired in
// April.
fn with_statement_fleet(scene: fn()) {
  policy = policy_json(break_weeks: 4, measure_from: "2027-01-01", newcomer_lock_months: 2)
  january = daily("2027-01-04", "2027-01-13", 14) + [hire("2027-01-01")]
  ana = january
    + daily("2027-03-01", "2027-03-10", 14)
    + daily("2027-04-01", "2027-04-10", 14)
    + [departure("2027-05-20")]
  ben = daily("2027-02-15", "2027-02-24", 12) + [hire("2027-01-15")]
  cruz = january + [departure("2027-02-10"), hire("2027-03-10")]
  dee = january
    + daily("2027-03-15", "2027-03-24", 14)
    + [departure("2027-02-10"), hire("2027-03-11")]
  eli = daily("2027-01-04", "2027-01-06", 10)
    + [hire("2027-01-01"), leave_over("2027-01-08", "2027-01-31"), departure("2027-03-31")]
  with_tool(() => {
    write_policy(policy)
    write_history(
      rows_of("ana", ana)
        + rows_of("ben", ben)
        + rows_of("cruz", cruz)
        + rows_of("dee", dee)
        + rows_of(`"eli, jr"`, eli)
        + rows_of("fay", [hire("2027-04-11")])
    )
    scene()
  })
}

const in_april = "policy.json history.csv --on 2027-04-10"

test "a statement's stretches" with scenarios {
  stretches = """
    driver,from,through,state
    ana,2027-01-01,2027-01-31,waiting
    ana,2027-02-01,2027-03-31,covered
    ana,2027-04-01,2027-04-30,fell_short
    ana,2027-05-01,2027-05-31,covered
    ana,2027-06-01,2027-07-31,undecided
    ben,2027-01-15,2027-02-28,waiting
    ben,2027-03-01,2027-03-31,fell_short
    ben,2027-04-01,2027-04-30,covered
    ben,2027-05-01,2027-05-31,fell_short
    ben,2027-06-01,2027-07-31,undecided
    cruz,2027-01-01,2027-01-31,waiting
    cruz,2027-02-01,2027-02-10,covered
    cruz,2027-02-11,2027-03-09,departed
    cruz,2027-03-10,2027-03-31,covered
    cruz,2027-04-01,2027-05-31,fell_short
    cruz,2027-06-01,2027-07-31,undecided
    dee,2027-01-01,2027-01-31,waiting
    dee,2027-02-01,2027-02-10,covered
    dee,2027-02-11,2027-03-10,departed
    dee,2027-03-11,2027-04-30,waiting
    dee,2027-05-01,2027-06-30,covered
    dee,2027-07-01,2027-07-31,undecided
    "eli, jr",2027-01-01,2027-01-31,waiting
    "eli, jr",2027-02-01,2027-03-31,covered
    "eli, jr",2027-04-01,2027-07-31,departed
    """
  with_statement_fleet(() => {
    expect run_command("{in_april} --from 2027-01-01 --to 2027-07-31") == printed(stretches)
  })
}

test "one driver's stretches know nothing of a later rehire" with scenarios {
  stretches = """
    driver,from,through,state
    cruz,2027-02-05,2027-02-10,covered
    cruz,2027-02-11,2027-04-15,departed
    """
  with_statement_fleet(() => {
    expect run_command(
      "policy.json history.csv --on 2027-03-09 --from 2027-02-05 --to 2027-04-15 --driver cruz"
    ) == printed(stretches)
  })
}

test "a last day is employed, and a driver who's employed on no day has no stretches"
    with scenarios {
  stretches = """
    driver,from,through,state
    ana,2027-05-20,2027-05-20,covered
    ana,2027-05-21,2027-05-21,departed
    ben,2027-05-20,2027-05-21,fell_short
    cruz,2027-05-20,2027-05-21,fell_short
    dee,2027-05-20,2027-05-21,covered
    fay,2027-05-20,2027-05-21,waiting
    """
  with_statement_fleet(() => {
    expect run_command("policy.json history.csv --on 2027-05-20 --from 2027-05-20 --to 2027-05-21")
      == printed(stretches)
    expect run_command("{in_april} --from 2026-12-31 --to 2026-12-31")
      == printed("driver,from,through,state")
  })
}

test "a statement's changes include a stop on the range's first day" with scenarios {
  changes = """
    driver,date,was,now
    ana,2027-04-01,covered,fell_short
    ana,2027-05-01,fell_short,covered
    ana,2027-06-01,covered,undecided
    ben,2027-04-01,fell_short,covered
    ben,2027-05-01,covered,fell_short
    cruz,2027-04-01,covered,fell_short
    dee,2027-05-01,waiting,covered
    "eli, jr",2027-04-01,covered,departed
    """
  with_statement_fleet(() => {
    expect run_command("{in_april} --from 2027-04-01 --to 2027-06-30 --changes") == printed(changes)
    expect run_command("{in_april} --from 2027-04-01 --to 2027-04-30 --changes --driver ben")
      == printed("driver,date,was,now\nben,2027-04-01,fell_short,covered")
    expect run_command("{in_april} --from 0000-01-01 --to 0000-01-01 --changes")
      == printed("driver,date,was,now")
  })
}

test "a statement's months" with scenarios {
  months = """
    driver,2026-12,2027-01,2027-02,2027-03,2027-04,2027-05,2027-06,2027-07
    ana,,none,full,full,none,full,undecided,undecided
    ben,,none,none,none,full,none,undecided,undecided
    cruz,,none,part,part,none,none,undecided,undecided
    dee,,none,part,none,none,full,full,undecided
    "eli, jr",,none,full,full,,,,
    """
  with_statement_fleet(() => {
    expect run_command("{in_april} --from 2026-12-01 --to 2027-07-31 --months") == printed(months)
    expect run_command("{in_april} --from 2027-04-01 --to 2027-04-30 --months --driver 'eli, jr'")
      == printed("driver,2027-04")
    expect run_command("{in_april} --from 9999-12-01 --to 9999-12-31 --months --driver ben")
      == printed("driver,9999-12\nben,undecided")
  })
}

test "a statement quotes a name only where CSV needs it" with scenarios {
  with_tool(() => {
    name = each("Zoë O'Neil", "=1+1", "-", `"a ""b"""`)
    write_history(rows_of(name, [hire("2027-02-01")]))
    expect run_command("{demo} --from 2027-02-01 --to 2027-02-01")
      == printed("driver,from,through,state\n{name},2027-02-01,2027-02-01,waiting")
  })
}

test "a statement refuses the same names as the roster" with scenarios {
  with_statement_fleet(() => {
    statement = "{in_april} --from 2027-04-01 --to 2027-04-30"
    expect run_command("{statement} --driver zoe") == failure(1, "no driver is named zoe")
    expect run_command("{statement} --driver fay")
      == failure(1, "fay hadn't been hired by 2027-04-10")
    expect run_command("{statement} --driver ' ben '") == run_command("{statement} --driver ben")
  })
}

test "a wrong range exits with 2, before any file is read" with scenarios {
  with_tool(() => {
    start = each(demo, "x y --on 2027-02-10")
    expect run_command("{start} --from 2027-01-01") == failure(2, "--from needs --to")
    expect run_command("{start} --to 2027-01-01") == failure(2, "--to needs --from")
    expect run_command("{start} --from 2027-01-02 --to 2027-01-01")
      == failure(2, "--to is before --from")
    expect run_command("{start} --from 2027-01-01 --to 2037-01-08")
      == failure(2, "the range is more than 3,660 days")
  })
}

test "a range may have 3,660 days, or end with the calendar" with scenarios {
  with_statement_fleet(() => {
    expect run_command("{in_april} --from 2027-01-01 --to 2037-01-07 --driver ben").stdout
      .ends_with("\nben,2027-06-01,2037-01-07,undecided\n")
    expect run_command("{in_april} --from 9999-12-01 --to 9999-12-31 --driver ben")
      == printed("driver,from,through,state\nben,9999-12-01,9999-12-31,undecided")
    expect run_command("policy.json history.csv --on 9999-12-31 --from 2027-01-01 --to 2027-01-31")
      == failure(1, "a period would fall outside the years 0 to 9999")
  })
}

test "--changes needs a range" with scenarios {
  with_tool(() => {
    expect run_command("{demo} --changes") == failure(2, "--changes needs --from and --to")
  })
}

test "--months needs whole months, and can't go with --changes" with scenarios {
  with_tool(() => {
    expect run_command("{demo} --months") == failure(2, "--months needs --from and --to")
    expect run_command("{demo} --from 2027-01-01 --to 2027-04-30 --months --changes")
      == failure(2, "--changes and --months can't be used together")
    range = each("--from 2027-01-01 --to 2027-04-29", "--from 2027-01-02 --to 2027-04-30")
    expect run_command("{demo} {range} --months")
      == failure(2, "--months needs a range from a month's first day to a month's last")
  })
}
