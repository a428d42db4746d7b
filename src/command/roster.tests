// The roster, and the periods that --driver prints.
import server/scenarios { run_command }
import /src/helpers { departure, hire, hours_from, policy_json, rows_of }
import /src/main {
  demo, demo_policy, failure, first_month, in_march, printed, with_tool, write_history,
  write_policy,
}

test "the demo's roster" with scenarios {
  roster = """
    Driver  Standing                         Offer coverage            Hours needed
    ana     eligible through 2027-03-31      2027-02-10 to 2027-03-31  112.00 in 2027-02-01 to 2027-02-28
    ben     eligible through 2027-02-28      2027-02-10 to 2027-02-28  120.00 in 2027-02-01 to 2027-02-28
    cruz    eligible through 2027-03-31      2027-02-10 to 2027-03-31  70.00 in 2027-02-01 to 2027-02-28
    dee     not eligible through 2027-03-31  -                         67.50 in 2027-02-01 to 2027-02-28
    eli     not eligible through 2027-02-28  2027-03-01 to 2027-05-31  100.00 in 2027-02-01 to 2027-02-28
    fay     departed on 2026-12-18           -                         -
    """
  with_tool(() => { expect run_command(demo) == printed(roster) })
}

test "an earlier date leaves out later hires, and shows both of a newcomer's targets"
    with scenarios {
  roster = """
    Driver  Standing                         Offer coverage  Hours needed
    eli     not eligible through 2026-09-30  -               128.58 in 2026-09-01 to 2026-09-30; 128.58 in 2026-11-01 to 2026-11-30
    """
  with_tool(() => {
    expect run_command("policy.json history.csv --on 2026-09-10") == printed(roster)
  })
}

test "one driver's periods" with scenarios {
  explanation = """
    Driver  Standing                     Offer coverage            Hours needed
    ben     eligible through 2027-02-28  2027-02-10 to 2027-02-28  120.00 in 2027-02-01 to 2027-02-28

    Period    Measured                   Hours  Leave days  Weekly  Result        Locks in
    newcomer  2026-10-12 to 2026-11-11  138.00           0   31.16  qualified     2026-12-01 to 2027-02-28
    regular   2026-11-01 to 2026-11-30   34.50           0    8.05  fell short    2027-01-01 to 2027-03-31
    regular   2027-02-01 to 2027-02-28    0.00           0       -  needs 120.00  2027-04-01 to 2027-06-30
    """
  with_tool(() => {
    expect run_command("{demo} --driver ben") == printed(explanation)
    expect run_command("{demo} --driver cruz").stdout
      .contains("40.00          21   31.11  qualified")
    expect run_command("{demo} --driver dee").stdout
      .contains("128.57           0   29.99  fell short")
  })
}

test "a newcomer may be measured from the first of a month, and their lock is extended"
    with scenarios {
  explanation = """
    Driver  Standing                         Offer coverage            Hours needed
    ana     not eligible through 2027-01-31  2027-02-01 to 2027-03-31  120.00 in 2027-02-01 to 2027-02-28

    Period    Measured                   Hours  Leave days  Weekly  Result        Locks in
    newcomer  2026-12-01 to 2026-12-31  132.86           0   30.00  qualified     2027-02-01 to 2027-03-31
    regular   2027-02-01 to 2027-02-28    0.00           0       -  needs 120.00  2027-04-01 to 2027-06-30
    """
  policy = demo_policy
    .replace("hire_day", "first_of_month")
    .replace(`"wait_months": 0, "lock_months": 3`, `"wait_months": 1, "lock_months": 1`)
  events = [hire("2026-11-10")] + hours_from("2026-11-11", 60) + hours_from("2026-12-01", 132.86)
  with_tool(() => {
    write_policy(policy)
    write_history(rows_of("ana", events))
    expect run_command("policy.json history.csv --on 2027-01-15 --driver ana")
      == printed(explanation)
  })
}

test "coverage that resumes after a gap is printed as a second offer" with scenarios {
  explanation = """
    Driver  Standing                     Offer coverage                                      Hours needed
    ben     eligible through 2027-02-28  2027-02-28 to 2027-02-28; 2027-04-01 to 2027-06-30  132.86 in 2027-05-01 to 2027-05-31

    Period    Measured                   Hours  Leave days  Weekly  Result        Locks in
    newcomer  2026-10-12 to 2026-11-11  144.00           0   32.51  qualified     2026-12-01 to 2027-02-28
    regular   2026-11-01 to 2026-11-30    0.00           0    0.00  fell short    2027-01-01 to 2027-03-31
    regular   2027-02-01 to 2027-02-28  120.00           0   30.00  qualified     2027-04-01 to 2027-06-30
    regular   2027-05-01 to 2027-05-31    0.00           0       -  needs 132.86  2027-07-01 to 2027-09-30
    """
  events = [hire("2026-10-12")] + hours_from("2026-10-12", 144) + hours_from("2027-02-01", 120)
  with_tool(() => {
    write_history(rows_of("ben", events))
    expect run_command("policy.json history.csv --on 2027-02-28 --driver ben")
      == printed(explanation)
  })
}

test "periods that begin on a 31st keep to the ends of short months" with scenarios {
  explanation = """
    Driver  Standing                         Offer coverage            Hours needed
    cruz    not eligible through 2027-03-30  2027-03-31 to 2027-05-30  261.43 in 2027-02-28 to 2027-04-29

    Period    Measured                   Hours  Leave days  Weekly  Result        Locks in
    newcomer  2026-12-31 to 2027-01-30    0.00           0    0.00  fell short    2027-02-01 to 2027-04-30
    regular   2026-12-31 to 2027-02-27  252.86           0   30.00  qualified     2027-03-31 to 2027-04-29
    regular   2027-01-31 to 2027-03-30  252.86           0   30.00  qualified     2027-04-30 to 2027-05-30
    regular   2027-02-28 to 2027-04-29    0.00           0       -  needs 261.43  2027-05-31 to 2027-06-29
    """
  with_tool(() => {
    write_policy(
      policy_json(
        measure_from: "2026-12-31",
        measure_months: 2,
        lock_from: "2027-03-31",
        newcomer_lock_months: 3,
      )
    )
    write_history(rows_of("cruz", [hire("2026-12-31")] + hours_from("2027-02-01", 252.86)))
    expect run_command("policy.json history.csv --on 2027-03-30 --driver cruz")
      == printed(explanation)
  })
}

test "a last day is offered only on that day, and only if it was earned" with scenarios {
  roster = """
    Driver  Standing                     Offer coverage            Hours needed
    ana     departed on 2027-03-15       2027-03-15 to 2027-03-15  -
    ben     departed on 2027-03-15       -                         -
    cruz    departed on 2027-03-14       -                         -
    dee     eligible through 2027-06-30  2027-03-15 to 2027-06-30  132.86 in 2027-05-01 to 2027-05-31
    """
  with_tool(() => {
    write_history(
      rows_of("ana", first_month(120) + [departure("2027-03-15")])
        + rows_of("ben", first_month(119.99) + [departure("2027-03-15")])
        + rows_of("cruz", first_month(120) + [departure("2027-03-14")])
        + rows_of("dee", first_month(120) + [departure("2027-03-16")])
    )
    expect run_command(in_march) == printed(roster)
  })
}

test "a driver who's unknown, or not hired yet, is refused" with scenarios {
  with_tool(() => {
    expect run_command("{demo} --driver zoe") == failure(1, "no driver is named zoe")
    name = each("an", "Ana")
    expect run_command("{demo} --driver {name}") == failure(1, "no driver is named {name}")
    expect run_command("policy.json history.csv --on 2026-10-11 --driver ben")
      == failure(1, "ben hadn't been hired by 2026-10-11")

    write_history(rows_of("ana", [hire("2027-02-01")]) + rows_of("eli", [hire("2027-03-16")]))
    expect run_command("{in_march} --driver eli")
      == failure(1, "eli hadn't been hired by 2027-03-15")
  })
}

test "spaces around the name after --driver are ignored, as they are in the history"
    with scenarios {
  with_tool(() => {
    name = each(" ben", "ben ", " ben ")
    expect run_command("{demo} --driver '{name}'") == run_command("{demo} --driver ben")
  })
}

test "a period past the calendar's end is refused" with scenarios {
  with_tool(() => {
    write_history(rows_of("ana", [hire("9999-12-31")]))
    expect run_command("policy.json history.csv --on 9999-12-31")
      == failure(1, "a period would fall outside the years 0 to 9999")
  })
}
