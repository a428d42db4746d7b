// The roster, and the periods that --driver prints.
import server/scenarios { run_command }
import /src/helpers { hire, rows_of }
import /src/main { demo, failure, printed, with_tool, write_history }

test "the demo's roster" with scenarios {
  roster = """
    Driver  Standing                         Offer coverage            Hours needed
    ana     eligible through 2027-03-31      2027-02-10 to 2027-03-31  112.00 in 2027-02-01 to 2027-02-28
    ben     eligible through 2027-02-28      2027-02-10 to 2027-02-28  120.00 in 2027-02-01 to 2027-02-28
    cruz    eligible through 2027-03-31      2027-02-10 to 2027-03-31  70.00 in 2027-02-01 to 2027-02-28
    dee     not eligible through 2027-03-31  -                         67.50 in 2027-02-01 to 2027-02-28
    eli     not eligible through 2027-02-28  2027-03-01 to 2027-05-31  100.00 in 2027-02-01 to 2027-02-28
    fay     departed on 2026-12-18           -                         -
    """
  with_tool(() => { expect run_command(demo) == printed(roster) })
}

test "an earlier date leaves out later hires, and shows both of a newcomer's targets"
    with scenarios {
  roster = """
    Driver  Standing                         Offer coverage  Hours needed
    eli     not eligible through 2026-09-30  -               128.58 in 2026-09-01 to 2026-09-30; 128.58 in 2026-11-01 to 2026-11-30
    """
  with_tool(() => {
    expect run_command("policy.json history.csv --on 2026-09-10") == printed(roster)
  })
}

test "one driver's periods" with scenarios {
  explanation = """
    Driver  Standing                     Offer coverage            Hours needed
    ben     eligible through 2027-02-28  2027-02-10 to 2027-02-28  120.00 in 2027-02-01 to 2027-02-28

    Period    Measured                   Hours  Leave days  Weekly  Result        Locks in
    newcomer  2026-10-12 to 2026-11-11  138.00           0   31.16  qualified     2026-12-01 to 2027-02-28
    regular   2026-11-01 to 2026-11-30   34.50           0    8.05  fell short    2027-01-01 to 2027-03-31
    regular   2027-02-01 to 2027-02-28    0.00           0       -  needs 120.00  2027-04-01 to 2027-06-30
    """
  with_tool(() => {
    expect run_command("{demo} --driver ben") == printed(explanation)
    expect run_command("{demo} --driver cruz").stdout
      .contains("40.00          21   31.11  qualified")
    expect run_command("{demo} --driver dee").stdout
      .contains("128.57           0   29.99  fell short")
  })
}

test "a driver who's unknown, or not hired yet, is refused" with scenarios {
  with_tool(() => {
    expect run_command("{demo} --driver zoe") == failure(1, "no driver is named zoe")
    name = each("an", "Ana")
    expect run_command("{demo} --driver {name}") == failure(1, "no driver is named {name}")
    expect run_command("policy.json history.csv --on 2026-10-11 --driver ben")
      == failure(1, "ben hadn't been hired by 2026-10-11")
  })
}

test "spaces around the name after --driver are ignored, as they are in the history"
    with scenarios {
  with_tool(() => {
    name = each(" ben", "ben ", " ben ")
    expect run_command("{demo} --driver '{name}'") == run_command("{demo} --driver ben")
  })
}

test "a period past the calendar's end is refused" with scenarios {
  with_tool(() => {
    write_history(rows_of("ana", [hire("9999-12-31")]))
    expect run_command("policy.json history.csv --on 9999-12-31")
      == failure(1, "a period would fall outside the years 0 to 9999")
  })
}
