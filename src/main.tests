// These tests run the real main on a simulated machine that has the demo's files.
import server/scenarios { CommandResult, run_command, start_command, write_file }
import ./average { Hours }
import ./helpers { daily, departure, hire, hours_from, leave_over, policy_json, rows_of, shift_on }
import ./history { Event }

pub const demo_policy: [u8] = embed "../demo/policy.json"
pub const demo_history: [u8] = embed "../demo/history.csv"
pub const demo = "policy.json history.csv --on 2027-02-10"
pub const in_march = "policy.json history.csv --on 2027-03-15"

pub fn with_tool(scene: fn()) {
  scenarios.run(
    main,
    autostart: false,
    files: [("policy.json", demo_policy), ("history.csv", demo_history)],
    scene,
  )
}

pub fn write_policy(contents: [u8]) { write_file("policy.json", contents) }

// If there are `notes`, the file has one more column, which begins with them.
pub fn write_history(rows: [Text], notes: [Str] = []) {
  var lines: List<Text> = ["driver,event,date,hours,through"] + rows
  if not notes.is_empty() {
    for at, edit line in lines {
      line.add(if at == 0 { ",note" } else { ",{notes.get(at - 1) else ""}" })
    }
  }

  write_file("history.csv", "{lines.join("\n")}\n")
}

// A hire on 2027-02-01, and just these hours in February. At 30 a week, that month takes 120.
pub fn first_month(hours: Hours) -> List<Event> {
  [hire("2027-02-01")] + hours_from("2027-02-01", hours)
}

pub fn printed(lines: Str) -> CommandResult { CommandResult { stdout: "{lines}\n" } }

pub fn failure(exit_code: u8, message: Str) -> CommandResult {
  CommandResult { exit_code, stderr: "benefits: {message}\n" }
}

test "the demo's roster" with scenarios {
  roster = """
    Driver  Standing                         Offer coverage            Hours needed
    ana     eligible through 2027-03-31      2027-02-10 to 2027-03-31  112.00 in 2027-02-01 to 2027-02-28
    ben     eligible through 2027-02-28      2027-02-10 to 2027-02-28  120.00 in 2027-02-01 to 2027-02-28
    cruz    eligible through 2027-03-31      2027-02-10 to 2027-03-31  70.00 in 2027-02-01 to 2027-02-28
    dee     not eligible through 2027-03-31  -                         67.50 in 2027-02-01 to 2027-02-28
    eli     not eligible through 2027-02-28  2027-03-01 to 2027-05-31  100.00 in 2027-02-01 to 2027-02-28
    fay     departed on 2026-12-18           -                         -
    """
  with_tool(() => { expect run_command(demo) == printed(roster) })
}

test "an earlier date leaves out later hires, and shows both of a newcomer's targets"
    with scenarios {
  roster = """
    Driver  Standing                         Offer coverage  Hours needed
    eli     not eligible through 2026-09-30  -               128.58 in 2026-09-01 to 2026-09-30; 128.58 in 2026-11-01 to 2026-11-30
    """
  with_tool(() => {
    expect run_command("policy.json history.csv --on 2026-09-10") == printed(roster)
  })
}

test "one driver's periods" with scenarios {
  explanation = """
    Driver  Standing                     Offer coverage            Hours needed
    ben     eligible through 2027-02-28  2027-02-10 to 2027-02-28  120.00 in 2027-02-01 to 2027-02-28

    Period    Measured                   Hours  Leave days  Weekly  Result        Locks in
    newcomer  2026-10-12 to 2026-11-11  138.00           0   31.16  qualified     2026-12-01 to 2027-02-28
    regular   2026-11-01 to 2026-11-30   34.50           0    8.05  fell short    2027-01-01 to 2027-03-31
    regular   2027-02-01 to 2027-02-28    0.00           0       -  needs 120.00  2027-04-01 to 2027-06-30
    """
  with_tool(() => {
    expect run_command("{demo} --driver ben") == printed(explanation)
    expect run_command("{demo} --driver cruz").stdout
      .contains("40.00          21   31.11  qualified")
    expect run_command("{demo} --driver dee").stdout
      .contains("128.57           0   29.99  fell short")
  })
}

test "a driver who's unknown, or not hired yet, is refused" with scenarios {
  with_tool(() => {
    expect run_command("{demo} --driver zoe") == failure(1, "no driver is named zoe")
    name = each("an", "Ana")
    expect run_command("{demo} --driver {name}") == failure(1, "no driver is named {name}")
    expect run_command("policy.json history.csv --on 2026-10-11 --driver ben")
      == failure(1, "ben hadn't been hired by 2026-10-11")
  })
}

test "spaces around the name after --driver are ignored, as they are in the history"
    with scenarios {
  with_tool(() => {
    name = each(" ben", "ben ", " ben ")
    expect run_command("{demo} --driver '{name}'") == run_command("{demo} --driver ben")
  })
}

test "a wrong policy is refused" with scenarios {
  with_tool(() => {
    write_policy(demo_policy.replace("2027-01-01", "2026-11-30"))
    expect run_command(demo)
      == failure(1, `policy.json: "regular": the lock must begin after the measuring ends`)

    write_policy(demo_policy.replace(`"break_weeks": 13`, `"break_weeks": 13, "brake_weeks": 26`))
    expect run_command(demo) == failure(
      1,
      `policy.json: "brake_weeks": line 3: brake_weeks isn't allowed here. Did you mean break_weeks?`,
    )

    write_policy(demo_policy.replace(": 30,", ": 169,"))
    expect run_command(demo) == failure(1, `policy.json: "weekly_hours": must be 0 to 168`)
  })
}

test "a wrong history is refused" with scenarios {
  with_tool(() => {
    write_file("history.csv", concat([demo_history, "fay,shift,2027-01-04,8,\n"]))
    expect run_command(demo)
      == failure(1, "history.csv: driver fay: a shift while not employed, on 2027-01-04")

    write_file("history.csv", "ana,hire,2027-01-04,,\n")
    expect run_command(demo) == failure(
      1,
      "history.csv: the first line must name the columns: driver,event,date,hours,through",
    )
  })
}

test "a day of exactly 24 hours is accepted, and its identical rows all count" with scenarios {
  roster = """
    Driver  Standing                         Offer coverage  Hours needed
    gus     not eligible through 2027-02-28  -               96.00 in 2027-02-01 to 2027-02-28; 96.00 in 2027-02-01 to 2027-02-28
    hal     not eligible through 2027-02-28  -               96.00 in 2027-02-01 to 2027-02-28; 96.00 in 2027-02-01 to 2027-02-28
    """
  with_tool(() => {
    write_policy(policy_json())
    write_history(
      rows_of("gus", List.filled(3, shift_on("2027-02-03", 8)) + [hire("2027-02-01")])
        + rows_of("hal", [hire("2027-02-01"), shift_on("2027-02-03", 24)])
    )
    expect run_command("policy.json history.csv --on 2027-02-10") == printed(roster)
  })
}

test "a day of more than 24 hours is refused, whatever the report's date" with scenarios {
  with_tool(() => {
    write_policy(policy_json())
    write_history(
      rows_of("gus", [hire("2027-02-01"), shift_on("2027-02-02", 8)]) + rows_of("zelda", [
        hire("2027-02-01"),
        shift_on("2027-02-17", 12),
        shift_on("2027-02-18", 8),
        shift_on("2027-02-17", 12.01),
      ])
    )
    options = each("--on 2027-02-10", "--on 2027-03-01", "--on 2027-03-01 --driver gus")
    expect run_command("policy.json history.csv {options}") == failure(
      1,
      "history.csv: driver zelda: shifts that add up to more than 24 hours, on 2027-02-17",
    )
  })
}

test "a period past the calendar's end is refused" with scenarios {
  with_tool(() => {
    write_history(rows_of("ana", [hire("9999-12-31")]))
    expect run_command("policy.json history.csv --on 9999-12-31")
      == failure(1, "a period would fall outside the years 0 to 9999")
  })
}

test "a missing file or date exits with 2" with scenarios {
  with_tool(() => {
    expect run_command("x history.csv --on 2027-02-10") == failure(2, "x: no such file or folder")
    expect run_command("policy.json x --on 2027-02-10") == failure(2, "x: no such file or folder")
    expect run_command("policy.json history.csv").exit_code == 2
    expect run_command("--help").stdout.contains("usage")
  })
}

test "a failed read or write never passes for a whole roster or statement" with scenarios {
  with_tool(() => {
    command = "{demo} {each("", "--from 2027-01-01 --to 2027-12-31")}"
    whole = run_command(command)
    simulate(() => {
      result = run_command(command)
      match result.exit_code {
        2 => expect result.stdout.is_empty()
        3 => expect result.stderr.starts_with("benefits: the output is incomplete: ")
        137 => expect whole.stdout.starts_with(result.stdout)  // The simulation killed it.
        else => expect result == whole
      }
    })
  })
}

test "a reader that goes away ends the tool with 141" with scenarios {
  with_tool(() => {
    process = start_command(demo)
    process.close_output()
    expect process.wait_for_exit(1m) == 141
  })
}

test "two ditto marks are refused, at the row that has the first" with scenarios {
  with_tool(() => {
    write_history(rows_of("ana", first_month(120)), notes: ["", "airport", `"`, `"`])
    expect run_command(in_march) == failure(
      1,
      "history.csv: line 4: a quote isn't closed on its line, and a cell can't have a line break",
    )
  })
}

test "a rehire under a look-alike name is refused, and both names are given" with scenarios {
  with_tool(() => {
    name = each("Ana", "ana\u{a0}")
    write_history(
      rows_of("ana", first_month(120) + [departure("2027-03-05")])
        + rows_of(name, [hire("2027-03-10")])
    )
    expect run_command("{in_march} {each("", "--driver ana")}") == failure(
      1,
      "history.csv: drivers \"ana\" and \"{name}\" differ only in capitals, or in the spaces or"
        + " no-break spaces around them",
    )
  })
}

test "an option that's given twice is a wrong command line, even with the same value"
    with scenarios {
  (name, first, again) = each(
    ("--driver", " ana", " ben"),
    ("--driver", " ana", "=ana"),
    ("--on", " 2027-03-15", " 2027-03-15"),
    ("--from", " 2027-03-01", " 2027-03-02"),
    ("--to", " 2027-03-31", " 2027-03-31"),
    ("--changes", "", ""),
    ("--months", "", ""),
    ("--help", "", ""),
  )
  others = ["--on 2027-03-15", "--from 2027-03-01", "--to 2027-03-31", "--changes"].filter(
    option => not option.starts_with(name)
  )
  with_tool(() => {
    write_history(rows_of("ana", first_month(120)) + rows_of("ben", first_month(120)))
    expect run_command("{name}{first} policy.json history.csv {others.join(" ")} {name}{again}")
      == failure(2, "{name} was given twice")
  })
}

test "a value or a file that's spelled like an option isn't a repeat" with scenarios {
  with_tool(() => {
    expect run_command("{demo} --driver=--on") == failure(1, "no driver is named --on")
    write_file("--on", demo_history)
    expect run_command("--on 2027-02-10 -- policy.json --on") == run_command(demo)
  })
}

test "a lock on an earlier day of the month is refused for that reason" with scenarios {
  policy = demo_policy
    .replace(`"2026-11-01", "measure_months": 1`, `"2026-10-31", "measure_months": 6`)
    .replace(`"2027-01-01", "lock_months": 3`, `"2027-04-30", "lock_months": 12`)
  with_tool(() => {
    write_policy(policy)
    expect run_command(in_march) == failure(
      1,
      `policy.json: "regular": when lock_from's month is just measure_months after measure_from's,`
        + " its day of the month can't be earlier than measure_from's",
    )
  })
}
