// These tests run the real main on a simulated machine that has the demo's files.
import server/scenarios { CommandResult, run_command, start_command, write_file }
import ./average { Hours }
import ./helpers { daily, departure, hire, hours_from, leave_over, policy_json, rows_of, shift_on }
import ./history { Event }

pub const demo_policy: [u8] = embed "../demo/policy.json"
pub const demo_history: [u8] = embed "../demo/history.csv"
pub const demo = "policy.json history.csv --on 2027-02-10"
pub const in_march = "policy.json history.csv --on 2027-03-15"

pub fn with_tool(scene: fn()) {
  scenarios.run(
    main,
    autostart: false,
    files: [("policy.json", demo_policy), ("history.csv", demo_history)],
    scene,
  )
}

pub fn write_policy(contents: [u8]) { write_file("policy.json", contents) }

// If there are `notes`, the file has one more column, which begins with them.
pub fn write_history(rows: [Text], notes: [Str] = []) {
  var lines: List<Text> = ["driver,event,date,hours,through"] + rows
  if not notes.is_empty() {
    for at, edit line in lines {
      line.add(if at == 0 { ",note" } else { ",{notes.get(at - 1) else ""}" })
    }
  }

  write_file("history.csv", "{lines.join("\n")}\n")
}

// A hire on 2027-02-01, and just these hours in February. At 30 a week, that month takes 120.
pub fn first_month(hours: Hours) -> List<Event> {
  [hire("2027-02-01")] + hours_from("2027-02-01", hours)
}

pub fn printed(lines: Str) -> CommandResult { CommandResult { stdout: "{lines}\n" } }

pub fn failure(exit_code: u8, message: Str) -> CommandResult {
  CommandResult { exit_code, stderr: "benefits: {message}\n" }
}

test "the demo's roster" with scenarios {
  roster = """
    Driver  Standing                         Offer coverage            Hours needed
    ana     eligible through 2027-03-31      2027-02-10 to 2027-03-31  112.00 in 2027-02-01 to 2027-02-28
    ben     eligible through 2027-02-28      2027-02-10 to 2027-02-28  120.00 in 2027-02-01 to 2027-02-28
    cruz    eligible through 2027-03-31      2027-02-10 to 2027-03-31  70.00 in 2027-02-01 to 2027-02-28
    dee     not eligible through 2027-03-31  -                         67.50 in 2027-02-01 to 2027-02-28
    eli     not eligible through 2027-02-28  2027-03-01 to 2027-05-31  100.00 in 2027-02-01 to 2027-02-28
    fay     departed on 2026-12-18           -                         -
    """
  with_tool(() => { expect run_command(demo) == printed(roster) })
}

test "an earlier date leaves out later hires, and shows both of a newcomer's targets"
    with scenarios {
  roster = """
    Driver  Standing                         Offer coverage  Hours needed
    eli     not eligible through 2026-09-30  -               128.58 in 2026-09-01 to 2026-09-30; 128.58 in 2026-11-01 to 2026-11-30
    """
  with_tool(() => {
    expect run_command("policy.json history.csv --on 2026-09-10") == printed(roster)
  })
}

test "one driver's periods" with scenarios {
  explanation = """
    Driver  Standing                     Offer coverage            Hours needed
    ben     eligible through 2027-02-28  2027-02-10 to 2027-02-28  120.00 in 2027-02-01 to 2027-02-28

    Period    Measured                   Hours  Leave days  Weekly  Result        Locks in
    newcomer  2026-10-12 to 2026-11-11  138.00           0   31.16  qualified     2026-12-01 to 2027-02-28
    regular   2026-11-01 to 2026-11-30   34.50           0    8.05  fell short    2027-01-01 to 2027-03-31
    regular   2027-02-01 to 2027-02-28    0.00           0       -  needs 120.00  2027-04-01 to 2027-06-30
    """
  with_tool(() => {
    expect run_command("{demo} --driver ben") == printed(explanation)
    expect run_command("{demo} --driver cruz").stdout
      .contains("40.00          21   31.11  qualified")
    expect run_command("{demo} --driver dee").stdout
      .contains("128.57           0   29.99  fell short")
  })
}

test "a driver who's unknown, or not hired yet, is refused" with scenarios {
  with_tool(() => {
    expect run_command("{demo} --driver zoe") == failure(1, "no driver is named zoe")
    name = each("an", "Ana")
    expect run_command("{demo} --driver {name}") == failure(1, "no driver is named {name}")
    expect run_command("policy.json history.csv --on 2026-10-11 --driver ben")
      == failure(1, "ben hadn't been hired by 2026-10-11")
  })
}

test "spaces around the name after --driver are ignored, as they are in the history"
    with scenarios {
  with_tool(() => {
    name = each(" ben", "ben ", " ben ")
    expect run_command("{demo} --driver '{name}'") == run_command("{demo} --driver ben")
  })
}

test "a wrong policy is refused" with scenarios {
  with_tool(() => {
    write_policy(demo_policy.replace("2027-01-01", "2026-11-30"))
    expect run_command(demo)
      == failure(1, `policy.json: "regular": the lock must begin after the measuring ends`)

    write_policy(demo_policy.replace(`"break_weeks": 13`, `"break_weeks": 13, "brake_weeks": 26`))
    expect run_command(demo) == failure(
      1,
      `policy.json: "brake_weeks": line 3: brake_weeks isn't allowed here. Did you mean break_weeks?`,
    )

    write_policy(demo_policy.replace(": 30,", ": 169,"))
    expect run_command(demo) == failure(1, `policy.json: "weekly_hours": must be 0 to 168`)
  })
}

test "a wrong history is refused" with scenarios {
  with_tool(() => {
    write_file("history.csv", concat([demo_history, "fay,shift,2027-01-04,8,\n"]))
    expect run_command(demo)
      == failure(1, "history.csv: driver fay: a shift while not employed, on 2027-01-04")

    write_file("history.csv", "ana,hire,2027-01-04,,\n")
    expect run_command(demo) == failure(
      1,
      "history.csv: the first line must name the columns: driver,event,date,hours,through",
    )
  })
}

test "light work during leave doesn't raise the average" with scenarios {
  explanation = """
    Driver  Standing                         Offer coverage  Hours needed
    ana     not eligible through 2027-03-31  -               132.86 in 2027-03-01 to 2027-03-31

    Period    Measured                  Hours  Leave days  Weekly  Result        Locks in
    newcomer  2027-02-01 to 2027-02-28  50.00          14   25.00  fell short    2027-03-01 to 2027-03-31
    regular   2027-02-01 to 2027-02-28  50.00          14   25.00  fell short    2027-03-01 to 2027-03-31
    regular   2027-03-01 to 2027-03-31   0.00           0       -  needs 132.86  2027-04-01 to 2027-04-30
    """
  with_tool(() => {
    write_policy(policy_json())
    events = daily("2027-02-01", "2027-02-05", 5)
      + daily("2027-02-08", "2027-02-12", 5)
      + daily("2027-02-15", "2027-02-19", 4)
      + daily("2027-02-22", "2027-02-26", 4)
      + [hire("2027-02-01"), leave_over("2027-02-15", "2027-02-28")]
    write_history(rows_of("ana", events))
    expect run_command("policy.json history.csv --on 2027-03-01 --driver ana")
      == printed(explanation)
  })
}

test "a long shift on the day that leave begins counts, with its day" with scenarios {
  explanation = """
    Driver  Standing                     Offer coverage            Hours needed
    ben     eligible through 2027-03-31  2027-03-01 to 2027-03-31  132.86 in 2027-03-01 to 2027-03-31

    Period    Measured                  Hours  Leave days  Weekly  Result        Locks in
    newcomer  2027-02-01 to 2027-02-28  66.00          13   30.80  qualified     2027-03-01 to 2027-03-31
    regular   2027-02-01 to 2027-02-28  66.00          13   30.80  qualified     2027-03-01 to 2027-03-31
    regular   2027-03-01 to 2027-03-31   0.00           0       -  needs 132.86  2027-04-01 to 2027-04-30
    """
  with_tool(() => {
    write_policy(policy_json())
    events = daily("2027-02-01", "2027-02-03", 9)
      + daily("2027-02-08", "2027-02-10", 9)
      + [shift_on("2027-02-15", 12), shift_on("2027-02-20", 1)]
      + [hire("2027-02-01"), leave_over("2027-02-15", "2027-02-28")]
    write_history(rows_of("ben", events))
    expect run_command("policy.json history.csv --on 2027-03-01 --driver ben")
      == printed(explanation)
  })
}

test "a leave day's shifts are added up, and exactly a seventh is left out" with scenarios {
  explanation = """
    Driver  Standing                     Offer coverage            Hours needed
    cruz    eligible through 2027-03-31  2027-03-01 to 2027-03-31  124.00 in 2027-03-01 to 2027-03-31

    Period    Measured                  Hours  Leave days  Weekly  Result        Locks in
    newcomer  2027-02-01 to 2027-02-28  60.01          13   28.00  qualified     2027-03-01 to 2027-03-31
    regular   2027-02-01 to 2027-02-28  60.01          13   28.00  qualified     2027-03-01 to 2027-03-31
    regular   2027-03-01 to 2027-03-31   0.00           0       -  needs 124.00  2027-04-01 to 2027-04-30
    """
  with_tool(() => {
    write_policy(policy_json(weekly_hours: 28))
    events = daily("2027-02-01", "2027-02-04", 7) + daily("2027-02-08", "2027-02-11", 7) + [
      hire("2027-02-01"),
      leave_over("2027-02-15", "2027-02-21"),
      leave_over("2027-02-18", "2027-02-28"),
      shift_on("2027-02-16", 4),
      shift_on("2027-02-19", 2),
      shift_on("2027-02-19", 2.01),
    ]
    write_history(rows_of("cruz", events))
    expect run_command("policy.json history.csv --on 2027-03-01 --driver cruz")
      == printed(explanation)
  })
}

test "a seventh isn't rounded, and a leave day's later shift isn't known yet" with scenarios {
  explanation = """
    Driver  Standing                         Offer coverage  Hours needed
    dee     not eligible through 2027-02-28  -               50.00 in 2027-02-01 to 2027-02-28; 50.00 in 2027-02-01 to 2027-02-28

    Period    Measured                  Hours  Leave days  Weekly  Result       Locks in
    newcomer  2027-02-01 to 2027-02-28  44.29           6       -  needs 50.00  2027-03-01 to 2027-03-31
    regular   2027-02-01 to 2027-02-28  44.29           6       -  needs 50.00  2027-03-01 to 2027-03-31
    """
  with_tool(() => {
    write_policy(policy_json())
    events = daily("2027-02-01", "2027-02-03", 8) + daily("2027-02-08", "2027-02-09", 8) + [
      hire("2027-02-01"),
      leave_over("2027-02-15", "2027-02-21"),
      shift_on("2027-02-15", 4.28),
      shift_on("2027-02-17", 4.29),
      shift_on("2027-02-19", 8),
    ]
    write_history(rows_of("dee", events))
    expect run_command("policy.json history.csv --on 2027-02-17 --driver dee")
      == printed(explanation)
  })
}

test "light work during leave neither spoils a period nor earns one" with scenarios {
  roster = """
    Driver  Standing                         Offer coverage            Hours needed
    eli     eligible through 2027-03-31      2027-03-01 to 2027-03-31  132.86 in 2027-03-01 to 2027-03-31
    fay     not eligible through 2027-03-31  -                         132.86 in 2027-03-01 to 2027-03-31
    """
  with_tool(() => {
    write_policy(policy_json())
    eli = [
      shift_on("2027-02-03", 1),
      shift_on("2027-02-10", 1),
      hire("2027-02-01"),
      leave_over("2027-02-01", "2027-02-28"),
    ]
    fay = daily("2027-02-01", "2027-02-04", 3)
      + daily("2027-02-08", "2027-02-11", 3)
      + daily("2027-02-15", "2027-02-16", 3)
      + [hire("2027-02-01"), leave_over("2027-02-01", "2027-02-21")]
    write_history(rows_of("eli", eli) + rows_of("fay", fay))
    expect run_command("policy.json history.csv --on 2027-03-01") == printed(roster)
  })
}

test "a day of exactly 24 hours is accepted, and its identical rows all count" with scenarios {
  roster = """
    Driver  Standing                         Offer coverage  Hours needed
    gus     not eligible through 2027-02-28  -               96.00 in 2027-02-01 to 2027-02-28; 96.00 in 2027-02-01 to 2027-02-28
    hal     not eligible through 2027-02-28  -               96.00 in 2027-02-01 to 2027-02-28; 96.00 in 2027-02-01 to 2027-02-28
    """
  with_tool(() => {
    write_policy(policy_json())
    write_history(
      rows_of("gus", List.filled(3, shift_on("2027-02-03", 8)) + [hire("2027-02-01")])
        + rows_of("hal", [hire("2027-02-01"), shift_on("2027-02-03", 24)])
    )
    expect run_command("policy.json history.csv --on 2027-02-10") == printed(roster)
  })
}

test "a day of more than 24 hours is refused, whatever the report's date" with scenarios {
  with_tool(() => {
    write_policy(policy_json())
    write_history(
      rows_of("gus", [hire("2027-02-01"), shift_on("2027-02-02", 8)]) + rows_of("zelda", [
        hire("2027-02-01"),
        shift_on("2027-02-17", 12),
        shift_on("2027-02-18", 8),
        shift_on("2027-02-17", 12.01),
      ])
    )
    options = each("--on 2027-02-10", "--on 2027-03-01", "--on 2027-03-01 --driver gus")
    expect run_command("policy.json history.csv {options}") == failure(
      1,
      "history.csv: driver zelda: shifts that add up to more than 24 hours, on 2027-02-17",
    )
  })
}

test "a period past the calendar's end is refused" with scenarios {
  with_tool(() => {
    write_history(rows_of("ana", [hire("9999-12-31")]))
    expect run_command("policy.json history.csv --on 9999-12-31")
      == failure(1, "a period would fall outside the years 0 to 9999")
  })
}

test "a missing file or date exits with 2" with scenarios {
  with_tool(() => {
    expect run_command("x history.csv --on 2027-02-10") == failure(2, "x: no such file or folder")
    expect run_command("policy.json x --on 2027-02-10") == failure(2, "x: no such file or folder")
    expect run_command("policy.json history.csv").exit_code == 2
    expect run_command("--help").stdout.contains("usage")
  })
}

test "a failed read or write never passes for a whole roster or statement" with scenarios {
  with_tool(() => {
    command = "{demo} {each("", "--from 2027-01-01 --to 2027-12-31")}"
    whole = run_command(command)
    simulate(() => {
      result = run_command(command)
      match result.exit_code {
        2 => expect result.stdout.is_empty()
        3 => expect result.stderr.starts_with("benefits: the output is incomplete: ")
        137 => expect whole.stdout.starts_with(result.stdout)  // The simulation killed it.
        else => expect result == whole
      }
    })
  })
}

test "a reader that goes away ends the tool with 141" with scenarios {
  with_tool(() => {
    process = start_command(demo)
    process.close_output()
    expect process.wait_for_exit(1m) == 141
  })
}

// Ana works just these hours in February, and ben a hundredth less.
fn write_near_miss(hours: Hours) {
  write_history(rows_of("ana", first_month(hours)) + rows_of("ben", first_month(hours - 0.01)))
}

test "a higher threshold decides who qualifies, and the hours needed" with scenarios {
  roster = """
    Driver  Standing                         Offer coverage            Hours needed
    ana     eligible through 2027-03-31      2027-03-01 to 2027-03-31  141.72 in 2027-03-01 to 2027-03-31
    ben     not eligible through 2027-03-31  -                         141.72 in 2027-03-01 to 2027-03-31
    """
  with_tool(() => {
    write_policy(policy_json(threshold_changes: `[{"from": "2027-02-01", "weekly_hours": 32}]`))
    write_near_miss(128)
    expect run_command("policy.json history.csv --on 2027-03-01") == printed(roster)
  })
}

test "a change in the middle of a period isn't prorated" with scenarios {
  roster = """
    Driver  Standing                         Offer coverage  Hours needed
    ana     not eligible through 2027-02-28  -               60.00 in 2027-02-01 to 2027-02-28; 60.00 in 2027-02-01 to 2027-02-28
    """
  with_tool(() => {
    write_policy(policy_json(threshold_changes: `[{"from": "2027-02-15", "weekly_hours": 25}]`))
    write_history(rows_of("ana", first_month(40)))
    expect run_command("policy.json history.csv --on {each("2027-02-14", "2027-02-15")}")
      == printed(roster)
  })
}

test "a change on a period's last day applies to all of it" with scenarios {
  roster = """
    Driver  Standing                         Offer coverage            Hours needed
    ana     not eligible through 2027-02-28  2027-03-01 to 2027-03-31  121.79 in 2027-03-01 to 2027-03-31
    ben     not eligible through 2027-03-31  -                         121.79 in 2027-03-01 to 2027-03-31
    """
  with_tool(() => {
    write_policy(policy_json(threshold_changes: `[{"from": "2027-02-28", "weekly_hours": 27.5}]`))
    write_near_miss(110)
    expect run_command("policy.json history.csv --on 2027-02-28") == printed(roster)
  })
}

test "the policy's own threshold holds until the earliest change, if there is one" with scenarios {
  roster = """
    Driver  Standing                         Offer coverage            Hours needed
    ana     eligible through 2027-03-31      2027-03-01 to 2027-03-31  132.86 in 2027-03-01 to 2027-03-31
    ben     not eligible through 2027-03-31  -                         132.86 in 2027-03-01 to 2027-03-31
    """
  with_tool(() => {
    write_policy(
      policy_json(threshold_changes: each(`[{"from": "2028-01-01", "weekly_hours": 35}]`, "[]"))
    )
    write_near_miss(120)
    expect run_command("policy.json history.csv --on 2027-03-01") == printed(roster)
  })
}

test "a new threshold decides which days of leave are left out" with scenarios {
  explanation = """
    Driver  Standing                     Offer coverage            Hours needed
    cruz    eligible through 2027-03-31  2027-03-01 to 2027-03-31  155.00 in 2027-03-01 to 2027-03-31

    Period    Measured                   Hours  Leave days  Weekly  Result        Locks in
    newcomer  2027-02-01 to 2027-02-28  110.00           7   36.66  qualified     2027-03-01 to 2027-03-31
    regular   2027-02-01 to 2027-02-28  110.00           7   36.66  qualified     2027-03-01 to 2027-03-31
    regular   2027-03-01 to 2027-03-31    0.00           0       -  needs 155.00  2027-04-01 to 2027-04-30
    """
  with_tool(() => {
    write_policy(policy_json(threshold_changes: `[{"from": "2027-01-01", "weekly_hours": 35}]`))
    events = first_month(104.99) + [
      leave_over("2027-02-21", "2027-02-28"),
      shift_on("2027-02-22", 5),
      shift_on("2027-02-23", 5.01),
    ]
    write_history(rows_of("cruz", events))
    expect run_command("policy.json history.csv --on 2027-03-01 --driver cruz")
      == printed(explanation)
  })
}

test "a statement follows changes that are out of order" with scenarios {
  changes =
    `[{"from": "2030-01-01", "weekly_hours": 10}, {"from": "2027-01-15", "weekly_hours": 28},`
      + ` {"from": "2026-06-01", "weekly_hours": 40}]`
  months = """
    driver,2027-02,2027-03,2027-04,2027-05
    ana,none,full,none,undecided
    ben,none,none,full,undecided
    """
  with_tool(() => {
    write_policy(policy_json(threshold_changes: changes))
    write_history(
      rows_of("ana", first_month(112) + hours_from("2027-03-01", 123.99))
        + rows_of("ben", first_month(111.99) + hours_from("2027-03-01", 124))
    )
    expect run_command(
      "policy.json history.csv --on 2027-03-31 --from 2027-02-01 --to 2027-05-31 --months"
    ) == printed(months)
  })
}

test "two changes from the same day are refused, even if they agree" with scenarios {
  changes =
    `[{"from": "2027-07-01", "weekly_hours": 32}, {"from": "2027-01-01", "weekly_hours": 28},`
      + ` {"from": "2027-07-01", "weekly_hours": `
      + each("32", "33")
      + "}]"
  with_tool(() => {
    write_policy(policy_json(threshold_changes: changes))
    expect run_command(demo)
      == failure(1, `policy.json: "threshold_changes": two entries are from the same day`)
  })
}

test "a wrong change is refused, and its field is named" with scenarios {
  (changes, path, reason) = each(
    (`[{"from": "2027-07-01", "weekly_hours": 168.01}]`, "[0].weekly_hours", "must be 0 to 168"),
    (`[{"from": "2027-07-01", "weekly_hours": -0.01}]`, "[0].weekly_hours", "must be 0 to 168"),
    (
      `[{"from": "2027-07-01", "weekly_hours": 30.001}]`,
      "[0].weekly_hours",
      "must have at most 2 digits after the point",
    ),
    (
      `[{"from": "2027-02-30", "weekly_hours": 32}]`,
      "[0].from",
      "must be a date, such as 2027-01-31",
    ),
    (`[{"from": "2027-07-01"}]`, "[0].weekly_hours", "is needed"),
    (`[{"weekly_hours": 32}]`, "[0].from", "is needed"),
    (
      `[{"from": "2027-07-01", "weekly_hours": 32, "to": 1}]`,
      "[0].to",
      "line 2: the name at column 88 isn't allowed here",
    ),
    ("[32]", "[0]", "must be an object"),
    (`{"from": "2027-07-01", "weekly_hours": 32}`, "", "must be a list"),
    ("null", "", "is null"),
  )
  with_tool(() => {
    write_policy(policy_json(threshold_changes: changes))
    expect run_command(demo) == failure(1, "policy.json: \"threshold_changes{path}\": {reason}")
  })
}

test "two ditto marks are refused, at the row that has the first" with scenarios {
  with_tool(() => {
    write_history(rows_of("ana", first_month(120)), notes: ["", "airport", `"`, `"`])
    expect run_command(in_march) == failure(
      1,
      "history.csv: line 4: a quote isn't closed on its line, and a cell can't have a line break",
    )
  })
}

test "a rehire under a look-alike name is refused, and both names are given" with scenarios {
  with_tool(() => {
    name = each("Ana", "ana\u{a0}")
    write_history(
      rows_of("ana", first_month(120) + [departure("2027-03-05")])
        + rows_of(name, [hire("2027-03-10")])
    )
    expect run_command("{in_march} {each("", "--driver ana")}") == failure(
      1,
      "history.csv: drivers \"ana\" and \"{name}\" differ only in capitals, or in the spaces or"
        + " no-break spaces around them",
    )
  })
}

test "a driver may quit or be transferred during leave" with scenarios {
  roster = """
    Driver  Standing                     Offer coverage            Hours needed
    ana     departed on 2027-04-20       -                         -
    ben     eligible through 2027-06-30  2027-04-25 to 2027-06-30  132.86 in 2027-05-01 to 2027-05-31
    """
  quit = [leave_over("2027-03-10", "2027-05-31"), departure("2027-04-20")]
  transfer = [leave_over("2027-03-01", "2027-03-10"), departure("2027-03-05"), hire("2027-03-06")]
  with_tool(() => {
    write_history(
      rows_of("ana", first_month(120) + quit) + rows_of("ben", first_month(120) + transfer),
      notes: ["", `"airport, then ""depot"""`],
    )
    expect run_command("policy.json history.csv --on 2027-04-25") == printed(roster)
  })
}

// A driver works 60 hours, goes on leave, quits on February 10, and is rehired on the 24th.
fn write_break_in_leave(name: Str, leave_through: Text) {
  away = [leave_over("2027-02-08", leave_through), departure("2027-02-10"), hire("2027-02-24")]
  write_history(rows_of(name, first_month(60) + away))
}

test "leave inside a short break is left out, and the break's other days count" with scenarios {
  explanation = """
    Driver  Standing                     Offer coverage            Hours needed
    cruz    eligible through 2027-06-30  2027-03-15 to 2027-06-30  132.86 in 2027-05-01 to 2027-05-31

    Period    Measured                  Hours  Leave days  Weekly  Result        Locks in
    newcomer  2027-02-01 to 2027-02-28  60.00          14   30.00  qualified     2027-03-01 to 2027-05-31
    regular   2027-02-01 to 2027-02-28  60.00          14   30.00  qualified     2027-04-01 to 2027-06-30
    regular   2027-05-01 to 2027-05-31   0.00           0       -  needs 132.86  2027-07-01 to 2027-09-30
    """
  with_tool(() => {
    write_break_in_leave("cruz", "2027-02-21")
    expect run_command("{in_march} --driver cruz") == printed(explanation)
  })
}

test "a rehire after a break is refused while earlier leave is still running" with scenarios {
  with_tool(() => {
    write_break_in_leave("dee", "2027-02-24")
    expect run_command(in_march) == failure(
      1,
      "history.csv: driver dee: rehired after a break while earlier leave is still running,"
        + " on 2027-02-24",
    )
  })
}

test "an option that's given twice is a wrong command line, even with the same value"
    with scenarios {
  (name, first, again) = each(
    ("--driver", " ana", " ben"),
    ("--driver", " ana", "=ana"),
    ("--on", " 2027-03-15", " 2027-03-15"),
    ("--from", " 2027-03-01", " 2027-03-02"),
    ("--to", " 2027-03-31", " 2027-03-31"),
    ("--changes", "", ""),
    ("--months", "", ""),
    ("--help", "", ""),
  )
  others = ["--on 2027-03-15", "--from 2027-03-01", "--to 2027-03-31", "--changes"].filter(
    option => not option.starts_with(name)
  )
  with_tool(() => {
    write_history(rows_of("ana", first_month(120)) + rows_of("ben", first_month(120)))
    expect run_command("{name}{first} policy.json history.csv {others.join(" ")} {name}{again}")
      == failure(2, "{name} was given twice")
  })
}

test "a value or a file that's spelled like an option isn't a repeat" with scenarios {
  with_tool(() => {
    expect run_command("{demo} --driver=--on") == failure(1, "no driver is named --on")
    write_file("--on", demo_history)
    expect run_command("--on 2027-02-10 -- policy.json --on") == run_command(demo)
  })
}

test "a lock on an earlier day of the month is refused for that reason" with scenarios {
  policy = demo_policy
    .replace(`"2026-11-01", "measure_months": 1`, `"2026-10-31", "measure_months": 6`)
    .replace(`"2027-01-01", "lock_months": 3`, `"2027-04-30", "lock_months": 12`)
  with_tool(() => {
    write_policy(policy)
    expect run_command(in_march) == failure(
      1,
      `policy.json: "regular": when lock_from's month is just measure_months after measure_from's,`
        + " its day of the month can't be earlier than measure_from's",
    )
  })
}
