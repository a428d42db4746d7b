// Which policies and histories are accepted, and what a refusal says.
import server/scenarios { run_command, write_file }
import /src/helpers { departure, hire, policy_json, rows_of, shift_on }
import /src/main {
  demo, demo_history, demo_policy, failure, first_month, in_march, printed, with_tool,
  write_history, write_policy,
}

test "a wrong policy is refused" with scenarios {
  with_tool(() => {
    write_policy(demo_policy.replace("2027-01-01", "2026-11-30"))
    expect run_command(demo)
      == failure(1, `policy.json: "regular": the lock must begin after the measuring ends`)

    write_policy(demo_policy.replace(`"break_weeks": 13`, `"break_weeks": 13, "brake_weeks": 26`))
    expect run_command(demo) == failure(
      1,
      `policy.json: "brake_weeks": line 3: brake_weeks isn't allowed here. Did you mean break_weeks?`,
    )

    write_policy(demo_policy.replace(": 30,", ": 169,"))
    expect run_command(demo) == failure(1, `policy.json: "weekly_hours": must be 0 to 168`)
  })
}

test "a lock on an earlier day of the month is refused for that reason" with scenarios {
  policy = demo_policy
    .replace(`"2026-11-01", "measure_months": 1`, `"2026-10-31", "measure_months": 6`)
    .replace(`"2027-01-01", "lock_months": 3`, `"2027-04-30", "lock_months": 12`)
  with_tool(() => {
    write_policy(policy)
    expect run_command(in_march) == failure(
      1,
      `policy.json: "regular": when lock_from's month is just measure_months after measure_from's,`
        + " its day of the month can't be earlier than measure_from's",
    )
  })
}

test "a wrong history is refused" with scenarios {
  with_tool(() => {
    write_file("history.csv", concat([demo_history, "fay,shift,2027-01-04,8,\n"]))
    expect run_command(demo)
      == failure(1, "history.csv: driver fay: a shift while not employed, on 2027-01-04")

    write_file(
      "history.csv",
      each("ana,hire,2027-01-04,,\n", "driver,event,date,hours\nana,hire,2027-02-01,\n"),
    )
    expect run_command(demo) == failure(
      1,
      "history.csv: the first line must name the columns: driver,event,date,hours,through",
    )
  })
}

test "a history may have a byte order mark, CR LF, blank lines and its columns in any order"
    with scenarios {
  explanation = """
    Driver  Standing                         Offer coverage  Hours needed
    dee     not eligible through 2027-02-28  -               60.00 in 2027-02-01 to 2027-02-28; 60.00 in 2027-02-01 to 2027-02-28

    Period    Measured                  Hours  Leave days  Weekly  Result       Locks in
    newcomer  2027-02-01 to 2027-02-28  60.00           0       -  needs 60.00  2027-03-01 to 2027-05-31
    regular   2027-02-01 to 2027-02-28  60.00           0       -  needs 60.00  2027-04-01 to 2027-06-30
    """
  lines: List<Text> = [
    "\u{feff}date,through,hours,event,driver",
    "2027-02-15,2027-02-28,,protected_leave, dee ",
    "2027-02-05,,12,shift, dee ",
    "",
    "2027-02-04,,12,shift, dee ",
    "2027-02-03,,12,shift, dee ",
    "2027-02-02,,12,shift, dee ",
    "2027-02-01,,12,shift, dee ",
    "2027-02-01,,,hire, dee ",
  ]
  with_tool(() => {
    write_file("history.csv", "{lines.join("\r\n")}\r\n")
    expect run_command("{demo} --driver ' dee '") == printed(explanation)
  })
}

test "a day of exactly 24 hours is accepted, and its identical rows all count" with scenarios {
  roster = """
    Driver  Standing                         Offer coverage  Hours needed
    gus     not eligible through 2027-02-28  -               96.00 in 2027-02-01 to 2027-02-28; 96.00 in 2027-02-01 to 2027-02-28
    hal     not eligible through 2027-02-28  -               96.00 in 2027-02-01 to 2027-02-28; 96.00 in 2027-02-01 to 2027-02-28
    """
  with_tool(() => {
    write_policy(policy_json())
    write_history(
      rows_of("gus", List.filled(3, shift_on("2027-02-03", 8)) + [hire("2027-02-01")])
        + rows_of("hal", [hire("2027-02-01"), shift_on("2027-02-03", 24)])
    )
    expect run_command("policy.json history.csv --on 2027-02-10") == printed(roster)
  })
}

test "a day of more than 24 hours is refused, whatever the report's date" with scenarios {
  with_tool(() => {
    write_policy(policy_json())
    write_history(
      rows_of("gus", [hire("2027-02-01"), shift_on("2027-02-02", 8)]) + rows_of("zelda", [
        hire("2027-02-01"),
        shift_on("2027-02-17", 12),
        shift_on("2027-02-18", 8),
        shift_on("2027-02-17", 12.01),
      ])
    )
    options = each("--on 2027-02-10", "--on 2027-03-01", "--on 2027-03-01 --driver gus")
    expect run_command("policy.json history.csv {options}") == failure(
      1,
      "history.csv: driver zelda: shifts that add up to more than 24 hours, on 2027-02-17",
    )
  })
}

test "two ditto marks are refused, at the row that has the first" with scenarios {
  with_tool(() => {
    write_history(rows_of("ana", first_month(120)), notes: ["", "airport", `"`, `"`])
    expect run_command(in_march) == failure(
      1,
      "history.csv: line 4: a quote isn't closed on its line, and a cell can't have a line break",
    )
  })
}

test "a rehire under a look-alike name is refused, and both names are given" with scenarios {
  with_tool(() => {
    name = each("Ana", "ana\u{a0}")
    write_history(
      rows_of("ana", first_month(120) + [departure("2027-03-05")])
        + rows_of(name, [hire("2027-03-10")])
    )
    expect run_command("{in_march} {each("", "--driver ana")}") == failure(
      1,
      "history.csv: drivers \"ana\" and \"{name}\" differ only in capitals, or in the spaces or"
        + " no-break spaces around them",
    )
  })
}
