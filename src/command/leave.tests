// Protected leave: which of its days are left out, and leave that runs past a departure.
import server/scenarios { run_command }
import /src/helpers { daily, departure, hire, leave_over, policy_json, rows_of, shift_on }
import /src/main { failure, first_month, in_march, printed, with_tool, write_history, write_policy }

test "light work during leave doesn't raise the average" with scenarios {
  explanation = """
    Driver  Standing                         Offer coverage  Hours needed
    ana     not eligible through 2027-03-31  -               132.86 in 2027-03-01 to 2027-03-31

    Period    Measured                  Hours  Leave days  Weekly  Result        Locks in
    newcomer  2027-02-01 to 2027-02-28  50.00          14   25.00  fell short    2027-03-01 to 2027-03-31
    regular   2027-02-01 to 2027-02-28  50.00          14   25.00  fell short    2027-03-01 to 2027-03-31
    regular   2027-03-01 to 2027-03-31   0.00           0       -  needs 132.86  2027-04-01 to 2027-04-30
    """
  with_tool(() => {
    write_policy(policy_json())
    events = daily("2027-02-01", "2027-02-05", 5)
      + daily("2027-02-08", "2027-02-12", 5)
      + daily("2027-02-15", "2027-02-19", 4)
      + daily("2027-02-22", "2027-02-26", 4)
      + [hire("2027-02-01"), leave_over("2027-02-15", "2027-02-28")]
    write_history(rows_of("ana", events))
    expect run_command("policy.json history.csv --on 2027-03-01 --driver ana")
      == printed(explanation)
  })
}

test "light work during leave neither spoils a period nor earns one" with scenarios {
  roster = """
    Driver  Standing                         Offer coverage            Hours needed
    eli     eligible through 2027-03-31      2027-03-01 to 2027-03-31  132.86 in 2027-03-01 to 2027-03-31
    fay     not eligible through 2027-03-31  -                         132.86 in 2027-03-01 to 2027-03-31
    """
  with_tool(() => {
    write_policy(policy_json())
    eli = [
      shift_on("2027-02-03", 1),
      shift_on("2027-02-10", 1),
      hire("2027-02-01"),
      leave_over("2027-02-01", "2027-02-28"),
    ]
    fay = daily("2027-02-01", "2027-02-04", 3)
      + daily("2027-02-08", "2027-02-11", 3)
      + daily("2027-02-15", "2027-02-16", 3)
      + [hire("2027-02-01"), leave_over("2027-02-01", "2027-02-21")]
    write_history(rows_of("eli", eli) + rows_of("fay", fay))
    expect run_command("policy.json history.csv --on 2027-03-01") == printed(roster)
  })
}

test "a long shift on the day that leave begins counts, with its day" with scenarios {
  explanation = """
    Driver  Standing                     Offer coverage            Hours needed
    ben     eligible through 2027-03-31  2027-03-01 to 2027-03-31  132.86 in 2027-03-01 to 2027-03-31

    Period    Measured                  Hours  Leave days  Weekly  Result        Locks in
    newcomer  2027-02-01 to 2027-02-28  66.00          13   30.80  qualified     2027-03-01 to 2027-03-31
    regular   2027-02-01 to 2027-02-28  66.00          13   30.80  qualified     2027-03-01 to 2027-03-31
    regular   2027-03-01 to 2027-03-31   0.00           0       -  needs 132.86  2027-04-01 to 2027-04-30
    """
  with_tool(() => {
    write_policy(policy_json())
    events = daily("2027-02-01", "2027-02-03", 9)
      + daily("2027-02-08", "2027-02-10", 9)
      + [shift_on("2027-02-15", 12), shift_on("2027-02-20", 1)]
      + [hire("2027-02-01"), leave_over("2027-02-15", "2027-02-28")]
    write_history(rows_of("ben", events))
    expect run_command("policy.json history.csv --on 2027-03-01 --driver ben")
      == printed(explanation)
  })
}

test "a leave day's shifts are added up, and exactly a seventh is left out" with scenarios {
  explanation = """
    Driver  Standing                     Offer coverage            Hours needed
    cruz    eligible through 2027-03-31  2027-03-01 to 2027-03-31  124.00 in 2027-03-01 to 2027-03-31

    Period    Measured                  Hours  Leave days  Weekly  Result        Locks in
    newcomer  2027-02-01 to 2027-02-28  60.01          13   28.00  qualified     2027-03-01 to 2027-03-31
    regular   2027-02-01 to 2027-02-28  60.01          13   28.00  qualified     2027-03-01 to 2027-03-31
    regular   2027-03-01 to 2027-03-31   0.00           0       -  needs 124.00  2027-04-01 to 2027-04-30
    """
  with_tool(() => {
    write_policy(policy_json(weekly_hours: 28))
    events = daily("2027-02-01", "2027-02-04", 7) + daily("2027-02-08", "2027-02-11", 7) + [
      hire("2027-02-01"),
      leave_over("2027-02-15", "2027-02-21"),
      leave_over("2027-02-18", "2027-02-28"),
      shift_on("2027-02-16", 4),
      shift_on("2027-02-19", 2),
      shift_on("2027-02-19", 2.01),
    ]
    write_history(rows_of("cruz", events))
    expect run_command("policy.json history.csv --on 2027-03-01 --driver cruz")
      == printed(explanation)
  })
}

test "a seventh isn't rounded, and a leave day's later shift isn't known yet" with scenarios {
  explanation = """
    Driver  Standing                         Offer coverage  Hours needed
    dee     not eligible through 2027-02-28  -               50.00 in 2027-02-01 to 2027-02-28; 50.00 in 2027-02-01 to 2027-02-28

    Period    Measured                  Hours  Leave days  Weekly  Result       Locks in
    newcomer  2027-02-01 to 2027-02-28  44.29           6       -  needs 50.00  2027-03-01 to 2027-03-31
    regular   2027-02-01 to 2027-02-28  44.29           6       -  needs 50.00  2027-03-01 to 2027-03-31
    """
  with_tool(() => {
    write_policy(policy_json())
    events = daily("2027-02-01", "2027-02-03", 8) + daily("2027-02-08", "2027-02-09", 8) + [
      hire("2027-02-01"),
      leave_over("2027-02-15", "2027-02-21"),
      shift_on("2027-02-15", 4.28),
      shift_on("2027-02-17", 4.29),
      shift_on("2027-02-19", 8),
    ]
    write_history(rows_of("dee", events))
    expect run_command("policy.json history.csv --on 2027-02-17 --driver dee")
      == printed(explanation)
  })
}

test "a driver may quit or be transferred during leave" with scenarios {
  roster = """
    Driver  Standing                     Offer coverage            Hours needed
    ana     departed on 2027-04-20       -                         -
    ben     eligible through 2027-06-30  2027-04-25 to 2027-06-30  132.86 in 2027-05-01 to 2027-05-31
    """
  quit = [leave_over("2027-03-10", "2027-05-31"), departure("2027-04-20")]
  transfer = [leave_over("2027-03-01", "2027-03-10"), departure("2027-03-05"), hire("2027-03-06")]
  with_tool(() => {
    write_history(
      rows_of("ana", first_month(120) + quit) + rows_of("ben", first_month(120) + transfer),
      notes: ["", `"airport, then ""depot"""`],
    )
    expect run_command("policy.json history.csv --on 2027-04-25") == printed(roster)
  })
}

// A driver works 60 hours, goes on leave, quits on February 10, and is rehired on the 24th.
fn write_break_in_leave(name: Str, leave_through: Text) {
  away = [leave_over("2027-02-08", leave_through), departure("2027-02-10"), hire("2027-02-24")]
  write_history(rows_of(name, first_month(60) + away))
}

test "leave inside a short break is left out, and the break's other days count" with scenarios {
  explanation = """
    Driver  Standing                     Offer coverage            Hours needed
    cruz    eligible through 2027-06-30  2027-03-15 to 2027-06-30  132.86 in 2027-05-01 to 2027-05-31

    Period    Measured                  Hours  Leave days  Weekly  Result        Locks in
    newcomer  2027-02-01 to 2027-02-28  60.00          14   30.00  qualified     2027-03-01 to 2027-05-31
    regular   2027-02-01 to 2027-02-28  60.00          14   30.00  qualified     2027-04-01 to 2027-06-30
    regular   2027-05-01 to 2027-05-31   0.00           0       -  needs 132.86  2027-07-01 to 2027-09-30
    """
  with_tool(() => {
    write_break_in_leave("cruz", "2027-02-21")
    expect run_command("{in_march} --driver cruz") == printed(explanation)
  })
}

test "a rehire after a break is refused while earlier leave is still running" with scenarios {
  with_tool(() => {
    write_break_in_leave("dee", "2027-02-24")
    expect run_command(in_march) == failure(
      1,
      "history.csv: driver dee: rehired after a break while earlier leave is still running,"
        + " on 2027-02-24",
    )
  })
}
