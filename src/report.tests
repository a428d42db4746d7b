import ./helpers { daily, departure, hire, leave_over, on, yearly }
import ./history { History }

// This driver earns their newcomer's lock, just misses the first regular one, and earns the second.
fn driver_with_a_gap() -> Driver {
  events = daily("2024-10-10", "2024-10-14", 24)
    + daily("2024-10-15", "2025-10-14", 4.25)
    + daily("2025-10-15", "2026-10-14", 5)
    + [hire("2024-10-10")]
  Driver { name: "gil", history: History.of(events) }
}

test "the roster prints every offer" {
  expected = """
    Driver  Standing                     Offer coverage                                      Hours needed
    gil     eligible through 2026-11-30  2026-11-01 to 2026-11-30; 2027-01-01 to 2027-12-31  1564.29 in 2026-10-15 to 2027-10-14
    """
  expect roster(yearly(), [driver_with_a_gap()], on("2026-11-01")) == "{expected}\n"
}

test "a period that already has its hours is printed as needing none" {
  expect roster(yearly(), [driver_with_a_gap()], on("2026-10-01"))
    .contains("  0.00 in 2025-10-15 to 2026-10-14\n")
}

test "an explanation prints every period" {
  expected = """
    Period    Measured                    Hours  Leave days  Weekly  Result         Locks in
    newcomer  2024-10-10 to 2025-10-09  1650.00           0   31.64  qualified      2025-12-01 to 2026-11-30
    regular   2024-10-15 to 2025-10-14  1551.25           0   29.75  fell short     2026-01-01 to 2026-12-31
    regular   2025-10-15 to 2026-10-14  1825.00           0   35.00  qualified      2027-01-01 to 2027-12-31
    regular   2026-10-15 to 2027-10-14     0.00           0       -  needs 1564.29  2028-01-01 to 2028-12-31
    """
  today = on("2026-11-01")
  row = roster(yearly(), [driver_with_a_gap()], today)
  expect explanation(yearly(), driver_with_a_gap(), today) == "{row}\n{expected}\n"
}

test "a driver's last day is printed as an offer of one day" {
  events = daily("2024-05-10", "2025-07-31", 5) + [hire("2024-05-10"), departure("2025-07-31")]
  expected = """
    Driver  Standing                Offer coverage            Hours needed
    hal     departed on 2025-07-31  2025-07-31 to 2025-07-31  -
    """
  expect roster(yearly(), [Driver { name: "hal", history: History.of(events) }], on("2025-07-31"))
    == "{expected}\n"
}

test "an explanation tells a period that's all leave from one with no hours" {
  history = History.of([hire("2024-05-10"), leave_over("2024-05-10", "2025-05-09")])
  expected = """
    Period    Measured                  Hours  Leave days  Weekly  Result         Locks in
    newcomer  2024-05-10 to 2025-05-09   0.00         365       -  qualified      2025-07-01 to 2026-06-30
    regular   2024-10-15 to 2025-10-14   0.00         207    0.00  fell short     2026-01-01 to 2026-12-31
    regular   2025-10-15 to 2026-10-14   0.00           0       -  needs 1564.29  2027-01-01 to 2027-12-31
    """
  driver = Driver { name: "ida", history }
  today = on("2025-11-01")
  expect explanation(yearly(), driver, today) == "{roster(yearly(), [driver], today)}\n{expected}\n"
}
