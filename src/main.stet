// benefits POLICY HISTORY --on DATE [--driver NAME] [--from FIRST --to LAST [--changes | --months]]
//
// The command that drives the library. No other module reads or writes anything.
import cli
import io
import json
import system
import ./calendar { Day, OutsideCalendar, Span }
import ./fleet { Driver, FleetReader }
import ./policy { Policy }
import ./report
import ./statement { Form, Request }

const max_range_days = 3660

// Reports which drivers must be offered coverage, through what date, and the hours that they need
// to qualify again. With --from and --to, it states their coverage across those dates, as CSV.
data Options {
  policy: cli.File,   // the periods and thresholds, as JSON
  history: cli.File,  // the hires, shifts, leave and departures, as CSV
  on: Day,            // report as of the end of this day
  driver: Text?,      // show the periods behind one driver's standing, or limit a statement to them
  from: Day?,         // the first day of a statement
  to: Day?,           // the last day of a statement
  changes: Bool,      // state just the days on which coverage starts or stops
  months: Bool,       // state each calendar month's coverage
}

Options is cli.Cli {
  policy as "POLICY",
  history as "HISTORY",
  on as "--on DATE",
  driver as "--driver NAME",
  from as "--from FIRST",
  to as "--to LAST"
}

// The ways that a run can fail. Each one holds the message for the user.
type Failure = refused(Text) | wrong_options(Text) | read_failed(Text) | write_failed(Text)

// The statement to print, or none for the roster.
fn Options.request(self) -> Request? {
  form: Form = match (@changes, @months) {
    (false, false) => :stretches
    (true, false) => :changes
    (false, true) => :months
    (true, true) => fail Failure.wrong_options("--changes and --months can't be used together")
  }

  if @from is none and @to is none {
    if form is :stretches { return none }
    fail Failure.wrong_options("--{form.name} needs --from and --to")
  }

  first = @from else fail Failure.wrong_options("--to needs --from")
  last = @to else fail Failure.wrong_options("--from needs --to")
  if last < first { fail Failure.wrong_options("--to is before --from") }

  range = Span { first, last }
  if range.days() > max_range_days {
    fail Failure.wrong_options("the range is more than {max_range_days.with_commas()} days")
  }

  if form is :months and not range.is_whole_months() {
    fail Failure.wrong_options("--months needs a range from a month's first day to a month's last")
  }

  Request { range, form }
}

// The parser's own `reject_repeats` would let a flag by. This has to run before the parser, which
// ends the program at the first --help.
fn refuse_repeated_options() {
  var given = Set<Text>()
  for word in Env.args() {
    if word == "--" { break }  // The rest are files.
    if not word.starts_with("--") { continue }
    name = word.cut('=').0
    if given.has(name) { fail Failure.wrong_options("{name} was given twice") }
    given.add(name)
  }
}

fn read_policy(file: cli.File) -> Policy {
  source = io.read(file.path()) catch e { fail Failure.read_failed("{e.unquoted()}") }
  json.decode_strict<Policy>(source) catch e {
    fail Failure.refused("{file.text()}: {e.public_message()}")
  }
}

fn read_drivers(file: cli.File) -> List<Driver> {
  var reader = FleetReader.new()
  {
    io.reader(file.path()).each_line(line => reader.add_line(line))
    reader.finish()
  } catch e {
    match e {
      io.Error(error) => fail Failure.read_failed("{error.unquoted()}")
      fleet.FleetError(error) => fail Failure.refused("{file.text()}: {error}")
    }
  }
}

fn named_driver(drivers: [Driver], given: Str) -> Driver {
  name = given.trim()
  drivers.first_where(driver => driver.name == name)
    else fail Failure.refused("no driver is named {name}")
}

fn render(policy: Policy, drivers: [Driver], options: Options, asked: Request?) -> Text {
  today = options.on
  given = options.driver else return match asked {
    none => report.roster(policy, drivers, today)
    some(request) => statement.for_fleet(policy, drivers, today, request)
  }

  driver = named_driver(drivers, given)
  output = match asked {
    none => report.explanation(policy, driver, today)
    some(request) => statement.for_driver(policy, driver, today, request)
  }

  output else fail Failure.refused("{driver.name} hadn't been hired by {today}")
}

fn run() {
  refuse_repeated_options()
  options = cli.read<Options>("benefits")
  request = options.request()
  policy = read_policy(options.policy)
  drivers = read_drivers(options.history)
  output = render(policy, drivers, options, request) catch OutsideCalendar(e) {
    fail Failure.refused("{e}")
  }

  io.with_stdout(printer => printer(output)) catch e {
    fail Failure.write_failed("the output is incomplete: {e.text()}")
  }
}

// Prints the message on standard error, with any control characters escaped, and returns the exit
// code.
fn report_failure(failure: Failure) -> u8 {
  (exit_code, message) = match failure {
    :refused(message) => (u8(1), message)
    :wrong_options(message) | :read_failed(message) => (u8(2), message)
    :write_failed(message) => (u8(3), message)
  }

  io.report(exit_code, "benefits: {system.unquoted_line(message)}")
}

fn main() -> u8 {
  run() catch e {
    return match e {
      cli.Error(error) => cli.report(error)
      Failure(failure) => report_failure(failure)
    }
  }

  0
}
