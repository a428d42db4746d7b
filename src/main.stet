// benefits POLICY HISTORY --on DATE [--driver NAME]
//
// The command that drives the library. No other module reads or writes anything.
import cli
import io
import json
import system
import ./calendar { Day, OutsideCalendar }
import ./fleet { Driver, FleetReader }
import ./policy { Policy }
import ./report

// Reports which drivers must be offered coverage, through what date, and the hours that they need
// to qualify again.
data Options {
  policy: cli.File,   // the periods and thresholds, as JSON
  history: cli.File,  // the hires, shifts, leave and departures, as CSV
  on: Day,            // report as of the end of this day
  driver: Text?,      // show the periods behind one driver's standing
}

Options is cli.Cli {
  policy as "POLICY", history as "HISTORY", on as "--on DATE", driver as "--driver NAME"
}

// The ways that a run can fail. Each one holds the message for the user.
type Failure = refused(Text) | read_failed(Text) | write_failed(Text)

fn read_policy(file: cli.File) -> Policy {
  source = io.read(file.path()) catch e { fail Failure.read_failed("{e.unquoted()}") }
  json.decode_strict<Policy>(source) catch e {
    fail Failure.refused("{file.text()}: {e.public_message()}")
  }
}

fn read_drivers(file: cli.File) -> List<Driver> {
  var reader = FleetReader.new()
  {
    io.reader(file.path()).each_line(line => reader.add_line(line))
    reader.finish()
  } catch e {
    match e {
      io.Error(error) => fail Failure.read_failed("{error.unquoted()}")
      fleet.FleetError(error) => fail Failure.refused("{file.text()}: {error}")
    }
  }
}

fn render(policy: Policy, drivers: [Driver], options: Options) -> Text {
  given = options.driver else return report.roster(policy, drivers, options.on)
  name = given.trim()
  named = drivers.first_where(driver => driver.name == name)
    else fail Failure.refused("no driver is named {name}")
  report.explanation(policy, named, options.on)
    else fail Failure.refused("{name} hadn't been hired by {options.on}")
}

fn run(options: Options) {
  policy = read_policy(options.policy)
  drivers = read_drivers(options.history)
  output = render(policy, drivers, options) catch OutsideCalendar(e) { fail Failure.refused("{e}") }
  io.with_stdout(printer => printer(output)) catch e {
    fail Failure.write_failed("the output is incomplete: {e.text()}")
  }
}

// Prints the message on standard error, with any control characters escaped, and returns the code.
fn report_error(exit_code: u8, message: Str) -> u8 {
  io.report(exit_code, "benefits: {system.unquoted_line(message)}")
}

fn main() -> u8 {
  options = cli.read<Options>("benefits") catch e { return cli.report(e) }
  run(options) catch failure {
    return match failure {
      :refused(message) => report_error(1, message)
      :read_failed(message) => report_error(2, message)
      :write_failed(message) => report_error(3, message)
    }
  }

  0
}
