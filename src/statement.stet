// Writes a fleet's coverage across a range of dates, as CSV.
import csv
import ./calendar { Day, Span }
import ./fleet { Driver }
import ./policy { Policy }
import ./timeline { Coverage, Timeline }

pub type Form = stretches | changes | months

pub data Request { range: Span, form: Form }

// A header, and then the rows of each driver who has been hired by `today`.
pub fn for_fleet(policy: Policy, drivers: [Driver], today: Day, request: Request) -> Text {
  var out = start_statement(request)
  for driver in drivers {
    timeline = Timeline.of(policy, driver.history, today) else continue
    write_rows(edit out, driver.name, timeline, request)
  }

  out.take_text()
}

// A header, and then one driver's rows. It's none if they haven't been hired by `today`.
pub fn for_driver(policy: Policy, driver: Driver, today: Day, request: Request) -> Text? {
  timeline = try Timeline.of(policy, driver.history, today)
  var out = start_statement(request)
  write_rows(edit out, driver.name, timeline, request)
  out.take_text()
}

fn start_statement(request: Request) -> csv.Writer {
  var out = csv.Writer.for_programs(',', line_ending: :lf)
  out.write_row(header(request))
  out
}

fn header(request: Request) -> List<Text> {
  match request.form {
    :stretches => ["driver", "from", "through", "state"]
    :changes => ["driver", "date", "was", "now"]
    :months => ["driver"] + request.range.months().map(month => "{month}")
  }
}

fn write_rows(edit out: csv.Writer, name: Text, timeline: Timeline, request: Request) {
  match request.form {
    :stretches => write_stretches(edit out, name, timeline, request.range)
    :changes => write_changes(edit out, name, timeline, request.range)
    :months => write_months(edit out, name, timeline, request.range)
  }
}

fn write_stretches(edit out: csv.Writer, name: Text, timeline: Timeline, range: Span) {
  if not timeline.is_employed_during(range) { return }
  for stretch in timeline.stretches(range) {
    out.write_row([name, "{stretch.days.first}", "{stretch.days.last}", stretch.state.name])
  }
}

// A driver who's employed on no day of the range is kept, since their coverage may stop on its
// first.
fn write_changes(edit out: csv.Writer, name: Text, timeline: Timeline, range: Span) {
  for change in timeline.changes(range) {
    out.write_row([name, "{change.day}", change.was.name, change.now.name])
  }
}

fn write_months(edit out: csv.Writer, name: Text, timeline: Timeline, range: Span) {
  if not timeline.is_employed_during(range) { return }
  out.write_cell(name)
  for month in timeline.months(range) { out.write_cell(month_cell(month.coverage)) }
  out.end_row()
}

table month_cell(coverage: Coverage) -> Str {
  :undecided    => "undecided"
  :full         => "full"
  :partial      => "part"
  :uncovered    => "none"
  :not_employed => ""
}
