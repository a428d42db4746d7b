// Writes a fleet's coverage across a range of dates, as CSV.
import csv
import ./calendar { Day, Span }
import ./fleet { Driver }
import ./policy { Policy }
import ./timeline { Coverage, Timeline }

pub type Form = stretches | changes | months

pub data Request { range: Span, form: Form }

// A header, and then the rows of each driver who has been hired by `today`.
pub fn to_csv(policy: Policy, drivers: [Driver], today: Day, request: Request) -> Text {
  var out = csv.Writer.for_programs(',', line_ending: :lf)
  out.write_row(header(request))
  for driver in drivers {
    timeline = Timeline.of(policy, driver.history, today) else continue
    match request.form {
      :stretches => write_stretches(edit out, driver.name, timeline, request.range)
      :changes => write_changes(edit out, driver.name, timeline, request.range)
      :months => write_months(edit out, driver.name, timeline, request.range)
    }
  }

  out.take_text()
}

fn header(request: Request) -> List<Text> {
  match request.form {
    :stretches => ["driver", "from", "through", "state"]
    :changes => ["driver", "date", "was", "now"]
    :months => ["driver"] + request.range.months().map(month => "{month}")
  }
}

fn write_stretches(edit out: csv.Writer, name: Text, timeline: Timeline, range: Span) {
  if not timeline.is_employed_during(range) { return }
  for stretch in timeline.stretches(range) {
    out.write_row([name, "{stretch.days.first}", "{stretch.days.last}", stretch.state.name])
  }
}

// A driver who's employed on no day of the range is kept, since their coverage may stop on its
// first.
fn write_changes(edit out: csv.Writer, name: Text, timeline: Timeline, range: Span) {
  for change in timeline.changes(range) {
    out.write_row([name, "{change.day}", change.was.name, change.now.name])
  }
}

fn write_months(edit out: csv.Writer, name: Text, timeline: Timeline, range: Span) {
  if not timeline.is_employed_during(range) { return }
  out.write_cell(name)
  for month in timeline.months(range) { out.write_cell(month_cell(month.coverage)) }
  out.end_row()
}

table month_cell(coverage: Coverage) -> Str {
  :undecided    => "undecided"
  :full         => "full"
  :partial      => "part"
  :uncovered    => "none"
  :not_employed => ""
}
