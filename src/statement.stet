// Writes a fleet's coverage across a range of dates, as CSV.
import csv
import ./calendar { Day, Span }
import ./fleet { Driver }
import ./policy { Policy }
import ./timeline { Timeline }

// A header, and then the rows of each driver who has been hired by `today`.
pub fn to_csv(policy: Policy, drivers: [Driver], today: Day, range: Span) -> Text {
  var out = csv.Writer.for_programs(',', line_ending: :lf)
  out.write_row(["driver", "from", "through", "state"])
  for driver in drivers {
    timeline = Timeline.of(policy, driver.history, today) else continue
    write_stretches(edit out, driver.name, timeline, range)
  }

  out.take_text()
}

fn write_stretches(edit out: csv.Writer, name: Text, timeline: Timeline, range: Span) {
  if not timeline.is_employed_during(range) { return }
  for stretch in timeline.stretches(range) {
    out.write_row([name, "{stretch.days.first}", "{stretch.days.last}", stretch.state.name])
  }
}
