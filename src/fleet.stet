// Reads every driver's history from CSV with the columns driver, event, date, hours and through.
import csv
import ./average { Shift, ShiftHours }
import ./calendar { Day, Span }
import ./history { Event, History, Inconsistent }

pub data Driver { name: Text, history: History }

pub type FleetError =
  | no_header
  | bad_row(line: Int, reason: Text)
  | bad_history(driver: Text, Inconsistent)

FleetError is Shown {
  fn text(self) -> Text {
    match self {
      :no_header => "the first line must name the columns: driver,event,date,hours,through"
      :bad_row(line, reason) => "line {line}: {reason}"
      :bad_history(driver, error) => "driver {driver}: {error}"
    }
  }
}

table EventName   | usage: Str {
  hire            | "a hire takes neither hours nor a through date"
  shift           | "a shift needs hours, and takes no through date"
  protected_leave | "protected leave needs a through date that isn't before its date, and takes no hours"
  departure       | "a departure takes neither hours nor a through date"
}

type Name = Text where not it.is_empty(), "can't be blank"

data Row { driver: Name, event: EventName, date: Day, hours: ShiftHours?, through: Day? }

Row is csv.Csv

// A cell that the event has no use for is refused, since ignoring it could drop hours or leave.
fn Row.to_event(self) -> Event? {
  match (@event, @hours, @through) {
    (:hire, none, none) => :hire(@date)
    (:shift, some(hours), none) => :shift(Shift { day: @date, hours })
    (:protected_leave, none, some(last)) if @date <= last =>
      :protected_leave(Span { first: @date, last })
    (:departure, none, none) => :departure(@date)
    else => none
  }
}

// Takes the CSV a line at a time, so that a large file needn't be held in memory.
pub unique type FleetReader { rows: csv.LineReader, events: Map<Text, List<Event>> }

pub fn FleetReader.new() -> FleetReader {
  FleetReader { rows: csv.named_line_reader(','), events: Map() }
}

pub fn FleetReader.add_line(edit self, line: [u8]) { @accept(@rows.add_line(line)) }

// Returns the drivers, sorted by name.
pub fn FleetReader.finish(take self) -> List<Driver> {
  @accept(@rows.end())
  @check_header()

  var drivers = List<Driver>()
  for name, events in take @events {
    history = History.of(events) catch e { fail FleetError.bad_history(name, e) }
    drivers.push(Driver { name, history })
  }

  drivers.sort_by(driver => driver.name[..])
  drivers
}

fn FleetReader.accept(edit self, progress: csv.LineResult) {
  match progress {
    :need_input => {}
    :invalid(kind) => fail FleetError.bad_row(@rows.error_line(), "{kind.message()}")
    :row => {
      if @events.is_empty() { @check_header() }
      row = @rows.decode<Row>(csv.RecordOptions { trim_cells: true }) catch e {
        hint = if e.hint.is_empty() { "" } else { " ({e.hint})" }
        fail FleetError.bad_row(e.line, "{e.column} {e.message}{hint}")
      }

      event = row.to_event() else fail FleetError.bad_row(@rows.line, row.event.usage)
      @events.get_or_insert(row.driver, []).push(event)
    }
  }
}

fn FleetReader.check_header(self) {
  if not csv.column_names<Row>().all(name => @rows.names.has(name)) { fail FleetError.no_header }
}
