// Reads every driver's history from CSV with the columns driver, event, date, hours and through.
import csv
import ./average { Shift, ShiftHours }
import ./calendar { Day, Span }
import ./history { Event, History, Inconsistent }

pub data Driver { name: Text, history: History }

pub type FleetError =
  | no_header
  | bad_row(line: Int, reason: Text)
  | look_alikes(first: Text, second: Text)
  | bad_history(driver: Text, Inconsistent)

FleetError is Shown {
  fn text(self) -> Text {
    match self {
      :no_header => "the first line must name the columns: driver,event,date,hours,through"
      :bad_row(line, reason) => "line {line}: {reason}"
      :look_alikes(first, second) =>
        "drivers \"{first}\" and \"{second}\" differ only in capitals, or in the spaces or"
          + " no-break spaces around them"
      :bad_history(driver, error) => "driver {driver}: {error}"
    }
  }
}

table EventName   | usage: Str {
  hire            | "a hire takes neither hours nor a through date"
  shift           | "a shift needs hours, and takes no through date"
  protected_leave | "protected leave needs a through date that isn't before its date, and takes no hours"
  departure       | "a departure takes neither hours nor a through date"
}

type Name = Text where not it.is_empty(), "can't be blank"

data Row { driver: Name, event: EventName, date: Day, hours: ShiftHours?, through: Day? }

Row is csv.Csv

// A cell that the event has no use for is refused, since ignoring it could drop hours or leave.
fn Row.to_event(self) -> Event? {
  match (@event, @hours, @through) {
    (:hire, none, none) => :hire(@date)
    (:shift, some(hours), none) => :shift(Shift { day: @date, hours })
    (:protected_leave, none, some(last)) if @date <= last =>
      :protected_leave(Span { first: @date, last })
    (:departure, none, none) => :departure(@date)
    else => none
  }
}

// Takes the CSV a line at a time, so that a large file needn't be held in memory.
pub unique type FleetReader { rows: csv.LineReader, events: Map<Text, List<Event>> }

pub fn FleetReader.new() -> FleetReader {
  FleetReader { rows: csv.named_line_reader(','), events: Map() }
}

// Takes a line without its ending. A row has to fit on one line, or two stray quotes could swallow
// the rows between them.
pub fn FleetReader.add_line(edit self, line: [u8]) {
  claim if succeeds { not @rows.is_mid_row() }

  match @rows.add_line(line) {
    :invalid(kind) => fail FleetError.bad_row(@rows.error_line(), "{kind.message()}")

    // A lone CR is a line break too, and the CSV reader only refuses one that's outside quotes.
    _ if @rows.is_mid_row() or line.has('\r') => fail FleetError.bad_row(
      @rows.line,
      "a quote isn't closed on its line, and a cell can't have a line break",
    )
    :need_input => {}
    :row => {
      // Every row adds an event or fails, so only the first finds none. The header is checked
      // before that row is read, or a missing column would be blamed on the row.
      is_first_row = @events.is_empty()
      if is_first_row { @check_header() }

      row = @rows.decode<Row>(csv.RecordOptions { trim_cells: true }) catch e {
        hint = if e.hint.is_empty() { "" } else { " ({e.hint})" }
        fail FleetError.bad_row(e.line, "{e.column} {e.message}{hint}")
      }

      event = row.to_event() else fail FleetError.bad_row(@rows.line, row.event.usage)
      @events.get_or_insert(row.driver, []).push(event)
    }
  }
}

// Returns the drivers, sorted by name.
pub fn FleetReader.finish(take self) -> List<Driver> {
  @check_header()  // A file with no rows hasn't had this check yet.

  // This comes first, since a misspelled name can also make a history contradict itself.
  check_names(@events.keys())

  var drivers = List<Driver>()
  for name, events in take @events {
    history = History.of(events) catch e { fail FleetError.bad_history(name, e) }
    drivers.push(Driver { name, history })
  }

  drivers.sort_by(driver => driver.name[..])
  drivers
}

fn FleetReader.check_header(self) {
  if not csv.column_names<Row>().all(name => @rows.names.has(name)) { fail FleetError.no_header }
}

// Two names that look alike may be one driver or two, so they're neither merged nor kept apart.
fn check_names(names: [Text]) {
  var by_look = Map<Text, Text>()
  for name in names {
    look = look_of(name)
    if by_look.get(look) is some(earlier) { fail FleetError.look_alikes(earlier, name) }
    by_look[look] = name
  }
}

// A name with A to Z lowered, and without the spaces and no-break spaces around it.
fn look_of(name: Str) -> Text {
  var rest = name
  while (rest.strip_prefix(" ") else rest.strip_prefix("\u{a0}")) is some(after) { rest = after }
  while (rest.strip_suffix(" ") else rest.strip_suffix("\u{a0}")) is some(before) { rest = before }
  rest.lower_ascii()
}
