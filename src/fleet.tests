import random
import ./helpers { departure, hire, leave_over, shift_on }

const header = "driver,event,date,hours,through"

fn read_fleet(text: Str) -> List<Driver> {
  var reader = FleetReader.new()
  for line in text.lines() { reader.add_line(line) }
  reader.finish()
}

fn refusal_of(text: Str) -> Text {
  _ = read_fleet(text) catch e { return "{e}" }
  "accepted"
}

fn refusal(row: Text) -> Text { refusal_of("{header}\nana,hire,2027-01-04,,\n{row}") }

test "rows in any order are gathered by driver" {
  drivers = read_fleet("""
    {header}
    bo,departure,2027-02-01,,
    "Ana, Jr.",hire,2027-01-05,,
    bo, shift, 2027-01-04, 7.5,

    bo,protected_leave,2027-01-10,,2027-01-20
    bo,hire,2027-01-04,,
    """)
  expect drivers.map(driver => driver.name) == ["Ana, Jr.", "bo"]
  expect drivers[0].history == History.of([hire("2027-01-05")])
  expect drivers[1].history == History.of([
    hire("2027-01-04"),
    shift_on("2027-01-04", 7.5),
    leave_over("2027-01-10", "2027-01-20"),
    departure("2027-02-01"),
  ])
}

test "identical rows add up" {
  row = "ana,shift,2027-01-04,4,"
  drivers = read_fleet("{header}\nana,hire,2027-01-04,,\n{row}\n{row}")
  expect drivers[0].history.shifts.map(shift => shift.hours) == [4, 4]
}

test "look-alike names are reported before the contradictions that they cause" {
  row = each("Ana,hire,2027-01-04,,", "Ana,shift,2027-01-04,8,")
  expect read_fleet("{header}\nana,hire,2027-01-04,,\n{row}") fails :look_alikes("ana", "Ana")
}

test "a file needs a header, but no rows" {
  expect read_fleet(header).is_empty()
  expect read_fleet(each("", "ana,hire,2027-01-04")) fails :no_header
  expect read_fleet("ana,hire,2027-01-04,,\nana,shift,2027-01-04,8,") fails :no_header
  expect read_fleet("driver,event,date,hours\nana,hire,2027-01-04,") fails :no_header
}

test refusal {
  "ana,shift,2027-01-04,24,"                    => "accepted"
  "ana,shift,2027-01-04,7.5000,"                => "accepted"
  "ana,shift,2027-01-04,24.01,"                 => "line 3: hours must be 0 to 24"
  "ana,shift,2027-01-04,-1,"                    => "line 3: hours must be 0 to 24"
  "ana,shift,2027-01-04,7.999,"                 => "line 3: hours must be a number with at most 2 decimal places"
  "ana,shift,2027-02-30,8,"                     => "line 3: date must be a date, such as 2027-01-31"
  "ana,vacation,2027-01-04,,"                   => "line 3: event must be one of the allowed values (hire, shift, protected_leave, departure)"
  " ,hire,2027-01-04,,"                         => "line 3: driver can't be blank"
  "ana,shift,2027-01-04"                        => "line 3: a row has a different number of cells than the header"
  "\"ana,shift,2027-01-04,8,"                   => "line 3: a quote isn't closed on its line, and a cell can't have a line break"
  "ana,shift,2027-01-04,8\","                   => "line 3: an unquoted cell contains a quote"
  "ana,shift,2027-01-04,8,\rx"                  => "line 3: a CR isn't followed by an LF"
  "ana,shift,2027-01-04,,"                      => "line 3: a shift needs hours, and takes no through date"
  "ana,departure,2027-01-04,8,"                 => "line 3: a departure takes neither hours nor a through date"
  "bo,hire,2027-01-04,8,"                       => "line 3: {EventName.hire.usage}"
  "bo,hire,2027-01-04,,2027-01-05"              => "line 3: {EventName.hire.usage}"
  "ana,shift,2027-01-04,8,2027-01-05"           => "line 3: {EventName.shift.usage}"
  "ana,departure,2027-01-04,,2027-01-05"        => "line 3: {EventName.departure.usage}"
  "ana,protected_leave,2027-01-05,,2027-01-05"  => "accepted"
  "ana,protected_leave,2027-01-05,,"            => "line 3: {EventName.protected_leave.usage}"
  "ana,protected_leave,2027-01-05,8,2027-01-06" => "line 3: {EventName.protected_leave.usage}"
  "ana,protected_leave,2027-01-05,,2027-01-04"  => "line 3: {EventName.protected_leave.usage}"
  "anna,shift,2027-01-04,8,"                    => "driver anna: a shift while not employed, on 2027-01-04"
}

test "no line is lost inside another row, whatever its ignored cells hold" (seed: u64) {
  var rng = random.new(seed)
  cells: List<Str> = ["", "", "", "", "x", `"`, `"`, `"x`, `x"`, `""`, `"x, ""y"""`]
  endings: List<Str> = ["\n", "\n", "\r\n", "\n\n", "\r"]
  for _ in 0..100 {
    names = List.filled_by(1 + rng.below(3), at => "d{at}")
    var text = ""
    for line in ["{header}"] + names.map(name => "{name},hire,2027-01-04,,") {
      text.add("{cells[rng.below(cells.size)]},{line},{cells[rng.below(cells.size)]}")
      text.add(endings[rng.below(endings.size)])
    }

    drivers = read_fleet(text) catch _ { continue }
    expect drivers.map(driver => driver.name) == names
  }
}

test "a line break is refused in any quoted cell, and the same quotes without it are fine" {
  var rows: List<List<Text>> = [
    ["driver", "event", "date", "hours", "through", `note, ""free""`],
    ["ana", "hire", "2027-01-04", "", "", `airport, then ""depot""`],
    ["ana", "shift", "2027-01-04", "8", "", `""`],
  ]
  expect read_fleet(double_spaced(rows))[0].history
    == History.of([hire("2027-01-04"), shift_on("2027-01-04", 8)])

  at = each(0..3)
  rows[at][each(0..6)].add(each("\n", "\r\n", "\r", "\n\n"))
  expect read_fleet(double_spaced(rows)) fails :bad_row(line, reason)
    and line == 2 * (at + 1)
    and reason.contains("line break")
}

// Quotes every cell, and puts a blank line before each row.
fn double_spaced(rows: [List<Text>]) -> Text {
  rows.map(cells => "\n\"{cells.join(`","`)}\"\n").join("")
}

// Each list has spellings that look alike, and no two lists do. The last byte of à is a no-break
// space's too.
const spellings: List<List<Text>> = [
  ["ana", "Ana", "anA"],
  ["a na", "A Na"],
  ["a\u{a0}na"],
  ["ana\u{2003}"],
  ["zoë", "Zoë"],
  ["zoË", "ZOË"],
  ["là", "Là"],
]

test "a history is refused exactly when two of its names look alike, and none is merged" (
  seed: u64,
) {
  var rng = random.new(seed)
  margins: List<Str> = ["", "", " ", "\u{a0}", "\u{a0}\u{a0}", " \u{a0} \u{a0} "]
  for _ in 0..20 {
    var text = "{header}\n", person_of = Map<Text, Int>()
    for day in 10..12 + rng.below(4) {
      person = rng.below(spellings.size)
      cell = margins[rng.below(margins.size)]
        + spellings[person][rng.below(spellings[person].size)]
        + margins[rng.below(margins.size)]
      person_of[cell.trim()] = person
      text.add("{cell},hire,2027-01-{day},,\n{cell},departure,2027-01-{day},,\n")
    }

    if Set.of(person_of.values()).size == person_of.size {
      expect read_fleet(text).map(driver => driver.name) == person_of.keys().sorted()
    } else {
      message = refusal_of(text)
      expect message != "accepted"
      named = person_of.filter_map((name, person) => if message.contains("\"{name}\"") {
        some(person)
      } else {
        none
      })

      expect named is [first, second] and first == second
    }
  }
}
