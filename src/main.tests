// The helpers that run the real main on a simulated machine, and then the tests of its command line
// and of failed reads and writes. Its other tests are in command/, with a file for each subject.
// The helpers that build events, rows and policies are in helpers.tests.
import server/scenarios { CommandResult, run_command, start_command, write_file }
import ./average { Hours }
import ./helpers { hire, hours_from, rows_of }
import ./history { Event }

pub const demo_policy: [u8] = embed "../demo/policy.json"
pub const demo_history: [u8] = embed "../demo/history.csv"
pub const demo = "policy.json history.csv --on 2027-02-10"
pub const in_march = "policy.json history.csv --on 2027-03-15"

// Runs a scene on a machine that has the demo's files, as policy.json and history.csv.
pub fn with_tool(scene: fn()) {
  scenarios.run(
    main,
    autostart: false,
    files: [("policy.json", demo_policy), ("history.csv", demo_history)],
    scene,
  )
}

pub fn write_policy(contents: [u8]) { write_file("policy.json", contents) }

// If there are `notes`, the file has one more column, which begins with them.
pub fn write_history(rows: [Text], notes: [Str] = []) {
  var lines: List<Text> = ["driver,event,date,hours,through"] + rows
  if not notes.is_empty() {
    for at, edit line in lines {
      line.add(if at == 0 { ",note" } else { ",{notes.get(at - 1) else ""}" })
    }
  }

  write_file("history.csv", "{lines.join("\n")}\n")
}

// A hire on 2027-02-01, and just these hours in February. At 30 a week, that month takes 120.
pub fn first_month(hours: Hours) -> List<Event> {
  [hire("2027-02-01")] + hours_from("2027-02-01", hours)
}

pub fn printed(lines: Str) -> CommandResult { CommandResult { stdout: "{lines}\n" } }

pub fn failure(exit_code: u8, message: Str) -> CommandResult {
  CommandResult { exit_code, stderr: "benefits: {message}\n" }
}

test "a missing file or date exits with 2" with scenarios {
  with_tool(() => {
    expect run_command("x history.csv --on 2027-02-10") == failure(2, "x: no such file or folder")
    expect run_command("policy.json x --on 2027-02-10") == failure(2, "x: no such file or folder")
    expect run_command("policy.json history.csv").exit_code == 2
    expect run_command("--help").stdout.contains("usage")
  })
}

test "an option that's given twice is a wrong command line, even with the same value"
    with scenarios {
  (name, first, again) = each(
    ("--driver", " ana", " ben"),
    ("--driver", " ana", "=ana"),
    ("--on", " 2027-03-15", " 2027-03-15"),
    ("--from", " 2027-03-01", " 2027-03-02"),
    ("--to", " 2027-03-31", " 2027-03-31"),
    ("--changes", "", ""),
    ("--months", "", ""),
    ("--help", "", ""),
  )
  others = ["--on 2027-03-15", "--from 2027-03-01", "--to 2027-03-31", "--changes"].filter(
    option => not option.starts_with(name)
  )
  with_tool(() => {
    write_history(rows_of("ana", first_month(120)) + rows_of("ben", first_month(120)))
    expect run_command("{name}{first} policy.json history.csv {others.join(" ")} {name}{again}")
      == failure(2, "{name} was given twice")
  })
}

test "a value or a file that's spelled like an option isn't a repeat" with scenarios {
  with_tool(() => {
    expect run_command("{demo} --driver=--on") == failure(1, "no driver is named --on")
    write_file("--on", demo_history)
    expect run_command("--on 2027-02-10 -- policy.json --on") == run_command(demo)
  })
}

test "a failed read or write never passes for a whole roster or statement" with scenarios {
  with_tool(() => {
    command = "{demo} {each("", "--from 2027-01-01 --to 2027-12-31")}"
    whole = run_command(command)
    simulate(() => {
      result = run_command(command)
      match result.exit_code {
        2 => expect result.stdout.is_empty()
        3 => expect result.stderr.starts_with("benefits: the output is incomplete: ")
        137 => expect whole.stdout.starts_with(result.stdout)  // The simulation killed it.
        else => expect result == whole
      }
    })
  })
}

test "a reader that goes away ends the tool with 141" with scenarios {
  with_tool(() => {
    process = start_command(demo)
    process.close_output()
    expect process.wait_for_exit(1m) == 141
  })
}
