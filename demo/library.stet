// Uses the library directly: a driver works through January, and then stops.
import benefits { Day, Event, History, Policy, Shift, Standing }
import json

const policy_json: [u8] = embed "policy.json"

fn on(text: Str) -> Day { Day.read(text) else panic("the demo's dates are real") }

fn main() {
  var events: List<Event> = [:hire(on("2027-01-01"))]
  for day in on("2027-01-01")..=on("2027-01-31") { events.push(:shift(Shift { day, hours: 4.5 })) }

  policy = json.decode_strict<Policy>(policy_json)
  standing = Standing.of(policy, History.of(events), on("2027-04-15")) else return
  if standing.status is :eligible(through) { Console.print("covered through {through}") }
  for outcome in standing.outcomes {
    if outcome.verdict is :open(needed) {
      Console.print("needs {needed} hours in {outcome.period.measured}")
    }
  }
}
