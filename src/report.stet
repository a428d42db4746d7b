// Writes standings as tables for people to read.
import unicode
import ./calendar { Day }
import ./fleet { Driver }
import ./policy { Policy }
import ./standing { Outcome, Standing, Status, Verdict }

// One row for each driver who has been hired by `today`.
pub fn roster(policy: Policy, drivers: [Driver], today: Day) -> Text {
  var rows = List<List<Text>>()
  for driver in drivers {
    standing = Standing.of(policy, driver.history, today) else continue
    rows.push(roster_row(driver.name, standing))
  }

  roster_table(rows)
}

// One driver's row of the roster, and then the periods behind it. It's none if they haven't been
// hired by `today`.
pub fn explanation(policy: Policy, driver: Driver, today: Day) -> Text? {
  standing = try Standing.of(policy, driver.history, today)
  "{roster_table([roster_row(driver.name, standing)])}\n{periods_table(standing.outcomes)}"
}

fn roster_table(take rows: List<List<Text>>) -> Text {
  rows.insert(0, ["Driver", "Standing", "Offer coverage", "Hours needed"])
  unicode.format_table(rows, [])
}

fn roster_row(name: Text, standing: Standing) -> List<Text> {
  [name, status_text(standing.status), offers_text(standing), needed_text(standing)]
}

fn periods_table(outcomes: [Outcome]) -> Text {
  var rows: List<List<Text>> = [
    ["Period", "Measured", "Hours", "Leave days", "Weekly", "Result", "Locks in"],
  ]
  for outcome in outcomes { rows.push(outcome_row(outcome)) }

  unicode.format_table(rows, [:left, :left, :right, :right, :right])
}

fn outcome_row(outcome: Outcome) -> List<Text> {
  period = outcome.period

  // An open period's average would mislead, since its days to come have no hours yet.
  weekly = if outcome.verdict is :open(_) { none } else { outcome.average.weekly() }
  [
    period.kind.name,
    "{period.measured}",
    "{outcome.average.hours}",
    "{period.measured.days() - outcome.average.days}",
    weekly.map(hours => "{hours}") else "-",
    verdict_text(outcome.verdict),
    "{period.locked}",
  ]
}

fn verdict_text(verdict: Verdict) -> Text {
  match verdict {
    :qualified => "qualified"
    :fell_short => "fell short"
    :open(needed) => "needs {needed}"
  }
}

fn status_text(status: Status) -> Text {
  match status {
    :eligible(through) => "eligible through {through}"
    :not_eligible(through) => "not eligible through {through}"
    :departed(last_day) => "departed on {last_day}"
  }
}

fn offers_text(standing: Standing) -> Text { listed(standing.offers.map(offer => "{offer}")) }

fn needed_text(standing: Standing) -> Text {
  var targets = List<Text>()
  for outcome in standing.outcomes {
    if outcome.verdict is :open(needed) { targets.push("{needed} in {outcome.period.measured}") }
  }

  listed(targets)
}

fn listed(items: [Text]) -> Text {
  if items.is_empty() { "-" } else { items.join("; ") }
}
