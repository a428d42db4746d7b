// Writes standings as tables for people to read.
import unicode
import ./calendar { Day }
import ./fleet { Driver }
import ./policy { Policy }
import ./standing { Standing, Status }

// One row for each driver who has been hired by `today`.
pub fn roster(policy: Policy, drivers: [Driver], today: Day) -> Text {
  var rows: List<List<Text>> = [["Driver", "Standing", "Offer coverage", "Hours needed"]]
  for driver in drivers {
    standing = Standing.of(policy, driver.history, today) else continue
    rows.push([
      driver.name,
      status_text(standing.status),
      offers_text(standing),
      needed_text(standing),
    ])
  }

  unicode.format_table(rows, [])
}

fn status_text(status: Status) -> Text {
  match status {
    :eligible(through) => "eligible through {through}"
    :not_eligible(through) => "not eligible through {through}"
    :departed(last_day) => "departed on {last_day}"
  }
}

fn offers_text(standing: Standing) -> Text { listed(standing.offers.map(offer => "{offer}")) }

fn needed_text(standing: Standing) -> Text {
  var targets = List<Text>()
  for outcome in standing.outcomes {
    if outcome.verdict is :open(needed) { targets.push("{needed} in {outcome.period.measured}") }
  }

  listed(targets)
}

fn listed(items: [Text]) -> Text {
  if items.is_empty() { "-" } else { items.join("; ") }
}
