// What a team's chart shows: the last month and the next, with times in hours from now.
import ../rules/account { hours_in_month }
import ../rules/allowance { Tally, Target }
import ../rules/forecast { Forecast }
import ../rules/team { Team }
import ./scale { Scale }

pub data Span { from: Int, to: Int }

// The part of a calendar day that's still in the rolling month.
pub data Day { hours: Span, failures: Int }

// `months` has the rolling month at each hour, from a month ago to `end`. That's a month ahead,
// unless a fault has put the thaw a few hours beyond it.
pub type Timeline {
  pub readonly now: Int,
  pub readonly end: Int,
  pub readonly scale: Scale,
  pub readonly days: List<Day>,
  pub readonly freezes: List<Span>,
  pub readonly is_frozen: Bool,
  pub readonly thaws_in: Size?,
  target: Target,
  months: List<Tally>,
}

pub fn Timeline.new(team: Team, forecast: Forecast) -> Timeline {
  (now, target) = (team.account.hours.size, team.target)
  start = now - hours_in_month
  thaws_in = if team.is_frozen() { forecast.turns_in } else { none }
  end = max(hours_in_month, thaws_in else 0)
  months = List.filled_by(hours_in_month, i => team.account.month_at(start + i))
    + forecast.months[..end + 1]
  highest = months.map(month => max(month.failures, month.allowance(target))).max() else 0

  // Past freezes are the ones that really happened, under the target of their time.
  frozen_hours = team.was_frozen[start..] + forecast.months[..end].map(it => it.is_over(target))
  Timeline {
    now,
    end,
    scale: Scale(highest),
    days: days_of(team),
    freezes: runs(frozen_hours),
    is_frozen: team.is_frozen(),
    thaws_in,
    target,
    months,
  }
}

pub fn Timeline.failures_at(self, offset: Int) -> Int { @months[hours_in_month + offset].failures }

pub fn Timeline.allowance_at(self, offset: Int) -> Int {
  @months[hours_in_month + offset].allowance(@target)
}

fn days_of(team: Team) -> List<Day> {
  now = team.account.hours.size
  var days = List<Day>(), from = now - hours_in_month
  while from < now {
    to = min((from / 24 + 1) * 24, now)
    days.push(Day {
      hours: Span { from: from - now, to: to - now },
      failures: team.account.between(from, to).failures,
    })

    from = to
  }

  days
}

// The stretches that are true, where the first hour is a month ago.
fn runs(hours: [Bool]) -> List<Span> {
  var spans = List<Span>()
  for i, is_on in hours {
    if not is_on { continue }

    offset = i - hours_in_month
    if i > 0 and hours[i - 1] {
      spans[spans.size - 1].to += 1
    } else {
      spans.push(Span { from: offset, to: offset + 1 })
    }
  }

  spans
}
