// What the quarter has gained and cost so far.
import ../rules/account { failures_in }
import ../rules/books { Books, charges_add_up }
import ../rules/services { Service }
import ../rules/team { Kind, Team }
import ./bank { Bank }
import ./calendar { quarter_start }
import ./crew { features_in_service }

// A feature that was rolled back isn't shipped, unless it has been put back. Each failed journey
// disappoints one customer.
pub data Score { shipped: Int, disappointed: Int, hours_frozen: Int }

pub fn of_team(team: Team) -> Score {
  Score {
    shipped: features_shipped(team),
    disappointed: team.account.between(quarter_start, team.account.hours.size).failures,
    hours_frozen: team.was_frozen[quarter_start..].count(was_frozen => was_frozen),
  }
}

fn features_shipped(team: Team) -> Int {
  released(team, :feature) - released(team, :rollback) + released(team, :undo)
}

// A team's features shipped are those in service now, less those that were as the quarter began.
pub proof fn ships_what_is_in_service(bank: Bank, service: Service) {
  spec team = bank.books.team(service)
  spec at_start =
    booked_before(team, :feature) - booked_before(team, :rollback) + booked_before(team, :undo)
  claim features_shipped(team) == features_in_service(bank.crew(service)) - at_start

  // Each release was booked either before the quarter or during it.
  prove every kind: Kind {
    team.count_of(kind) == booked_before(team, kind) + released(team, kind)
  }
}

spec fn booked_before(team: Team, kind: Kind) -> Int {
  team.releases.count(release => release.kind == kind and release.hour < quarter_start)
}

pub fn of_bank(books: Books) -> Score {
  require books.now() >= quarter_start

  // The teams' shares come to just the failures that the customers had, with none counted twice.
  claim result.disappointed == failures_in(books.customers.hours[quarter_start..])

  proof charges_add_up(books, quarter_start)
  scores = books.teams.map(of_team)
  Score {
    shipped: scores.sum(score => score.shipped),
    disappointed: scores.sum(score => score.disappointed),
    hours_frozen: scores.sum(score => score.hours_frozen),
  }
}

fn released(team: Team, kind: Kind) -> Int {
  team.releases.count(release => release.kind == kind and release.hour >= quarter_start)
}
