// Every team's standing, beside the record of what the customers saw.
import ./account { Account }
import ./allowance { Tally, Target }
import ./crossing { Crossing }
import ./services { Service }
import ./team { Kind, Team }

// `teams` is in Service's order, and `customers` counts whole journeys.
pub type Books { pub readonly teams: List<Team>, pub readonly customers: Account = Account() }
  claim @teams.size == Service.all.size
  claim every team in @teams { team.account.hours.size == @customers.hours.size }
  // In every hour, the teams were charged for just as many failures as the customers had.
  claim every hour, seen in @customers.hours {
    seen.failures == @teams.sum(team => team.account.hours[hour].failures)
  }

pub fn Books.new(targets: [Target]) -> Books {
  require targets.size == Service.all.size

  Books { teams: targets.map(target => Team(target)) }
}

pub fn Books.team(self, service: Service) -> read Team { @teams[Int(service)] }

// The time, as the number of hours that have been recorded.
pub fn Books.now(self) -> Size { @customers.hours.size }

// Records an hour in which these journeys were made.
pub fn Books.record(edit self, crossings: [Crossing]) {
  claim every i, team in @teams {
    team.account.hours == old @teams[i].account.hours + [add_up(crossings).charges[i]]
  }

  claim @customers.hours == old @customers.hours + [add_up(crossings).seen]

  hour = add_up(crossings)
  spec before = @teams
  @customers.record(hour.seen)
  for i in 0..@teams.size {
    invariant every j in 0..i {
      @teams[j].account.hours == before[j].account.hours + [hour.charges[j]]
    }

    @teams[i].record(hour.charges[i])
  }
}

pub fn Books.set_target(edit self, service: Service, target: Target) {
  @teams[Int(service)].set_target(target)
}

// Returns false if the release is refused.
pub fn Books.release(edit self, service: Service, kind: Kind, title: Str) -> Bool {
  claim result == (kind != :feature or not (old self).team(service).is_frozen())

  @teams[Int(service)].release(kind, title)
}

// An hour as the customers saw it, and as each service is charged for it.
data Hour { seen: Tally, charges: List<Tally> }

fn add_up(crossings: [Crossing]) -> Hour {
  claim result.charges.size == Service.all.size
  claim every i, charge in result.charges {
    charge.requests == crossings.sum(crossing => crossing.stops[i].requests)
      and charge.failures == crossings.sum(crossing => crossing.stops[i].failures)
  }

  claim result.seen.requests == crossings.sum(crossing => crossing.started)
  claim result.seen.failures == crossings.sum(crossing => crossing.started - crossing.completed)
  claim result.seen.failures == result.charges.sum(charge => charge.failures)

  var seen = Tally {}, charges = List.filled(Service.all.size, Tally {})
  for crossing in crossings {
    seen = seen.plus(crossing.overall())
    charges = List.filled_by(charges.size, i => charges[i].plus(crossing.stops[i]))
  }

  Hour { seen, charges }
}
