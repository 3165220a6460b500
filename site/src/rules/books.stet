// Every team's standing, beside the record of what the customers saw.
import ./account { Account, failures_in }
import ./allowance { Tally, Target }
import ./crossing { Crossing }
import ./services { Service }
import ./team { Kind, Release, Team, is_barred, updates_fault_free }

// `teams` is in Service's order, and `customers` counts whole journeys.
pub type Books { pub readonly teams: List<Team>, pub readonly customers: Account = Account() }
  claim @teams.size == Service.all.size
  claim every team in @teams { team.account.hours.size == @customers.hours.size }
  // In every hour, the teams were charged for just as many failures as the customers had.
  claim every hour, seen in @customers.hours {
    seen.failures == @teams.sum(team => team.account.hours[hour].failures)
  }

  // No operation rewrites a team's past, or books a feature or an undo for one that's over its
  // allowance.
  claim every method {
    every i, team in @teams {
      was = old @teams[i]
      keeps_history(was, team)
        and if was.is_frozen() or team.is_frozen() {
          team.count_of(:feature) == was.count_of(:feature)
            and team.count_of(:undo) == was.count_of(:undo)
        }
    }
  }

spec fn keeps_history(was: Team, now: Team) -> Bool {
  now.account.hours.starts_with(was.account.hours)
    and now.releases.starts_with(was.releases)
    and now.was_frozen.starts_with(was.was_frozen)
    and now.past_targets.starts_with(was.past_targets)
}

pub fn Books.new(targets: [Target]) -> Books {
  require targets.size == Service.all.size
  claim result.now() == 0
  claim every i, team in result.teams { team.target == targets[i] and team.releases.is_empty() }

  Books { teams: targets.map(target => Team(target)) }
}

pub fn Books.team(self, service: Service) -> read Team { @teams[Int(service)] }

// The time, as the number of hours that have been recorded.
pub fn Books.now(self) -> Size { @customers.hours.size }

// Whether this is what the customers saw of these journeys.
pub spec fn is_seen(seen: Tally, crossings: [Crossing]) -> Bool {
  seen.requests == crossings.sum(crossing => crossing.started)
    and seen.failures == crossings.sum(crossing => crossing.started - crossing.completed)
}

// Whether this is what the service at `position` was asked for in these journeys, and failed.
pub spec fn is_charge(charge: Tally, crossings: [Crossing], position: Int) -> Bool {
  require 0 <= position < Service.all.size

  charge.requests == crossings.sum(crossing => crossing.stops[position].requests)
    and charge.failures == crossings.sum(crossing => crossing.stops[position].failures)
}

// Whether a team has had one more hour recorded, and nothing else has happened to it.
spec fn is_an_hour_on(was: Team, now: Team) -> Bool {
  now.target == was.target
    and now.releases == was.releases
    and now.was_frozen == was.was_frozen + [was.is_frozen()]
    and now.past_targets == was.past_targets + [was.target]
}

// Whether nothing has changed, apart from this service's target and releases.
pub spec fn keeps_the_rest(was: Books, now: Books, service: Service) -> Bool {
  identical(now.customers, was.customers)
    and identical(now.team(service).account, was.team(service).account)
    and now.team(service).fault_free == was.team(service).fault_free
    and now.team(service).was_frozen == was.team(service).was_frozen
    and now.team(service).past_targets == was.team(service).past_targets
    and every i, team in now.teams { i == Int(service) or identical(team, was.teams[i]) }
}

// Records an hour in which these journeys were made. `had_fault` is in Service's order.
pub fn Books.record(edit self, crossings: [Crossing], had_fault: [Bool]) {
  require had_fault.size == Service.all.size
  spec hour_number = (old self).now()
  claim @now() == hour_number + 1 and @customers.hours[..hour_number] == old @customers.hours
  claim is_seen(@customers.hours[hour_number], crossings)
  claim every i, team in @teams { is_charge(team.account.hours[hour_number], crossings, i) }
  claim every i, team in @teams { is_an_hour_on(old @teams[i], team) }
  claim every i, team in @teams { updates_fault_free(old @teams[i], team, had_fault[i]) }

  hour = add_up(crossings)
  spec before = @teams
  @customers.record(hour.seen)
  for i in 0..@teams.size {
    invariant every j in 0..i {
      @teams[j].account.hours == before[j].account.hours + [hour.charges[j]]
        and is_an_hour_on(before[j], @teams[j])
        and updates_fault_free(before[j], @teams[j], had_fault[j])
    }

    @teams[i].record(hour.charges[i], had_fault: had_fault[i])
  }
}

// Returns false if the target is refused.
pub fn Books.set_target(edit self, service: Service, target: Target) -> Bool {
  claim result == not is_barred((old self).team(service), target)
  claim if result { @team(service).target == target } else { identical(self, old self) }
  claim @team(service).releases == (old self).team(service).releases
  claim keeps_the_rest(old self, self, service)

  @teams[Int(service)].set_target(target)
}

// Returns false if the release is refused.
pub fn Books.release(edit self, service: Service, kind: Kind, title: Str) -> Bool {
  spec was = (old self).team(service)
  claim result == (kind is :fix | :hardening | :rollback or not was.is_frozen())
  claim if result {
    @team(service).releases
      == was.releases + [Release { hour: @now(), kind, title, target: was.target }]
  } else {
    identical(self, old self)
  }

  claim @team(service).target == was.target
  claim keeps_the_rest(old self, self, service)

  @teams[Int(service)].release(kind, title)
}

// An hour as the customers saw it, and as each service is charged for it.
data Hour { seen: Tally, charges: List<Tally> }

fn add_up(crossings: [Crossing]) -> Hour {
  claim result.charges.size == Service.all.size
  claim every i, charge in result.charges { is_charge(charge, crossings, i) }
  claim is_seen(result.seen, crossings)
  claim result.seen.failures == result.charges.sum(charge => charge.failures)

  var seen = Tally {}, charges = List.filled(Service.all.size, Tally {})
  for crossing in crossings {
    seen = seen.plus(crossing.overall())
    charges = List.filled_by(charges.size, i => charges[i].plus(crossing.stops[i]))
  }

  Hour { seen, charges }
}

// Over any stretch up to now, the teams were charged for just as many failures as the customers
// had.
pub proof fn charges_add_up(books: Books, from: Int) {
  require 0 <= from <= books.now()
  decreases books.now() - from
  claim failures_in(books.customers.hours[from..])
    == books.teams.sum(team => failures_in(team.account.hours[from..]))

  if from < books.now() { charges_add_up(books, from + 1) }
}
