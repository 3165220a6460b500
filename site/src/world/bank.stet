// One simulated bank: its books, its crews, and the news of what has happened to them.
import ../rules/account { hours_in_month }
import ../rules/allowance { Target }
import ../rules/books { Books, is_charge, is_seen, keeps_the_rest }
import ../rules/crossing { Crossing, cross }
import ../rules/forecast { Basis, Forecast }
import ../rules/price
import ../rules/services { Journey, Service }
import ../rules/standing_rule { Rule }
import ../rules/team { Kind, has_kept_target, is_barred, updates_fault_free }
import ./calendar
import ./crew {
  Crew, Fault, features_in_service, features_out, has_offer, has_only_repairs, is_put_back,
}
import ./weather { Weather }

// What the reliability lead can do to a service.
pub type Order =
  | set_target(Target)
  | release_now
  | roll_back
  | cause_outage
  | set_rule(Rule)
  | undo_rollback

// A fault names the feature that caused it, unless it's an outage.
pub type Event =
  | released(Kind, Text)
  | fault(Text?)
  | froze
  | thawed
  | new_target(Target)
  | new_rule(Rule)

// `by_rule` is the standing rule that made a rollback.
pub data News { hour: Int, service: Service, event: Event, by_rule: Rule? = none }

// How much of a team's standing is in the news already.
data Reported { releases: Size = 0, is_frozen: Bool = false }

pub type Bank {
  pub readonly books: Books,
  // The latest hour's journeys, in Journey's order.
  pub readonly crossings: List<Crossing> = [],
  pub readonly news: List<News> = [],
  pub readonly crews: List<Crew>,
  // Each team's standing rule, in Service's order.
  pub readonly rules: List<Rule> = List.filled(Service.all.size, Rule.ask_me),
  reported: List<Reported> = List.filled(Service.all.size, Reported {}),
}
  claim @crews.size == Service.all.size and @rules.size == Service.all.size
  claim every i, crew in @crews { crew.service == Service.all[i] }
  // The features that have reached a service are just the ones that the books let through.
  claim every i, crew in @crews { features_out(crew) == @books.teams[i].count_of(:feature) }
  // However often they're rolled back and put back, the books count just those that are in service.
  claim every i, crew in @crews {
    team = @books.teams[i]
    features_in_service(crew)
      == team.count_of(:feature) - team.count_of(:rollback) + team.count_of(:undo)
  }
  claim every crew in @crews {
    every rollback in crew.rollbacks { rollback.hour <= @books.now() }
  }
  claim every method {
    every i, crew in @crews { crew.seed == old @crews[i].seed }
  }
  claim every method { keeps_freezes(old self, self) }

// Whatever the hour or the order, a team that ends it frozen has had nothing but repairs.
pub spec fn keeps_freezes(was: Bank, now: Bank) -> Bool {
  every i, team in now.books.teams {
    if team.is_frozen() { has_only_repairs(was.crews[i], now.crews[i]) }
  }
}

pub table opening_target(service: Service) -> Target {
  :gateway or :identity or :ledger => :t99_9
  :payments or :cards or :fraud    => :t99_8
}

// A bank at the start of the quarter, with its history behind it.
pub fn Bank.new(seed: Int) -> Bank {
  claim result.books.now() == calendar.quarter_start
  claim every crew in result.crews { crew.seed == seed }
  claim every rule in result.rules { rule == :ask_me }
  claim every i, team in result.books.teams {
    team.target == opening_target(Service.all[i])
      and team.count_of(:rollback) == 0
      and has_kept_target(team)
  }

  var bank = Bank {
    books: Books(Service.all.map(opening_target)),
    crews: Service.all.map(service => Crew(seed, service)),
  }

  // The crews start once there's a whole month to judge them by.
  for hour in 0..hours_in_month { bank.serve_customers(Weather(seed, hour)) }
  for hour in hours_in_month..calendar.quarter_start { bank.advance(Weather(seed, hour)) }
  bank
}

pub fn Bank.crew(self, service: Service) -> read Crew { @crews[Int(service)] }

pub fn Bank.rule(self, service: Service) -> Rule { @rules[Int(service)] }

pub fn Bank.known_faults(self, service: Service) -> List<Fault> {
  @crew(service).faults.filter(fault => fault.is_known(@books.now()))
}

// The known fault that a rollback would end.
pub fn Bank.fault_to_roll_back(self, service: Service) -> read Fault? {
  crew = @crew(service)
  crew.faults[try crew.next_to_roll_back(@books.now())]
}

fn Bank.basis(self, service: Service) -> Basis {
  Basis(@books.team(service), @crew(service).plans(@books.now()))
}

// The one forecast that a team's card, headline and chart all show.
pub fn Bank.forecast(self, service: Service) -> Forecast { @basis(service).forecast() }

// The customers that a known fault would disappoint before its fix.
pub fn Bank.disappointed_by_waiting(self, service: Service, fault: Fault) -> Int {
  price.disappointed(@books.team(service).account, fault.as_known(@books.now()))
}

// The hours of the coming month that a team's forecast has it frozen for.
pub fn Bank.frozen_by_waiting(self, service: Service) -> Size {
  claim result
    == @forecast(service).months[..720].count(month => month.is_over(@books.team(service).target))

  price.hours_frozen(@basis(service))
}

// The same after a rollback, or none if there's nothing to roll back.
pub fn Bank.frozen_by_rollback(self, service: Service) -> Size? {
  claim (result is not none) == can_obey(self, service, :roll_back)

  plans = try @crew(service).plans_after_rollback(@books.now())
  price.hours_frozen(Basis(@books.team(service), plans))
}

// The first service with a fault that came to light in the latest hour, and that no rule covers.
pub fn Bank.newly_paging(self) -> Service? {
  Service.all.first_where(
    service => @new_faults(service).any(fault => fault.feature is none or @rule(service) == :ask_me)
  )
}

fn Bank.new_faults(self, service: Service) -> List<Fault> {
  @crew(service).faults.filter(fault => fault.began == @books.now() - 1)
}

// Whether an hour has passed in which each journey was made once, each service failed at its own
// crew's rate, and the books were given just what happened.
pub spec fn is_served(was: Bank, now: Bank, weather: Weather) -> Bool {
  hour = was.books.now()
  now.books.now() == hour + 1
    and now.books.customers.hours[..hour] == was.books.customers.hours
    and is_seen(now.books.customers.hours[hour], now.crossings)
    and now.crossings.size == Journey.all.size
    and every i, crossing in now.crossings {
      crossing.journey == Journey.all[i]
        and crossing.started == weather.arrivals_of(Journey.all[i])
        and fails_at_own_rates(crossing, was, weather)
    }
    and every i, team in now.books.teams {
      team.account.hours[..hour] == was.books.teams[i].account.hours
        and team.past_targets == was.books.teams[i].past_targets + [was.books.teams[i].target]
        and is_charge(team.account.hours[hour], now.crossings, i)
        and updates_fault_free(was.books.teams[i], team, not was.crews[i].faults.is_empty())
    }
}

spec fn fails_at_own_rates(crossing: Crossing, bank: Bank, weather: Weather) -> Bool {
  every i, stop in crossing.stops {
    health = weather.health_of(Service.all[i], bank.crews[i].failure_rate())
    stop.failures == (stop.requests * health.failure_rate + health.luck) / 1_000_000
  }
}

// Whether all that's recorded of the hours that have passed is as it was.
pub spec fn keeps_the_hours(was: Bank, now: Bank) -> Bool {
  identical(now.crossings, was.crossings)
    and identical(now.books.customers, was.books.customers)
    and every i, team in now.books.teams {
      identical(team.account, was.books.teams[i].account)
        and team.fault_free == was.books.teams[i].fault_free
        and team.past_targets == was.books.teams[i].past_targets
    }
}

// Passes an hour.
pub fn Bank.advance(edit self, weather: Weather) {
  claim is_served(old self, self, weather)

  // An hour with a fault or an outage, known or not, never joins those that make the usual rate.
  claim every i, team in @books.teams {
    old @crews[i].faults.is_empty() or team.fault_free == old @books.teams[i].fault_free
  }

  // No fix is overdue, even in a freeze.
  claim every crew in @crews {
    every fault in crew.faults { fault.fixed_at > @books.now() }
  }

  // The crews change no target and no rule, and roll nothing back.
  claim @rules == old @rules
  claim every i, team in @books.teams {
    was = old @books.teams[i]
    team.target == was.target and team.count_of(:rollback) == was.count_of(:rollback)
  }

  @serve_customers(weather)
  spec served = self
  for service in Service.all {
    invariant keeps_the_hours(served, self)

    for fault in @new_faults(service) { @announce(service, :fault(fault.feature?.title)) }
    @crews[Int(service)].work(edit @books)
    @report_standing(service, by_rule: none)
  }
}

// Whether an order can be carried out. A freeze never holds up a rollback, but does an undo.
pub spec fn can_obey(bank: Bank, service: Service, order: Order) -> Bool {
  (team, crew) = (bank.books.team(service), bank.crew(service))
  match order {
    :set_target(target) => target != team.target and not is_barred(team, target)
    :release_now => not crew.waiting.is_empty() and not team.is_frozen()
    :roll_back =>
      crew.faults.any(fault => fault.feature is not none and fault.began < bank.books.now())
    :cause_outage => not crew.has_outage()
    :set_rule(rule) => rule != bank.rule(service)
    :undo_rollback => not team.is_frozen() and has_offer(crew, bank.books.now())
  }
}

// Whether this order has been carried out, on this service.
pub spec fn is_carried_out(was: Bank, now: Bank, service: Service, order: Order) -> Bool {
  match order {
    :set_target(target) => now.books.team(service).target == target
    :release_now => not was.crew(service).waiting.is_empty()
      and now.crew(service).waiting == was.crew(service).waiting[1..]
    :roll_back => now.crew(service).faults.size == was.crew(service).faults.size - 1
    :cause_outage => now.crew(service).has_outage()
    :set_rule(rule) => now.rule(service) == rule
    :undo_rollback => is_put_back(was.crew(service), now.crew(service), now.books.now())
      and now.crew(service).faults.last() is some(fault)
      and fault.began < now.books.now()
  }
}

// Returns false if the order can't be carried out. A new rule doesn't act until `follow_rule`.
// The order is the lead's, unless `by_rule` names the standing rule that gives it.
pub fn Bank.obey(edit self, service: Service, order: Order, by_rule: Rule? = none) -> Bool {
  claim result == can_obey(old self, service, order)
  claim if result { is_carried_out(old self, self, service, order) }

  // A new target releases nothing.
  claim if order is :set_target(_) {
    @books.team(service).releases == (old @books).team(service).releases
  }

  // No other order lets a feature out.
  claim result and order is :release_now | :undo_rollback
    or has_only_repairs((old self).crew(service), @crew(service))

  // An undo is booked as one, so a bond sees it. No other order is.
  claim @books.team(service).count_of(:undo)
    == (old @books).team(service).count_of(:undo)
      + if result and order == :undo_rollback { 1 } else { 0 }

  // An order takes no time, and touches no other team.
  claim keeps_the_rest(old @books, @books, service) and identical(@crossings, old @crossings)
  claim every i, crew in @crews { i == Int(service) or identical(crew, old @crews[i]) }
  claim @books.team(service).target
    == if result and order is :set_target(target) {
      target
    } else {
      (old @books).team(service).target
    }

  claim @books.team(service).count_of(:rollback)
    == (old @books).team(service).count_of(:rollback)
      + if result and order == :roll_back { 1 } else { 0 }
  claim result or identical(@books, old @books) and identical(@crews, old @crews)
  claim every i, rule in @rules {
    rule == if i == Int(service) and order is :set_rule(chosen) { chosen } else { old @rules[i] }
  }

  is_done = match order {
    :set_target(target) => @set_target(service, target)
    :release_now => @crews[Int(service)].release_feature(edit @books)
    :roll_back => @crews[Int(service)].roll_back(edit @books)
    :cause_outage => @crews[Int(service)].start_outage(@books.now())
    :set_rule(rule) => @set_rule(service, rule)
    :undo_rollback => @crews[Int(service)].undo_rollback(edit @books)
  }

  @report_standing(service, by_rule)
  is_done
}

// The time frozen that's quoted for a rollback is what the forecast gives just after it. A claim
// can't give an order, so this does, and nothing calls it.
pub fn keeps_its_quote(bank: Bank, service: Service) -> Bool {
  claim result

  quote = bank.frozen_by_rollback(service)
  var after = copy bank
  if not after.obey(service, :roll_back) { return quote is none }
  quote == some(after.frozen_by_waiting(service))
}

fn Bank.set_target(edit self, service: Service, target: Target) -> Bool {
  if @books.team(service).target == target or not @books.set_target(service, target) {
    return false
  }

  @announce(service, :new_target(target))
  true
}

fn Bank.set_rule(edit self, service: Service, rule: Rule) -> Bool {
  if @rule(service) == rule { return false }

  @rules[Int(service)] = rule
  @announce(service, :new_rule(rule))
  true
}

// Whether a team's rule would roll back its newest faulty feature now.
pub fn Bank.is_rollback_due(self, service: Service) -> Bool {
  claim result
    == (can_obey(self, service, :roll_back) and match @rule(service) {
      :ask_me | :wait_for_fix => false
      :save_frozen_time =>
        @frozen_by_rollback(service) is some(hours) and hours < @frozen_by_waiting(service)
      :always_roll_back => true
    })

  match @rule(service) {
    :ask_me | :wait_for_fix => false
    :save_frozen_time =>
      @frozen_by_rollback(service) is some(hours) and hours < @frozen_by_waiting(service)
    :always_roll_back => @crew(service).next_to_roll_back(@books.now()) is not none
  }
}

// A rule acts only by giving the order that the lead's own button gives.
pub fn Bank.follow_rule(edit self, service: Service) {
  claim before Bank.obey(bank, team, order, by_rule) {
    team == service
      and order == :roll_back
      and by_rule == bank.rule(service)
      and bank.is_rollback_due(service)
  }

  // It stops at the first feature that it leaves, and does nothing if that's the newest.
  claim not @is_rollback_due(service)
  claim (old self).is_rollback_due(service) or identical(self, old self)
  claim if @rule(service) is :ask_me | :wait_for_fix { identical(self, old self) }

  // No outage ends, nor any fault that hasn't come to light.
  claim every fault in (old self).crew(service).faults {
    if fault.feature is none or fault.began >= @books.now() { @crew(service).faults.has(fault) }
  }

  // It takes no time, lets no feature out, and touches no target, no rule and no other team.
  claim keeps_the_rest(old @books, @books, service) and identical(@crossings, old @crossings)
  claim @books.team(service).target == (old @books).team(service).target and @rules == old @rules
  claim has_only_repairs((old self).crew(service), @crew(service))
  claim every i, crew in @crews { i == Int(service) or identical(crew, old @crews[i]) }

  while @is_rollback_due(service) {
    invariant every i, crew in @crews { i == Int(service) or identical(crew, old @crews[i]) }
    invariant keeps_the_rest(old @books, @books, service) and @rules == old @rules
    invariant every fault in (old self).crew(service).faults {
      if fault.feature is none or fault.began >= @books.now() { @crew(service).faults.has(fault) }
    }

    _ = @obey(service, :roll_back, by_rule: @rule(service))
  }
}

fn Bank.serve_customers(edit self, weather: Weather) {
  claim is_served(old self, self, weather)

  health = Service.all.map(service => weather.health_of(service, @crew(service).failure_rate()))
  @crossings = Journey.all.map(journey => cross(journey, weather.arrivals_of(journey), health))
  @books.record(@crossings, @crews.map(crew => not crew.faults.is_empty()))
}

// Puts in the news what has changed for a team since it was last reported. A freeze or a thaw comes
// first, since that decided what the team could release.
fn Bank.report_standing(edit self, service: Service, by_rule: Rule?) {
  was = copy @reported[Int(service)]
  now = Reported {
    releases: @books.team(service).releases.size,
    is_frozen: @books.team(service).is_frozen(),
  }

  @reported[Int(service)] = now

  if now.is_frozen != was.is_frozen {
    @announce(service, if now.is_frozen { :froze } else { :thawed })
  }

  for number in was.releases..now.releases {
    release = copy @books.team(service).releases[number]
    @announce(service, :released(release.kind, release.title), by_rule: by_rule)
  }
}

fn Bank.announce(edit self, service: Service, take event: Event, by_rule: Rule? = none) {
  @news.push(News { hour: @books.now(), service, event, by_rule })
}
