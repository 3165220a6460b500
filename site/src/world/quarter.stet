// The quarter being played: the lead's own bank, beside copies of it that keep other targets.
import json { Json }
import ../rules/allowance { Target }
import ../rules/books { keeps_the_rest }
import ../rules/services { Service }
import ../rules/team { has_kept_target }
import ./bank {
  Bank, Order, can_obey, is_carried_out, is_served, keeps_freezes, keeps_the_hours, opening_target,
}
import ./calendar { quarter_end, quarter_start }
import ./crew { has_offer }
import ./weather { Weather }

// What a copy's teams do. Left alone, they keep their opening targets, and take no rule. Otherwise
// they all keep one target, and follow the lead's rules.
pub type Policy = left_alone | all_at(Target)

// Where a copy comes in a quarter's list. The single targets run from loose to strict.
fn Policy.place(self) -> Int {
  match self {
    :left_alone => 0
    :all_at(target) => 1 + Int(target)
  }
}

// A copy of the bank, which meets the same customers, features and outages.
pub data BankCopy { policy: Policy, bank: Bank }

pub type Hour = Int where quarter_start <= it <= quarter_end
pub data Given { hour: Hour, service: Service, order: Order }

// All that's needed to play a quarter again, up to the hour that it had reached.
pub data Diary { seed: Int, now: Hour = quarter_start, orders: List<Given> = [] }
pub Diary is Json

pub type Quarter {
  pub readonly diary: Diary,
  pub readonly bank: Bank,
  pub readonly copies: List<BankCopy>,
}
  claim @bank.books.now() == @diary.now
  claim every crew in @bank.crews { crew.seed == @diary.seed }
  claim @copies.size == Target.all.size + 1
  claim every i, bank_copy in @copies {
    bank_copy.policy == if i == 0 { Policy.left_alone } else { Policy.all_at(Target.all[i - 1]) }
  }
  claim every bank_copy in @copies {
    is_in_step(bank_copy, @bank) and has_same_luck(bank_copy.bank, @bank)
  }
  claim every method {
    keeps_freezes(old @bank, @bank)
      and every i, bank_copy in @copies { keeps_freezes(old @copies[i].bank, bank_copy.bank) }
  }

// Whether a copy has its own targets and the lead's rules. The one that's left alone has no rule,
// and nothing has ever been rolled back in it.
spec fn is_in_step(bank_copy: BankCopy, lead: Bank) -> Bool {
  every i, team in bank_copy.bank.books.teams {
    if bank_copy.policy is :all_at(target) {
      team.target == target and bank_copy.bank.rules[i] == lead.rules[i]
    } else {
      team.target == opening_target(Service.all[i])
        and bank_copy.bank.rules[i] == :ask_me
        and team.count_of(:rollback) == 0
    }
  }
}

// Whether two banks have had as many customers in each hour, and have the same roadmaps.
spec fn has_same_luck(one: Bank, other: Bank) -> Bool {
  one.books.now() == other.books.now()
    and every hour, seen in one.books.customers.hours {
      seen.requests == other.books.customers.hours[hour].requests
    }
    and every i, crew in one.crews { crew.seed == other.crews[i].seed }
}

pub fn Quarter.new(seed: Int) -> Quarter {
  claim result.diary == Diary { seed }

  bank = Bank(seed)
  var copies: List<BankCopy> = [BankCopy { policy: :left_alone, bank }]
  for target in Target.all {
    invariant every bank_copy in copies {
      is_in_step(bank_copy, bank) and has_same_luck(bank_copy.bank, bank)
    }

    copies.push(BankCopy { policy: :all_at(target), bank: with_target(bank, target) })
  }

  Quarter { diary: Diary { seed }, bank, copies }
}

fn with_target(bank: Bank, target: Target) -> Bank {
  proved require every team in bank.books.teams { has_kept_target(team) }
  claim has_same_luck(result, bank) and result.rules == bank.rules
  claim every i, team in result.books.teams {
    team.target == target and team.releases == bank.books.teams[i].releases
  }

  var changed = copy bank
  for done, service in Service.all {
    invariant every i, team in changed.books.teams {
      if i < done {
        team.target == target and team.releases == bank.books.teams[i].releases
      } else {
        identical(team, bank.books.teams[i])
      }
    }

    _ = changed.obey(service, :set_target(target))
  }

  changed
}

pub fn replay(diary: Diary) -> Quarter {
  claim result.diary.seed == diary.seed and result.now() == diary.now

  var quarter = Quarter(diary.seed)
  play_on(edit quarter, diary.orders, diary.now)
  quarter
}

// Makes this the quarter that `replay` gives. Another tab's diary usually just goes on from this
// one's, many times a second, so only the new part is played then.
pub fn catch_up(edit quarter: Quarter, diary: Diary) {
  claim quarter.diary.seed == diary.seed and quarter.now() == diary.now

  if orders_since(quarter.diary, diary) is some(orders) {
    play_on(edit quarter, orders, diary.now)
  } else {
    quarter = replay(diary)
  }
}

// The orders that `later` adds, or none if it doesn't go on from where `earlier` stops.
fn orders_since(earlier: Diary, later: Diary) -> List<Given>? {
  if later.seed != earlier.seed or later.now < earlier.now { return none }
  if not later.orders.starts_with(earlier.orders) { return none }

  added = later.orders[earlier.orders.size..]
  if added.all(given => given.hour >= earlier.now) { added.list() } else { none }
}

fn play_on(edit quarter: Quarter, orders: [Given], end: Hour) {
  for given in orders.filter(it => it.hour <= end) {
    while quarter.now() < given.hour { quarter.advance() }
    _ = quarter.obey(given.service, given.order)
  }

  while quarter.now() < end { quarter.advance() }
}

pub fn Quarter.now(self) -> Hour { @diary.now }
pub fn Quarter.has_ended(self) -> Bool { @diary.now == quarter_end }

pub fn Quarter.copy_for(self, policy: Policy) -> read Bank {
  claim @copies.any(it => it.policy == policy and identical(it.bank, result))

  @copies[policy.place()].bank
}

// Passes an hour, unless the quarter has ended.
pub fn Quarter.advance(edit self) {
  claim if (old self).has_ended() {
    identical(self, old self)
  } else {
    @diary == Diary { ..old @diary, now: old @diary.now + 1 }
  }

  // A copy that's the same as the lead's bank stays so.
  claim every i, bank_copy in @copies {
    if identical(old @copies[i].bank, old @bank) { identical(bank_copy.bank, @bank) }
  }

  claim never uses Bank.obey except [Bank.follow_rule]

  if @has_ended() { return }

  weather = Weather(@diary.seed, @diary.now)
  pass_hour(edit @bank, weather)
  for done, edit bank_copy in @copies {
    invariant every i in 0..done {
      if identical(old @copies[i].bank, old @bank) { identical(@copies[i].bank, @bank) }
    }

    pass_hour(edit bank_copy.bank, weather)

    // Both banks were given this hour's weather, so the same journeys started in each.
    prove is_in_step(bank_copy, @bank)
    prove has_same_luck(bank_copy.bank, @bank) by {
      prove every i, crossing in bank_copy.bank.crossings {
        crossing.started == @bank.crossings[i].started
      }

      prove bank_copy.bank.crossings.sum(it => it.started) == @bank.crossings.sum(it => it.started)
    }
  }

  @diary.now += 1
}

// The rules act after the crews' work. They don't as the quarter ends, since the lead can't then.
fn pass_hour(edit bank: Bank, weather: Weather) {
  claim before Bank.follow_rule(ruled, _) {
    ruled.books.now() == old bank.books.now() + 1 and ruled.books.now() != quarter_end
  }

  claim is_served(old bank, bank, weather) and keeps_orders(old bank, bank)

  bank.advance(weather)
  if bank.books.now() == quarter_end { return }

  spec worked = bank
  for service in Service.all {
    invariant keeps_orders(old bank, bank) and keeps_the_hours(worked, bank)

    bank.follow_rule(service)
  }
}

// Whether the targets, rules, roadmaps and freezes have all been kept, and nothing was rolled back
// for a team on Ask me.
spec fn keeps_orders(was: Bank, now: Bank) -> Bool {
  now.rules == was.rules and keeps_freezes(was, now) and every i, team in now.books.teams {
    team.target == was.books.teams[i].target
      and now.crews[i].seed == was.crews[i].seed
      and if now.rules[i] == :ask_me {
        team.count_of(:rollback) == was.books.teams[i].count_of(:rollback)
      }
  }
}

// A rule acts at once when it's newly chosen, and after no other order.
fn carry_out(edit bank: Bank, service: Service, order: Order) -> Bool {
  claim result == can_obey(old bank, service, order) and keeps_freezes(old bank, bank)
  claim if result { is_carried_out(old bank, bank, service, order) }
  claim if order == :cause_outage {
    bank.crew(service).has_outage() and identical(bank.books, old bank.books)
  }

  claim keeps_the_rest(old bank.books, bank.books, service)
  claim every i, crew in bank.crews { crew.seed == old bank.crews[i].seed }
  claim order is :set_target(_)
    or bank.books.team(service).target == (old bank.books).team(service).target
  claim every i, rule in bank.rules {
    rule
      == if i == Int(service) and order is :set_rule(chosen) { chosen } else { old bank.rules[i] }
  }

  if not bank.obey(service, order) { return false }

  if order is :set_rule(_) { bank.follow_rule(service) }
  true
}

// Returns false if the order can't be carried out.
pub fn Quarter.obey(edit self, service: Service, order: Order) -> Bool {
  // Until the quarter ends, the lead's bank carries out every order that it can.
  claim result == (not (old self).has_ended() and can_obey(old @bank, service, order))
  claim if result { is_carried_out(old @bank, @bank, service, order) }

  // So long as an offer says that it has time left, a free team can take it up.
  claim if order == :undo_rollback and not (old @bank).books.team(service).is_frozen() {
    result == has_offer((old @bank).crew(service), @diary.now)
  }

  // A rule acts when it's newly chosen, and after no other order. So trying a target loses nothing.
  claim before Bank.follow_rule(_, team) {
    team == service and order is :set_rule(rule) and rule != (old @bank).rule(service)
  }

  claim if order is :set_target(_) {
    @bank.books.team(service).releases == (old @bank).books.team(service).releases
  }

  // The diary has every order that was carried out, and no other.
  claim @diary.seed == old @diary.seed and @diary.now == old @diary.now
  claim @diary.orders
    == old @diary.orders + if result { [Given { hour: @diary.now, service, order }] } else { [] }
  claim result
    or identical(@bank.books, old @bank.books) and identical(@bank.crews, old @bank.crews)

  // Only outages and rules reach the copies. An outage books nothing there, and a rule doesn't
  // reach the one that's left alone.
  claim if result and order == :cause_outage {
    every i, bank_copy in @copies {
      bank_copy.bank.crew(service).has_outage()
        and identical(bank_copy.bank.books, old @copies[i].bank.books)
    }
  } else if result and order is :set_rule(_) {
    every i, bank_copy in @copies {
      if bank_copy.policy == :left_alone { identical(bank_copy, old @copies[i]) }
    }
  } else {
    identical(@copies, old @copies)
  }

  // Neither parts the lead's bank from a single target's copy that's the same as it.
  claim if order is :cause_outage | :set_rule(_) {
    every i, bank_copy in @copies {
      if result and bank_copy.policy != :left_alone and identical(old @copies[i].bank, old @bank) {
        identical(bank_copy.bank, @bank)
      }
    }
  }

  if @has_ended() or not carry_out(edit @bank, service, order) { return false }

  @diary.orders.push(Given { hour: @diary.now, service, order })
  if order is not (:cause_outage | :set_rule(_)) { return true }

  spec lead = @bank
  for done, edit bank_copy in @copies {
    invariant every i in done..@copies.size { identical(@copies[i], old @copies[i]) }
    invariant every i in 0..done {
      is_passed_on(old @copies[i], @copies[i], old @bank, lead, service, order)
    }

    spec was = bank_copy
    if order == :cause_outage or bank_copy.policy != :left_alone {
      _ = carry_out(edit bank_copy.bank, service, order)
      prove if identical(was.bank, old @bank) { identical(bank_copy.bank, lead) }
    }

    prove is_in_step(bank_copy, lead)
    prove has_same_luck(bank_copy.bank, lead)
    prove is_passed_on(was, bank_copy, old @bank, lead, service, order)
  }

  true
}

// Whether a copy has been given the outage or the rule that took the lead's bank from `lead_was`.
spec fn is_passed_on(
  was: BankCopy,
  now: BankCopy,
  lead_was: Bank,
  lead: Bank,
  service: Service,
  order: Order,
) -> Bool {
  now.policy == was.policy
    and is_in_step(now, lead)
    and has_same_luck(now.bank, lead)
    and keeps_freezes(was.bank, now.bank)
    and if order == :cause_outage {
      now.bank.crew(service).has_outage() and identical(now.bank.books, was.bank.books)
    }
    and if order != :cause_outage and was.policy == :left_alone { identical(now, was) }
    and if was.policy != :left_alone and identical(was.bank, lead_was) { identical(now.bank, lead) }
}
