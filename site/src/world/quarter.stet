// The quarter being played: the lead's own bank, beside copies of it that keep other targets.
import json { Json }
import ../rules/allowance { Target }
import ../rules/services { Service }
import ./bank { Bank, Order, can_obey, is_carried_out, keeps_freezes }
import ./calendar { quarter_end, quarter_start }
import ./copies { BankCopy, Policy, has_same_luck, is_in_step }
import ./crew { has_offer }
import ./play { pass_hour }
import ./weather { Weather }

pub type Hour = Int where quarter_start <= it <= quarter_end
pub data Given { hour: Hour, service: Service, order: Order }

// All that's needed to play a quarter again, up to the hour that it had reached.
pub data Diary { seed: Int, now: Hour = quarter_start, orders: List<Given> = [] }
pub Diary is Json

pub type Quarter {
  pub readonly diary: Diary,
  pub readonly bank: Bank,
  pub readonly copies: List<BankCopy>,
}
  claim @bank.books.now() == @diary.now
  claim every crew in @bank.crews { crew.seed == @diary.seed }
  claim @copies.size == Target.all.size + 1
  claim every i, bank_copy in @copies {
    bank_copy.policy == if i == 0 { Policy.left_alone } else { Policy.all_at(Target.all[i - 1]) }
  }
  claim every bank_copy in @copies {
    is_in_step(bank_copy, @bank) and has_same_luck(bank_copy.bank, @bank)
  }
  claim every method {
    keeps_freezes(old @bank, @bank)
      and every i, bank_copy in @copies { keeps_freezes(old @copies[i].bank, bank_copy.bank) }
  }

pub fn Quarter.new(seed: Int) -> Quarter {
  claim result.diary == Diary { seed }

  bank = Bank(seed)
  Quarter { diary: Diary { seed }, copies: copies.of(bank), bank }
}

pub fn replay(diary: Diary) -> Quarter {
  claim result.diary.seed == diary.seed and result.now() == diary.now

  var quarter = Quarter(diary.seed)
  play_on(edit quarter, diary.orders, diary.now)
  quarter
}

// Makes this the quarter that `replay` gives. Another tab's diary usually just goes on from this
// one's, many times a second, so only the new part is played then.
pub fn catch_up(edit quarter: Quarter, diary: Diary) {
  claim quarter.diary.seed == diary.seed and quarter.now() == diary.now

  if orders_since(quarter.diary, diary) is some(orders) {
    play_on(edit quarter, orders, diary.now)
  } else {
    quarter = replay(diary)
  }
}

// The orders that `later` adds, or none if it doesn't go on from where `earlier` stops.
fn orders_since(earlier: Diary, later: Diary) -> List<Given>? {
  if later.seed != earlier.seed or later.now < earlier.now { return none }
  if not later.orders.starts_with(earlier.orders) { return none }

  added = later.orders[earlier.orders.size..]
  if added.all(given => given.hour >= earlier.now) { added.list() } else { none }
}

fn play_on(edit quarter: Quarter, orders: [Given], end: Hour) {
  for given in orders.filter(it => it.hour <= end) {
    while quarter.now() < given.hour { quarter.advance() }
    _ = quarter.obey(given.service, given.order)
  }

  while quarter.now() < end { quarter.advance() }
}

pub fn Quarter.now(self) -> Hour { @diary.now }
pub fn Quarter.has_ended(self) -> Bool { @diary.now == quarter_end }

pub fn Quarter.copy_for(self, policy: Policy) -> read Bank {
  claim @copies.any(it => it.policy == policy and identical(it.bank, result))

  @copies[policy.place()].bank
}

// Passes an hour, unless the quarter has ended.
pub fn Quarter.advance(edit self) {
  claim if (old self).has_ended() {
    identical(self, old self)
  } else {
    @diary == Diary { ..old @diary, now: old @diary.now + 1 }
  }

  // A copy that's the same as the lead's bank stays so.
  claim every i, bank_copy in @copies {
    if identical(old @copies[i].bank, old @bank) { identical(bank_copy.bank, @bank) }
  }

  claim never uses Bank.obey except [Bank.follow_rule]

  if @has_ended() { return }

  weather = Weather(@diary.seed, @diary.now)
  pass_hour(edit @bank, weather)
  for done, edit bank_copy in @copies {
    invariant every i in 0..done {
      if identical(old @copies[i].bank, old @bank) { identical(@copies[i].bank, @bank) }
    }

    pass_hour(edit bank_copy.bank, weather)

    // Both banks were given this hour's weather, so the same journeys started in each.
    prove is_in_step(bank_copy, @bank)
    prove has_same_luck(bank_copy.bank, @bank) by {
      prove every i, crossing in bank_copy.bank.crossings {
        crossing.started == @bank.crossings[i].started
      }

      prove bank_copy.bank.crossings.sum(it => it.started) == @bank.crossings.sum(it => it.started)
    }
  }

  @diary.now += 1
}

// Returns false if the order can't be carried out.
pub fn Quarter.obey(edit self, service: Service, order: Order) -> Bool {
  // Until the quarter ends, the lead's bank carries out every order that it can.
  claim result == (not (old self).has_ended() and can_obey(old @bank, service, order))
  claim if result { is_carried_out(old @bank, @bank, service, order) }

  // So long as an offer says that it has time left, a free team can take it up.
  claim if order == :undo_rollback and not (old @bank).books.team(service).is_frozen() {
    result == has_offer((old @bank).crew(service), @diary.now)
  }

  // A rule acts when it's newly chosen, and after no other order. So trying a target loses nothing.
  claim before Bank.follow_rule(_, team) {
    team == service and order is :set_rule(rule) and rule != (old @bank).rule(service)
  }

  claim if order is :set_target(_) {
    @bank.books.team(service).releases == (old @bank).books.team(service).releases
  }

  // The diary has every order that was carried out, and no other.
  claim @diary.seed == old @diary.seed and @diary.now == old @diary.now
  claim @diary.orders
    == old @diary.orders + if result { [Given { hour: @diary.now, service, order }] } else { [] }
  claim result
    or identical(@bank.books, old @bank.books) and identical(@bank.crews, old @bank.crews)

  // Only outages and rules reach the copies. An outage books nothing there, and a rule doesn't
  // reach the one that's left alone.
  claim if result and order == :cause_outage {
    every i, bank_copy in @copies {
      bank_copy.bank.crew(service).has_outage()
        and identical(bank_copy.bank.books, old @copies[i].bank.books)
    }
  } else if result and order is :set_rule(_) {
    every i, bank_copy in @copies {
      if bank_copy.policy == :left_alone { identical(bank_copy, old @copies[i]) }
    }
  } else {
    identical(@copies, old @copies)
  }

  // Neither parts the lead's bank from a single target's copy that's the same as it.
  claim if order is :cause_outage | :set_rule(_) {
    every i, bank_copy in @copies {
      if result and bank_copy.policy != :left_alone and identical(old @copies[i].bank, old @bank) {
        identical(bank_copy.bank, @bank)
      }
    }
  }

  if @has_ended() or not copies.give_order(edit @bank, edit @copies, service, order) {
    return false
  }

  @diary.orders.push(Given { hour: @diary.now, service, order })
  true
}
