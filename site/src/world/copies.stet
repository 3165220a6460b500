// The copies of the bank that the lead is compared with, and which of her orders reach them. Since
// `copy` is a word of Stet's, one of them is a `bank_copy`.
import ../rules/allowance { Target }
import ../rules/services { Service }
import ../rules/team { has_kept_target }
import ./bank { Bank, Order, keeps_freezes, opening_target }
import ./play { carry_out }

// What a copy's teams do. Left alone, they keep their opening targets, and take no rule. Otherwise
// they all keep one target, and follow the lead's rules.
pub type Policy = left_alone | all_at(Target)

// Where a copy comes in a quarter's list. The single targets run from loose to strict.
pub fn Policy.place(self) -> Int {
  match self {
    :left_alone => 0
    :all_at(target) => 1 + Int(target)
  }
}

// A copy of the bank, which meets the same customers, features and outages.
pub data BankCopy { policy: Policy, bank: Bank }

// The lead's outages befall every copy, and her rules reach all but the one that's left alone.
// Her targets, releases, rollbacks and undos are hers alone.
table reaches(order: Order, policy: Policy) -> Bool {
  :cause_outage | _          => true
  :set_rule(_)  | :all_at(_) => true
  _             | _          => false
}

// Gives an order to the lead's bank, and then to each copy that it reaches. If hers can't carry it
// out, it goes no further, and this returns false.
pub fn give_order(
  edit lead: Bank,
  edit copies: List<BankCopy>,
  service: Service,
  order: Order,
) -> Bool {
  proved require every bank_copy in copies {
    is_in_step(bank_copy, lead) and has_same_luck(bank_copy.bank, lead)
  }

  claim if result {
    every i, bank_copy in copies {
      is_passed_on(old copies[i], bank_copy, old lead, lead, service, order)
    }
  }

  if not carry_out(edit lead, service, order) { return false }

  for done, edit bank_copy in copies {
    invariant every i in done..copies.size { identical(copies[i], old copies[i]) }
    invariant every i in 0..done {
      is_passed_on(old copies[i], copies[i], old lead, lead, service, order)
    }

    spec was = bank_copy
    if reaches(order, bank_copy.policy) {
      _ = carry_out(edit bank_copy.bank, service, order)
      prove if identical(was.bank, old lead) { identical(bank_copy.bank, lead) }
    }

    prove is_in_step(bank_copy, lead)
    prove has_same_luck(bank_copy.bank, lead)
    prove is_passed_on(was, bank_copy, old lead, lead, service, order)
  }

  true
}

// A copy of this bank for each policy.
pub fn of(bank: Bank) -> List<BankCopy> {
  proved require every team in bank.books.teams { has_kept_target(team) }

  [BankCopy { policy: :left_alone, bank }] + Target.all.map(target => BankCopy {
    policy: :all_at(target),
    bank: with_target(bank, target),
  })
}

fn with_target(bank: Bank, target: Target) -> Bank {
  proved require every team in bank.books.teams { has_kept_target(team) }
  claim has_same_luck(result, bank) and result.rules == bank.rules
  claim every i, team in result.books.teams {
    team.target == target and team.releases == bank.books.teams[i].releases
  }

  var changed = copy bank
  for done, service in Service.all {
    invariant every i, team in changed.books.teams {
      if i < done {
        team.target == target and team.releases == bank.books.teams[i].releases
      } else {
        identical(team, bank.books.teams[i])
      }
    }

    _ = changed.obey(service, :set_target(target))
  }

  changed
}

// Whether a copy has its own targets and the lead's rules. The one that's left alone has no rule,
// and nothing has ever been rolled back in it.
pub spec fn is_in_step(bank_copy: BankCopy, lead: Bank) -> Bool {
  every i, team in bank_copy.bank.books.teams {
    if bank_copy.policy is :all_at(target) {
      team.target == target and bank_copy.bank.rules[i] == lead.rules[i]
    } else {
      team.target == opening_target(Service.all[i])
        and bank_copy.bank.rules[i] == :ask_me
        and team.count_of(:rollback) == 0
    }
  }
}

// Whether two banks have had as many customers in each hour, and have the same roadmaps.
pub spec fn has_same_luck(one: Bank, other: Bank) -> Bool {
  one.books.now() == other.books.now()
    and every hour, seen in one.books.customers.hours {
      seen.requests == other.books.customers.hours[hour].requests
    }
    and every i, crew in one.crews { crew.seed == other.crews[i].seed }
}

// Whether a copy has had its due of the order that took the lead's bank from `lead_was`.
spec fn is_passed_on(
  was: BankCopy,
  now: BankCopy,
  lead_was: Bank,
  lead: Bank,
  service: Service,
  order: Order,
) -> Bool {
  now.policy == was.policy
    and is_in_step(now, lead)
    and has_same_luck(now.bank, lead)
    and keeps_freezes(was.bank, now.bank)
    and if order == :cause_outage {
      now.bank.crew(service).has_outage() and identical(now.bank.books, was.bank.books)
    }
    and if order == :cause_outage or order is :set_rule(_) and was.policy != :left_alone {
      if identical(was.bank, lead_was) { identical(now.bank, lead) }
    } else {
      identical(now, was)
    }
}
