// How a bank is played, whether it's the lead's or a copy. An hour passes or an order is given, and
// this is where the standing rules get their turn.
import ../rules/books { keeps_the_rest }
import ../rules/services { Service }
import ./bank { Bank, Order, can_obey, is_carried_out, is_served, keeps_freezes, keeps_the_hours }
import ./calendar { quarter_end }
import ./weather { Weather }

// The rules act after the crews' work. They don't as the quarter ends, since the lead can't then.
pub fn pass_hour(edit bank: Bank, weather: Weather) {
  claim before Bank.follow_rule(ruled, _) {
    ruled.books.now() == old bank.books.now() + 1 and ruled.books.now() != quarter_end
  }

  claim is_served(old bank, bank, weather) and keeps_orders(old bank, bank)

  bank.advance(weather)
  if bank.books.now() == quarter_end { return }

  spec worked = bank
  for service in Service.all {
    invariant keeps_orders(old bank, bank) and keeps_the_hours(worked, bank)

    bank.follow_rule(service)
  }
}

// Whether the targets, rules, roadmaps and freezes have all been kept, and nothing was rolled back
// for a team on Ask me.
spec fn keeps_orders(was: Bank, now: Bank) -> Bool {
  now.rules == was.rules and keeps_freezes(was, now) and every i, team in now.books.teams {
    team.target == was.books.teams[i].target
      and now.crews[i].seed == was.crews[i].seed
      and if now.rules[i] == :ask_me {
        team.count_of(:rollback) == was.books.teams[i].count_of(:rollback)
      }
  }
}

// A rule acts at once when it's newly chosen, and after no other order.
pub fn carry_out(edit bank: Bank, service: Service, order: Order) -> Bool {
  claim result == can_obey(old bank, service, order) and keeps_freezes(old bank, bank)
  claim if result { is_carried_out(old bank, bank, service, order) }
  claim if order == :cause_outage {
    bank.crew(service).has_outage() and identical(bank.books, old bank.books)
  }

  claim keeps_the_rest(old bank.books, bank.books, service)
  claim every i, crew in bank.crews { crew.seed == old bank.crews[i].seed }
  claim order is :set_target(_)
    or bank.books.team(service).target == (old bank.books).team(service).target
  claim every i, rule in bank.rules {
    rule
      == if i == Int(service) and order is :set_rule(chosen) { chosen } else { old bank.rules[i] }
  }

  if not bank.obey(service, order) { return false }

  if order is :set_rule(_) { bank.follow_rule(service) }
  true
}
