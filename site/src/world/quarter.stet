// The quarter being played: the lead's own bank, beside copies of it that keep other targets.
import json { Json }
import ../rules/allowance { Target }
import ../rules/services { Service }
import ./bank { Bank, Order }
import ./calendar { quarter_end, quarter_start }
import ./weather { Weather }

// A copy of the bank that nobody steers. Every team keeps `target`, or its opening one if that's
// none. It meets the same customers, features and outages, so only the targets differ.
pub data Rival { target: Target?, bank: Bank }

pub type Hour = Int where quarter_start <= it <= quarter_end
pub data Given { hour: Hour, service: Service, order: Order }

// All that's needed to play a quarter again, up to the hour that it had reached.
pub data Diary { seed: Int, now: Hour = quarter_start, orders: List<Given> = [] }
pub Diary is Json

pub type Quarter {
  pub readonly diary: Diary,
  pub readonly bank: Bank,
  pub readonly rivals: List<Rival>,
}

pub fn Quarter.new(seed: Int) -> Quarter {
  bank = Bank(seed)
  var rivals: List<Rival> = [Rival { target: none, bank }]
  for target in Target.all {
    var rival = copy bank
    for service in Service.all { _ = rival.obey(service, :set_target(target)) }
    rivals.push(Rival { target, bank: rival })
  }

  Quarter { diary: Diary { seed }, bank, rivals }
}

pub fn replay(diary: Diary) -> Quarter {
  var quarter = Quarter(diary.seed)
  for given in diary.orders.filter(it => it.hour <= diary.now) {
    while quarter.now() < given.hour { quarter.advance() }
    _ = quarter.obey(given.service, given.order)
  }

  while quarter.now() < diary.now { quarter.advance() }
  quarter
}

pub fn Quarter.now(self) -> Hour { @diary.now }
pub fn Quarter.has_ended(self) -> Bool { @diary.now == quarter_end }

// Passes an hour, unless the quarter has ended.
pub fn Quarter.advance(edit self) {
  if @has_ended() { return }

  weather = Weather(@diary.seed, @diary.now)
  @bank.advance(weather)
  for edit rival in @rivals { rival.bank.advance(weather) }
  @diary.now += 1
}

// Returns false if the order can't be carried out.
pub fn Quarter.obey(edit self, service: Service, order: Order) -> Bool {
  if @has_ended() or not @bank.obey(service, order) { return false }

  @diary.orders.push(Given { hour: @diary.now, service, order })
  if order == :cause_outage {
    for edit rival in @rivals { _ = rival.bank.obey(service, order) }
  }

  true
}
