// One simulated bank: its books, its crews, and the news of what has happened to them.
import ../rules/account { hours_in_month }
import ../rules/allowance { Target }
import ../rules/books { Books }
import ../rules/crossing { Crossing, cross }
import ../rules/services { Journey, Service }
import ../rules/team { Kind }
import ./calendar
import ./crew { Crew, Fault }
import ./weather { Weather }

// What the reliability lead can do to a service.
pub type Order = set_target(Target) | release_now | roll_back | cause_outage

// A fault names the feature that caused it, unless it's an outage.
pub type Event = released(Kind, Text) | fault(Text?) | froze | thawed | new_target(Target)
pub data News { hour: Int, service: Service, event: Event }

// How much of a team's standing is in the news already.
data Reported { releases: Size = 0, is_frozen: Bool = false }

pub type Bank {
  pub readonly books: Books,
  // The latest hour's journeys, in Journey's order.
  pub readonly crossings: List<Crossing> = [],
  pub readonly news: List<News> = [],
  crews: List<Crew>,
  reported: List<Reported> = List.filled(Service.all.size, Reported {}),
}

pub table opening_target(service: Service) -> Target {
  :gateway or :identity or :ledger => :t99_9
  :payments or :cards or :fraud    => :t99_8
}

// A bank at the start of the quarter, with its history behind it.
pub fn Bank.new(seed: Int) -> Bank {
  var bank = Bank {
    books: Books(Service.all.map(opening_target)),
    crews: Service.all.map(service => Crew(seed, service)),
  }

  // The crews start once there's a whole month to judge them by.
  for hour in 0..hours_in_month { bank.serve_customers(Weather(seed, hour)) }
  for hour in hours_in_month..calendar.quarter_start { bank.advance(Weather(seed, hour)) }
  bank
}

pub fn Bank.crew(self, service: Service) -> read Crew { @crews[Int(service)] }

pub fn Bank.known_faults(self, service: Service) -> List<Fault> {
  @crew(service).faults.filter(fault => fault.is_known(@books.now()))
}

// The first service whose fault came to light in the latest hour.
pub fn Bank.newly_faulty(self) -> Service? {
  Service.all.first_where(service => not @new_faults(service).is_empty())
}

fn Bank.new_faults(self, service: Service) -> List<Fault> {
  @crew(service).faults.filter(fault => fault.began == @books.now() - 1)
}

// Passes an hour.
pub fn Bank.advance(edit self, weather: Weather) {
  @serve_customers(weather)
  for service in Service.all {
    for fault in @new_faults(service) { @announce(service, :fault(fault.feature?.title)) }
    @report_standing(service)
    @crews[Int(service)].work(edit @books)
    @report_standing(service)
  }
}

// Returns false if the order can't be carried out.
pub fn Bank.obey(edit self, service: Service, order: Order) -> Bool {
  is_done = match order {
    :set_target(target) => @set_target(service, target)
    :release_now => @crews[Int(service)].release_feature(edit @books)
    :roll_back => @crews[Int(service)].roll_back(edit @books)
    :cause_outage => @crews[Int(service)].start_outage(@books.now())
  }

  @report_standing(service)
  is_done
}

fn Bank.set_target(edit self, service: Service, target: Target) -> Bool {
  if @books.team(service).target == target { return false }

  @books.set_target(service, target)
  @announce(service, :new_target(target))
  true
}

fn Bank.serve_customers(edit self, weather: Weather) {
  health = Service.all.map(service => weather.health_of(service, @crew(service).failure_rate()))
  @crossings = Journey.all.map(journey => cross(journey, weather.arrivals_of(journey), health))
  @books.record(@crossings)
}

fn Bank.report_standing(edit self, service: Service) {
  was = copy @reported[Int(service)]
  now = Reported {
    releases: @books.team(service).releases.size,
    is_frozen: @books.team(service).is_frozen(),
  }

  @reported[Int(service)] = now

  if now.is_frozen != was.is_frozen {
    @announce(service, if now.is_frozen { :froze } else { :thawed })
  }

  for number in was.releases..now.releases {
    release = copy @books.team(service).releases[number]
    @announce(service, :released(release.kind, release.title))
  }
}

fn Bank.announce(edit self, service: Service, take event: Event) {
  @news.push(News { hour: @books.now(), service, event })
}
