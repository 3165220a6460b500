// How an hour's journeys cross the services, and which service each failed one is charged to.
import ./allowance { Tally }
import ./services { Journey, Service, crosses }

pub const million = 1_000_000

pub type PerMillion = Int where 0 <= it <= million

// How a service behaves for an hour. It fails `failure_rate` of the requests that reach it. That
// seldom comes to a whole number, so `luck` decides whether the fraction counts as one more.
pub data Health { failure_rate: PerMillion = 0, luck: PerMillion = 0 } where luck < million

// One hour's journeys of one kind. `stops` has a tally for each service, in Service's order.
pub type Crossing {
  pub readonly journey: Journey,
  pub readonly started: Size,
  pub readonly completed: Size,
  pub readonly stops: List<Tally>,
}
  claim @stops.size == Service.all.size
  // Every journey either completes, or is charged to exactly one service.
  claim @started == @completed + @stops.sum(stop => stop.failures)
  // A service is asked only for the journeys on its route that haven't failed before it. So a
  // charge can only fall where the journey first failed.
  claim every i, stop in @stops {
    stop.requests
      == if crosses(@journey, Service.all[i]) {
        @started - @stops[..i].sum(earlier => earlier.failures)
      } else {
        0
      }
  }

pub fn cross(journey: Journey, started: Size, health: [Health]) -> Crossing {
  require health.size == Service.all.size
  claim result.journey == journey and result.started == started
  claim every i, stop in result.stops {
    stop.failures == (stop.requests * health[i].failure_rate + health[i].luck) / million
  }

  // A service that works is never blamed for another's failure, though it may pass the error on.
  claim every i, stop in result.stops {
    if health[i].failure_rate == 0 { stop.failures == 0 }
  }

  var stops = List<Tally>(), travelling: Size = started
  for i, service in Service.all {
    requests: Size = if crosses(journey, service) { travelling } else { 0 }
    failures = (requests * health[i].failure_rate + health[i].luck) / million
    stops.push(Tally { requests, failures })
    travelling -= failures
  }

  Crossing { journey, started, completed: travelling, stops }
}

pub fn Crossing.at(self, service: Service) -> Tally { @stops[Int(service)] }

// The journeys as their customers saw them, wherever they failed.
pub fn Crossing.overall(self) -> Tally {
  Tally { requests: @started, failures: @started - @completed }
}
