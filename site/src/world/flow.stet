// The dots that move across the map. They're a sample of the latest hour's journeys, played in real
// time however fast the clock runs.
import ../rules/crossing { Crossing }
import ../rules/services { Journey, Service }

// Failures are too rare to see in a fair sample, so the dots fail this many times too often.
pub const exaggeration = 20

// A line gets one dot a second for this many journeys an hour.
const journeys_per_dot = 600.0
const seconds_to_cross = 5.0
const seconds_to_fall = 0.9

// `along` goes from 0 to 1 across the map. A dot that fails stops at that service, and then
// `fallen` goes from 0 to 1 as it drops into the team's card.
pub data Dot {
  key id: Int,
  journey: Journey,
  along: F64 = 0.0,
  failed_at: Service? = none,
  fallen: F64 = 0.0,
}

// Each line and each stop is owed part of a dot, and gets it once that's a whole one.
pub type Flow {
  pub readonly dots: List<Dot> = [],
  next_id: Int = 0,
  starts_owed: Map<Journey, F64> = Map(),
  failures_owed: Map<(Journey, Service), F64> = Map(),
}

// A flow that has already been running for long enough to fill the lines.
pub fn Flow.new(crossings: [Crossing]) -> Flow {
  var flow = Flow {}
  for _ in 0..100 { flow.advance(seconds_to_cross / 100.0, crossings) }
  flow
}

// How far across the map a service stands.
pub fn place_of(service: Service) -> F64 { (F64(Int(service)) + 0.5) / F64(Service.all.size) }

// `crossings` is in Journey's order.
pub fn Flow.advance(edit self, seconds: F64, crossings: [Crossing]) {
  for edit dot in @dots {
    if dot.failed_at is none {
      dot.travel(seconds, crossings[Int(dot.journey)], edit @failures_owed)
    } else {
      dot.fallen += seconds / seconds_to_fall
    }
  }

  @dots.retain(dot => dot.along < 1.0 and dot.fallen < 1.0)
  for crossing in crossings { @start_dots(seconds, crossing) }
}

fn Flow.start_dots(edit self, seconds: F64, crossing: Crossing) {
  edit owed = @starts_owed.get_or_insert(crossing.journey, 0.0)
  owed += seconds * F64(crossing.started) / journeys_per_dot
  while owed >= 1.0 {
    owed -= 1.0

    // The dot was due partway through this frame, so it has already come a little way.
    along = owed * journeys_per_dot / F64(crossing.started) / seconds_to_cross
    @dots.push(Dot { id: @next_id, journey: crossing.journey, along })
    @next_id += 1
  }
}

fn Dot.travel(
  edit self,
  seconds: F64,
  crossing: Crossing,
  edit failures_owed: Map<(Journey, Service), F64>,
) {
  from = copy @along
  @along += seconds / seconds_to_cross
  for service in Service.all {
    stop = crossing.at(service)
    if stop.failures == 0 or not (from < place_of(service) <= @along) { continue }

    edit owed = failures_owed.get_or_insert((@journey, service), 0.0)
    owed += min(F64(stop.failures * exaggeration) / F64(stop.requests), 1.0)
    if owed >= 1.0 {
      owed -= 1.0
      @along = place_of(service)
      @failed_at = service
      return
    }
  }
}
