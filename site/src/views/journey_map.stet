// The three journeys as lines on a transit map, with the teams' cards under their stations.
import ../rules/crossing { Crossing }
import ../rules/services { Journey, Service, crosses }
import ../session
import ../world/calendar
import ../world/flow { Flow, place_of }
import ./team_cards { TeamCards }

// These are in pixels. Across the map, everything is a percentage.
const first_line = 42
const line_gap = 38
const height = 160

pub view JourneyMap() {
  var is_animated = true

  <section class="panel dark map" aria-label="Journeys and teams">
    <div class="lines">
      <small class="hour">"In the hour to {calendar.time_of_day(session.now)}"</small>
      for crossing in session.quarter.bank.crossings key crossing.journey {
        <LineLabel crossing={crossing}/>
      }
    </div>
    <svg height={height} role="img" aria-label="Journeys crossing the services">
      for journey in Journey.all {
        <line class="track {journey.name}" x1="0" x2="100%" y1={y_of(journey)} y2={y_of(journey)}/>
      }
      for service in Service.all { <Station service={service}/> }
      if @is_animated { <Dots/> }
    </svg>
    <div class="key">
      <p>
        "A failed journey drops into the allowance of the team where it first failed. The dots fail {flow.exaggeration}× too often, so that you can see it."
      </p>
      <label><input type="checkbox" checked={edit @is_animated}/>"Moving dots"</label>
    </div>
    <TeamCards/>
  </section>
}

fn y_of(journey: Journey) -> Int { first_line + Int(journey) * line_gap }

view LineLabel(crossing: Crossing) {
  <div class="line-label {crossing.journey.name}">
    <strong>{crossing.journey.label}</strong>
    <small class="counts">
      "{crossing.started.with_commas()} tried, {crossing.overall().failures.with_commas()} failed"
    </small>
  </div>
}

view Station(service: Service) {
  journeys = Journey.all.filter(journey => crosses(journey, service))
  (top, bottom) = (y_of(journeys[0]), y_of(journeys[journeys.size - 1]))
  bank = session.quarter.bank
  charged = bank.books.team(service).account.latest(1).failures

  <svg
    class="station at-{service.name}"
    class.faulty={not bank.known_faults(service).is_empty()}
    x="{place_of(service) * 100.0}%"
  >
    <text class="name" y="16">{service.label}</text>
    <line class="chute" y1={bottom} y2={height}/>
    <rect x="-11" y={top - 13} width="22" height={bottom - top + 26} rx="11"/>
    if charged > 0 {
      <text class="charged" x="7" y={height - 10}>"−{charged.with_commas()}"</text>
    }
  </svg>
}

view Dots() {
  var flow = Flow(session.quarter.bank.crossings)

  task move_dots {
    var last_frame = await Window.next_frame()
    loop {
      frame = await Window.next_frame()
      @flow.advance(min(frame - last_frame, 250.0) / 1000.0, session.quarter.bank.crossings)
      last_frame = frame
    }
  }

  <g class="dots">
    for dot in @flow.dots {
      y = F64(y_of(dot.journey))
      <circle
        class="dot {dot.journey.name}"
        class.failed={dot.failed_at is not none}
        cx="{(dot.along * 100.0).to_fixed(2)}%"
        cy={y + (F64(height) - y) * dot.fallen * dot.fallen}
        r={if dot.failed_at is none { 4 } else { 5 }}
      />
    }
  </g>
}
