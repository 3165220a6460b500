// A team's rolling month against its allowance, from a month ago to a month ahead. Beneath it, each
// day's failures are drawn twice: when they were charged, and when they'll age out.
import ../rules/account { hours_in_month }
import ../world/calendar
import ./timeline { Span, Timeline }

// These are in pixels. Across the chart, everything is a percentage.
const plot_top = 20.0
const plot_height = 170.0
const plot_bottom = plot_top + plot_height
const bars_height = 40.0
const bars_bottom = plot_bottom + 20.0 + bars_height
const height = bars_bottom + 20.0

pub view MonthChart(timeline: Timeline) {
  // The hour that the pointer is over, or that the keys have moved to.
  var pointed: Int? = none

  // The chart's end can draw back from under it.
  live shown = @pointed.map(offset => min(offset, timeline.end))

  fn point(event: PointerEvent) {
    hours = (event.x / event.width * 2.0 - 1.0) * F64(hours_in_month)
    @pointed = hours.round().to_int_clamped(-hours_in_month, timeline.end)
  }

  fn step(event: KeyEvent) {
    if event.ctrl or event.alt or event.meta { return }

    hours = hours_moved_by(event.key) else return
    event.prevent_default()
    @pointed = ((@shown else 0) + hours).clamp(-hours_in_month, timeline.end)
  }

  <figure>
    <figcaption>
      if @shown is some(offset) {
        <span class="readout">{readout(timeline, offset)}</span>
      } else {
        <span class="swatch failures">"Failures in the rolling month"</span>
        <span class="swatch allowance">"Allowance at today's target"</span>
        <span class="swatch freeze">"Frozen"</span>
        <span class="swatch daily">"Each day's failures, and when they age out"</span>
      }
      <span class="keys">"Arrows move an hour, and Page Up and Page Down a day."</span>
    </figcaption>
    <div class="frame">
      <svg
        class="month-chart"
        height={height}
        role="slider"
        tabindex="0"
        aria-label="Failures against the allowance, over the last month and the next"
        aria-valuemin={-hours_in_month}
        aria-valuemax={timeline.end}
        aria-valuenow={@shown else 0}
        aria-valuetext={readout(timeline, @shown else 0)}
        on.keydown={step(event)}
        on.blur={@pointed = none}
        on.pointermove={point(event)}
        on.pointerleave={@pointed = none}
      >
        for i, span in timeline.freezes key i {
          <rect
            class="freeze"
            x="{x_of(span.from)}%"
            width="{width_of(span)}%"
            y={plot_top}
            height={plot_height}
          />
        }
        <Axes timeline={timeline}/>
        <Lines timeline={timeline}/>
        <Thaw timeline={timeline}/>
        <DayBars timeline={timeline}/>
        if @shown is some(offset) {
          <line
            class="cursor"
            x1="{x_of(offset)}%"
            x2="{x_of(offset)}%"
            y1={plot_top}
            y2={bars_bottom}
          />
        }
      </svg>
    </div>
  </figure>
}

// These are a slider's usual keys.
fn hours_moved_by(key: Str) -> Int? {
  match key {
    "ArrowLeft" | "ArrowDown" => -1
    "ArrowRight" | "ArrowUp" => 1
    "PageDown" => -24
    "PageUp" => 24
    "Home" => -3 * hours_in_month
    "End" => 3 * hours_in_month
    else => none
  }
}

fn x_of(offset: Int) -> F64 { F64(offset + hours_in_month) * 50.0 / F64(hours_in_month) }
fn width_of(span: Span) -> F64 { x_of(span.to) - x_of(span.from) }

fn y_of(timeline: Timeline, count: Int) -> F64 {
  plot_bottom - timeline.scale.percent(count) * plot_height / 100.0
}

fn readout(timeline: Timeline, offset: Int) -> Text {
  (failures, allowance) = (timeline.failures_at(offset), timeline.allowance_at(offset))
  moment = calendar.moment(timeline.now + offset) + if offset > 0 { " (forecast)" } else { "" }
  "{moment}: {failures.with_commas()} failures, {allowance.with_commas()} allowed"
}

view Axes(timeline: Timeline) {
  for tick in timeline.scale.ticks() {
    y = y_of(timeline, tick)
    <line class="grid" x1="0" x2="100%" y1={y} y2={y}/>
    <text class="count" x="-6" y={y + 4.0}>{tick.with_commas()}</text>
  }

  // Every other Monday is labelled.
  fortnight = 14 * 24

  for number in (timeline.now - hours_in_month).ceil_div(fortnight)
      ..=(timeline.now + hours_in_month) / fortnight {
    hour = number * fortnight
    <text class="date" x="{x_of(hour - timeline.now)}%" y={height - 4.0}>
      {calendar.date(hour)}
    </text>
  }

  <line class="today" x1="50%" x2="50%" y1={plot_top - 4.0} y2={bars_bottom}/>
  <text class="today-label" x="50%" y="11">"Now"</text>
  <text class="side" x="100%" y="11">
    "Forecast, with known faults"
    if timeline.is_frozen { " and hardening" }
  </text>
}

// The lines are drawn in a box of their own, which is stretched to the chart's width.
view Lines(timeline: Timeline) {
  past = points(timeline, -hours_in_month, 0, offset => timeline.failures_at(offset))
  ahead = points(timeline, 0, timeline.end, offset => timeline.failures_at(offset))
  allowed = points(timeline, -hours_in_month, timeline.end, offset => timeline.allowance_at(offset))

  <svg
    y={plot_top}
    height={plot_height}
    viewBox="-720 0 1440 100"
    preserveAspectRatio="none"
    class="lines"
  >
    <polyline class="allowance" points={allowed}/>
    <polyline class="failures past" points={past}/>
    <polyline class="failures ahead" points={ahead}/>
  </svg>
}

// Every third hour by the clock is enough, and those stay the same as the chart moves along.
fn points(timeline: Timeline, from: Int, to: Int, value_at: fn(Int) -> Int) -> Text {
  var pairs = List<Text>()
  for offset in from..=to {
    if offset != from and offset != to and (timeline.now + offset) % 3 != 0 { continue }
    pairs.push("{offset},{(100.0 - timeline.scale.percent(value_at(offset))).to_fixed(1)}")
  }

  pairs.join(" ")
}

view Thaw(timeline: Timeline) {
  offset = timeline.thaws_in else return
  (x, y) = (x_of(offset), y_of(timeline, timeline.allowance_at(offset)))
  is_late = offset > hours_in_month / 2

  <g class="turn" class.late={is_late}>
    <circle cx="{x}%" cy={y} r="4"/>
    <text x="{x}%" dx={if is_late { -8 } else { 8 }} y={y - 7.0}>
      "Thaws {calendar.date(timeline.now + offset)}"
    </text>
  </g>
}

view DayBars(timeline: Timeline) {
  worst = timeline.days.max_by(day => day.failures) else return
  worst_hour = timeline.now + worst.hours.from

  for i, day in timeline.days key i {
    size = F64(day.failures) * bars_height / F64(max(worst.failures, 1))
    (x, width) = (x_of(day.hours.from), width_of(day.hours) * 0.8)
    <rect class="charged" x="{x}%" width="{width}%" y={bars_bottom - size} height={size}/>
    <rect class="ageing" x="{x + 50.0}%" width="{width}%" y={bars_bottom - size} height={size}/>
  }

  <text class="caption worst" x="0" y={plot_bottom + 16.0}>
    "Worst day: {worst.failures.with_commas()} on {calendar.date(worst_hour)}"
  </text>
  <text class="caption ages-out" x="50%" dx="6" y={plot_bottom + 16.0}>
    "It ages out on {calendar.date(worst_hour + hours_in_month)}"
  </text>
}
