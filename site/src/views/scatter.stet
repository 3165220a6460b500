// Each bank as a point: further right has shipped more, and higher has disappointed more.
import ./scale { Scale }
import ./standings { Standing }

// These are in pixels. Across the chart, everything is a percentage.
const plot_top = 24.0
const plot_height = 280.0
const plot_bottom = plot_top + plot_height

data Point { x: F64, y: F64 }

data Axes { across: Scale, up: Scale }

fn Axes.y_of(self, count: Int) -> F64 { plot_bottom - @up.percent(count) * plot_height / 100.0 }

fn Axes.place(self, standing: Standing) -> Point {
  Point { x: @across.percent(standing.score.shipped), y: @y_of(standing.score.disappointed) }
}

// A point on the curve of single targets. Its label covers the targets that are too close to it to
// have their own, as in "99.5–99.8%".
data Stop { point: Point, label: Text }

fn curve_of(standings: [Standing], axes: Axes) -> List<Stop> {
  var stops = List<Stop>(), leader = 0, first_label = ""
  for standing in standings {
    :every_team(target) = standing.policy else continue
    point = axes.place(standing)
    if not stops.is_empty() and are_close(stops[leader].point, point) {
      stops[leader].label = "{first_label}–{target.label}"
      stops.push(Stop { point, label: "" })
    } else {
      (leader, first_label) = (stops.size, target.label.replace("%", ""))
      stops.push(Stop { point, label: target.label })
    }
  }

  stops
}

fn are_close(a: Point, b: Point) -> Bool { (a.x - b.x).abs() < 14.0 and (a.y - b.y).abs() < 14.0 }

pub view Scatter(standings: List<Standing>) {
  axes = Axes {
    across: Scale(standings.map(it => it.score.shipped).max() else 0),
    up: Scale(standings.map(it => it.score.disappointed).max() else 0),
  }

  curve = curve_of(standings, axes)
  (yours, opening) = (axes.place(standings[0]), axes.place(standings[1]))

  <div class="frame">
    <svg
      class="scatter"
      height={plot_bottom + 38.0}
      role="img"
      aria-label="Customers disappointed against features shipped"
    >
      <Grid axes={axes}/>
      for i in 1..curve.size {
        (from, to) = (curve[i - 1].point, curve[i].point)
        <line class="curve" x1="{from.x}%" y1={from.y} x2="{to.x}%" y2={to.y}/>
      }
      for i, stop in curve key i {
        <circle class="rival" cx="{stop.point.x}%" cy={stop.point.y} r="4"/>
        <text
          class="target"
          class.near-axis={stop.point.x < 20.0}
          x="{stop.point.x}%"
          y={stop.point.y - 12.0}
        >
          {stop.label}
        </text>
      }
      <circle class="opening" cx="{opening.x}%" cy={opening.y} r="10"/>
      <circle class="yours" cx="{yours.x}%" cy={yours.y} r="6"/>
      <text class="you" x="{yours.x}%" y={yours.y + 25.0}>"You"</text>
    </svg>
  </div>
}

view Grid(axes: Axes) {
  for tick in axes.up.ticks() {
    <line class="grid" x1="0" x2="100%" y1={axes.y_of(tick)} y2={axes.y_of(tick)}/>
    <text class="up" x="-6" y={axes.y_of(tick) + 4.0}>{tick.with_commas()}</text>
  }
  for tick in axes.across.ticks() {
    <text class="across" x="{axes.across.percent(tick)}%" y={plot_bottom + 16.0}>"{tick}"</text>
  }
  <text class="title" x="-44" y="10">"Customers disappointed"</text>
  <text class="title across-title" x="50%" y={plot_bottom + 34.0}>"Features shipped"</text>
  <text class="better" x="100%" y={plot_bottom - 8.0}>"Better ↘"</text>
  <circle class="opening-key" cx="14" cy={plot_top + 16.0} r="6"/>
  <text x="26" y={plot_top + 20.0}>"Left alone, with the opening targets"</text>
}
