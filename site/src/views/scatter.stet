// Each bank as a point: further right has shipped more, and higher has disappointed more.
import browser
import ../world/score { Score }
import ./labels { Area, Label, Pixel, Plot, Wanted, around }
import ./scale { Scale }
import ./standings { Standings }

// These are in pixels. Across the chart, everything but the labels is a percentage.
const plot_top = 24.0
const plot_height = 280.0
const plot_bottom = plot_top + plot_height

data Point { x: F64, y: F64 }

fn Point.at_width(self, width: F64) -> Pixel { Pixel { x: @x * width / 100.0, y: @y } }

data Axes { across: Scale, up: Scale }

fn Axes.y_of(self, count: Int) -> F64 { plot_bottom - @up.percent(count) * plot_height / 100.0 }

fn Axes.place(self, total: Score) -> Point {
  Point { x: @across.percent(total.shipped), y: @y_of(total.disappointed) }
}

// A point on the curve of single targets. Its label covers the targets that are too close to it to
// have their own, as in "99.5–99.8%".
data Stop { point: Point, label: Text }

fn curve_of(standings: Standings, axes: Axes) -> List<Stop> {
  var stops = List<Stop>(), leader = 0, first_label = ""
  for (target, total) in standings.all_at {
    point = axes.place(total)
    if not stops.is_empty() and are_close(stops[leader].point, point) {
      stops[leader].label = "{first_label}–{target.label}"
      stops.push(Stop { point, label: "" })
    } else {
      (leader, first_label) = (stops.size, target.label.replace("%", ""))
      stops.push(Stop { point, label: target.label })
    }
  }

  stops
}

fn are_close(a: Point, b: Point) -> Bool { (a.x - b.x).abs() < 14.0 and (a.y - b.y).abs() < 14.0 }

fn axes_of(standings: Standings) -> Axes {
  Axes {
    across: Scale(standings.scores().map(it => it.shipped).max() else 0),
    up: Scale(standings.scores().map(it => it.disappointed).max() else 0),
  }
}

fn labels_of(yours: Point, left_alone: Point, curve: [Stop], width: F64) -> List<Label> {
  (you, stops) = (yours.at_width(width), curve.map(stop => stop.point.at_width(width)))
  title = Area { left: 0.0, top: 0.0, right: 124.0, bottom: 14.0 }
  better = Area { left: width - 60.0, top: plot_bottom - 22.0, right: width, bottom: plot_bottom }

  // Labels may use the margins above and to the right, which have no figures in them.
  plot = Plot {
    bounds: Area { left: 0.0, top: 0.0, right: width + 14.0, bottom: plot_bottom },
    marks: stops.map(stop => around(stop, 4.0))
      + [around(you, 6.0), around(left_alone.at_width(width), 10.5), title, better],
    curve: stops,
  }

  targets = curve
    .filter(stop => stop.label != "")
    .map(stop => Wanted { text: stop.label, point: stop.point.at_width(width) })
  labels.lay_out([Wanted { text: "You", point: you, is_below: true }] + targets, plot)
}

pub view Scatter(standings: Standings) {
  // The chart stretches and its text doesn't, so where a label fits depends on this.
  var width = 540.0

  fn measure(element: HTMLElement) {
    ResizeObserver(_ => @width = element.get_bounding_client_rect().width).observe(element)
  }

  axes = axes_of(standings)
  curve = curve_of(standings, axes)
  (yours, left_alone) = (axes.place(standings.yours), axes.place(standings.left_alone))

  <figure>
    <div class="frame" on.mount={measure(element)}>
      <svg
        class="scatter"
        height={plot_bottom + 38.0}
        role="img"
        aria-label="Customers disappointed against features shipped"
      >
        <Grid axes={axes}/>
        for i in 1..curve.size {
          (from, to) = (curve[i - 1].point, curve[i].point)
          <line class="curve" x1="{from.x}%" y1={from.y} x2="{to.x}%" y2={to.y}/>
        }
        <Labels all={labels_of(yours, left_alone, curve, @width)}/>
        for i, stop in curve key i {
          <circle class="all-at" cx="{stop.point.x}%" cy={stop.point.y} r="4"/>
        }
        <circle class="left-alone" cx="{left_alone.x}%" cy={left_alone.y} r="10"/>
        <circle class="yours" cx="{yours.x}%" cy={yours.y} r="6"/>
      </svg>
    </div>
    <figcaption>
      <span class="key-yours">"Your bank"</span>
      <span class="key-all-at">"All at one target"</span>
      <span class="key-left-alone">"Left alone, with the opening targets"</span>
    </figcaption>
  </figure>
}

// The pointers come first, so that none is drawn over a label.
view Labels(all: List<Label>) {
  for label in all.filter(it => it.has_pointer) key label.text {
    <line class="pointer" x1={label.point.x} y1={label.point.y} x2={label.tip.x} y2={label.tip.y}/>
  }
  for label in all key label.text {
    <text
      class="label"
      class.you={label.text == "You"}
      class.target={label.text != "You"}
      class.leftward={label.tip.x < label.point.x}
      class.rightward={label.tip.x > label.point.x}
      x={label.tip.x}
      y={label.area().bottom - 2.5}
    >
      {label.text}
    </text>
  }
}

view Grid(axes: Axes) {
  for tick in axes.up.ticks() {
    <line class="grid" x1="0" x2="100%" y1={axes.y_of(tick)} y2={axes.y_of(tick)}/>
    <text class="up" x="-6" y={axes.y_of(tick) + 4.0}>{tick.with_commas()}</text>
  }
  for tick in axes.across.ticks() {
    <text class="across" x="{axes.across.percent(tick)}%" y={plot_bottom + 16.0}>"{tick}"</text>
  }
  <text class="title" x="-44" y="10">"Customers disappointed"</text>
  <text class="title across-title" x="50%" y={plot_bottom + 34.0}>"Features shipped"</text>
  <text class="better" x="100%" y={plot_bottom - 8.0}>"Better ↘"</text>
}
