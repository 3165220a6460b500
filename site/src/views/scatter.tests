import test_tabs { BrowserTab, css, wait }
import ../first_quarter { diary_after }
import ../helpers { coordinate, open_saved }
import ../rules/allowance { Target }
import ../rules/services { Service }
import ../rules/standing_rule { Rule }
import ../world/calendar { quarter_start }
import ../world/quarter { Diary, Given, Quarter }

fn overlaps(a: Area, b: Area) -> Bool {
  a.left < b.right and b.left < a.right and a.top < b.bottom and b.top < a.bottom
}

// Each label has to keep off the axes' figures and titles, the points, the curve and the others.
// `points` has the lead's, then the one that's left alone, and then the curve's.
fn check_clear(boxes: [Area], points: [Point], width: F64) {
  var drawn = List<Area>()
  for i, point in points {
    drawn.push(around(point.at_width(width), [6.0, 10.0, 4.0][min(i, 2)]))
    if i < 3 { continue }

    from = points[i - 1]
    for step in 0..100 {
      part = F64(step) / 100.0
      (x, y) = (from.x + (point.x - from.x) * part, from.y + (point.y - from.y) * part)
      drawn.push(around(Point { x, y }.at_width(width), 1.0))
    }
  }

  for i, box in boxes {
    expect box.left >= 0.0
      and box.right <= width + 14.0
      and box.top >= (if box.left < 124.0 { 14.0 } else { 0.0 })
      and box.bottom <= plot_bottom
    expect drawn.filter(it => overlaps(box, it)) == []
      and not boxes[..i].any(it => overlaps(box, it))
  }
}

// Every label has to find a place, which is clear however wide the chart is.
fn check_layout(all: Standings) {
  axes = axes_of(all)
  (curve, points) = (curve_of(all, axes), all.scores().map(it => axes.place(it)))
  for width in [214.0, 300.0, 540.0, 1012.0] {
    placed = labels_of(axes.place(all.yours), axes.place(all.left_alone), curve, width)
    expect placed.size == 1 + curve.count(stop => stop.label != "")
    check_clear(placed.map(label => label.area()), points, width)
  }
}

fn check_quarter(seed: Int, rule: Rule, target: Target) {
  var played = Quarter(seed)
  for service in Service.all {
    _ = played.obey(service, :set_rule(rule))
    _ = played.obey(service, :set_target(target))
  }

  // The points move most in the first days.
  while not played.has_ended() {
    played.advance()
    hours = played.now() - quarter_start
    if hours % (if hours < 72 { 3 } else { 120 }) == 0 { check_layout(Standings(played)) }
  }
}

test "the labels are clear throughout a quarter, under any rule and target" (
  seed: u16,
  rule: Rule,
  target: Target,
) {
  set_time_limit(120s)
  check_quarter(seed, rule, target)
}

test "a label that the others would hem in still finds a place" {
  check_quarter(26, :ask_me, :t99_5)
  check_quarter(2, :ask_me, :t99_8)
  check_quarter(100, :ask_me, :t99_99)
}

test "the labels are clear when every point is in one corner" {
  total = Score { shipped: each(0, 5), disappointed: each(0, 5), hours_frozen: 0 }
  all_at = Target.all.map(target => (target, total))
  check_layout(Standings { yours: total, left_alone: total, all_at })
}

fn check_page(tab: BrowserTab) {
  plot = tab.bounding_box(css(".scatter"))
  boxes = List.filled_by(tab.count(css(".scatter .label")), i => {
    box = tab.bounding_box(css(".scatter text:nth-child({i + 1} of .label)"))

    // The box has a pixel or two of space above and below the letters.
    (left, top) = (box.x - plot.x, box.y - plot.y)
    Area { left, top: top + 2.0, right: left + box.width, bottom: top + box.height - 2.0 }
  })

  circles = [Text("circle.yours"), "circle.left-alone"]
    + List.filled_by(7, i => "circle:nth-child({i + 1} of .all-at)")
  points = circles.map(it => Point { x: coordinate(tab, it, "cx"), y: coordinate(tab, it, "cy") })
  expect boxes.size > 1 and tab.count(css(".scatter .you")) == 1
  check_clear(boxes, points, plot.width)

  // The key is under the chart, which has no circle but its nine points.
  expect tab.count(css(".scatter circle")) == 9
  expect tab.bounding_box(css(".key-left-alone")).y >= plot.y + plot.height
}

test "the labels are clear as they're really drawn, in a crowd and on an axis" with test_tabs {
  set_time_limit(120s)
  crowded = Service.all.map(service => Given {
    hour: quarter_start,
    service,
    order: :set_rule(:always_roll_back),
  })

  frozen =
    Service.all.map(service => Given { hour: quarter_start, service, order: :set_target(:t99_99) })
  for (hours, orders) in [(91 * 24, crowded), (240, crowded), (72, frozen)] {
    tab = open_saved(diary_after(hours, orders))
    tab.click("Features or customers")
    for width in [360, 1100, 1400] {
      tab.resize(width, 900)
      wait(1s)
      check_page(tab)
    }

    tab.close()
  }
}
