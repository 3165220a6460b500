// Finds room for the labels of a chart's points. Everything here is in pixels.

const line_height = 14.0
const clearance = 2.0

// How far from its point a label may stand. Beyond the first, a pointer joins the two.
const gaps = [8.0, 14.0, 26.0, 40.0, 54.0, 68.0, 82.0, 96.0, 110.0, 124.0, 138.0, 152.0]

// These are as (rightward, downward), best first. A curve that rises leaves the first two free, and
// the last eight are for a point on the plot's edge.
const directions = [
  (-0.75, -0.75), (0.75, 0.75), (-1.0, 0.0), (1.0, 0.0),
  (0.0, -1.0), (0.0, 1.0), (0.75, -0.75), (-0.75, 0.75),
  (-0.1, -1.0), (0.1, -1.0), (-0.1, 1.0), (0.1, 1.0),
  (-1.0, -0.1), (1.0, -0.1), (-1.0, 0.1), (1.0, 0.1),
]

pub data Pixel { x: F64, y: F64 }
pub data Area { left: F64, top: F64, right: F64, bottom: F64 }

pub fn around(at: Pixel, radius: F64) -> Area {
  Area { left: at.x - radius, top: at.y - radius, right: at.x + radius, bottom: at.y + radius }
}

fn Area.has(self, other: Area) -> Bool {
  @left <= other.left and other.right <= @right and @top <= other.top and other.bottom <= @bottom
}

fn Area.is_clear_of(self, other: Area) -> Bool {
  @bottom <= other.top
    or other.bottom <= @top
    or @right + clearance <= other.left
    or other.right + clearance <= @left
}

// Only the part of the line that's level with the area matters, and that has to be all to one side.
fn Area.is_clear_of_line(self, from: Pixel, to: Pixel) -> Bool {
  (top, bottom) = (@top - clearance, @bottom + clearance)
  if max(from.y, to.y) < top or min(from.y, to.y) > bottom { return true }

  ends = [from, to].map(end => {
    y = end.y.clamp(top, bottom)
    if y == end.y { end.x } else { from.x + (to.x - from.x) * (y - from.y) / (to.y - from.y) }
  })

  ends.all(x => x > @right + clearance) or ends.all(x => x < @left - clearance)
}

// The text touches `tip`, and runs away from `point`.
pub data Label { text: Text, point: Pixel, tip: Pixel, has_pointer: Bool }

pub fn Label.area(self) -> Area {
  // This is generous, since the font is the device's own.
  width = F64(@text.char_count()) * 7.5 + 6.0
  left = @tip.x - width * share_before(@point.x, @tip.x)
  top = @tip.y - line_height * share_before(@point.y, @tip.y)
  Area { left, top, right: left + width, bottom: top + line_height }
}

fn share_before(point: F64, tip: F64) -> F64 {
  if tip < point { 1.0 } else if tip > point { 0.0 } else { 0.5 }
}

fn Label.points_through(self, other: Label) -> Bool {
  @has_pointer and not other.area().is_clear_of_line(@point, @tip)
}

// Labels stay inside `bounds`, and keep off the rest.
pub data Plot { bounds: Area, curve: List<Pixel>, marks: List<Area> }

fn Plot.has_room_for(self, area: Area) -> Bool {
  for i in 1..@curve.size {
    if not area.is_clear_of_line(@curve[i - 1], @curve[i]) { return false }
  }

  @bounds.has(area) and @marks.all(mark => area.is_clear_of(mark))
}

// A label that's wanted for a point. It goes above the point if it can, unless it `is_below`.
pub data Wanted { text: Text, point: Pixel, is_below: Bool = false }

// Earlier labels have first choice of place. They can hem a later one in, and then that one goes
// first instead. If that doesn't help, a pointer may pass behind a label.
pub fn lay_out(wanted: [Wanted], plot: Plot) -> List<Label> {
  var order = wanted.list()
  for _ in wanted {
    placed = place_all(order, plot, may_cross: false)
    stuck = order.find_where(one => placed.all(label => label.text != one.text)) else return placed
    first = order.remove(stuck)
    order.insert(0, first)
  }

  place_all(wanted, plot, may_cross: true)
}

// A label that there's no room for is left out.
fn place_all(wanted: [Wanted], plot: Plot, may_cross: Bool) -> List<Label> {
  var placed = List<Label>()
  for one in wanted {
    if place(one, plot, placed, may_cross) is some(label) { placed.push(label) }
  }

  placed
}

// The nearest place that's clear of the plot and of the `earlier` labels.
fn place(wanted: Wanted, plot: Plot, earlier: [Label], may_cross: Bool) -> Label? {
  for gap in gaps {
    reach = if wanted.is_below { -gap } else { gap }
    for (across, down) in directions {
      tip = Pixel { x: wanted.point.x + across * reach, y: wanted.point.y + down * reach }
      label = Label { text: wanted.text, point: wanted.point, tip, has_pointer: gap > gaps[0] }
      area = label.area()
      if not (plot.has_room_for(area) and earlier.all(it => area.is_clear_of(it.area()))) {
        continue
      }

      if may_cross or not earlier.any(it => label.points_through(it) or it.points_through(label)) {
        return label
      }
    }
  }

  none
}
