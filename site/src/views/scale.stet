// A chart's axis, which starts at zero and ends at a round number.

pub type Scale { step: Int, pub readonly top: Int }

// The smallest such axis that reaches `highest` in five steps or fewer.
pub fn Scale.new(highest: Int) -> Scale {
  var magnitude = 1
  loop {
    for multiple in [1, 2, 5] {
      step = multiple * magnitude
      if step * 5 >= highest {
        return Scale { step, top: max(highest.ceil_div(step), 1) * step }
      }
    }

    magnitude *= 10
  }
}

pub fn Scale.ticks(self) -> List<Int> { List.filled_by(Size(@top / @step + 1), i => i * @step) }

// How far along the axis a value is, from 0 to 100.
pub fn Scale.percent(self, value: Int) -> F64 { F64(value) * 100.0 / F64(@top) }

expect Scale(0).ticks() == [0, 1]
expect Scale(3588).ticks() == [0, 1000, 2000, 3000, 4000]
expect Scale(5001).ticks() == [0, 2000, 4000, 6000]
expect Scale(240).percent(50) == 20.0
