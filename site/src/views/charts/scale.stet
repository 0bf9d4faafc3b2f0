// A chart's axis, which begins and ends at round numbers.

pub data Scale { bottom: Int = 0, top: Int, step: Int }

// An axis of about five round steps that holds both values.
pub fn Scale.holding(smallest: Int, largest: Int, least_step: Int = 1) -> Scale {
  // Nothing is drawn off the chart.
  claim result.bottom <= smallest and largest <= result.top and result.bottom < result.top

  step = round_step(max((largest - smallest).ceil_div(5), least_step))
  bottom = step * smallest.floor_div(step)
  Scale { bottom, top: max(step * largest.ceil_div(step), bottom + step), step }
}

// The first of 1, 2, 5, 10, 20 and so on that's large enough.
fn round_step(least: Int) -> Int {
  claim result >= 1

  var power = 1
  while 5 * power < least { power *= 10 }
  if power >= least { power } else if 2 * power >= least { 2 * power } else { 5 * power }
}

pub fn Scale.ticks(self) -> List<Int> {
  List.filled_by((@top - @bottom) / @step + 1, n => @bottom + n * @step)
}

// How far along the axis a value is, as a percentage.
pub fn Scale.percent(self, value: Int) -> F64 { 100.0 * F64(value - @bottom) / F64(@top - @bottom) }

expect Scale.holding(812, 1000).ticks() == [800, 850, 900, 950, 1000]
expect Scale.holding(0, 51).ticks() == [0, 20, 40, 60]
expect Scale.holding(0, 0, least_step: 10).ticks() == [0, 10]
expect Scale.holding(812, 1000).percent(850) == 25.0
