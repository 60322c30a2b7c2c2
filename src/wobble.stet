// Measures how far columns land from their places. Every result is in turns, and clockwise is
// positive.

pub type Wobble {
  pub readonly samples: Int = 0,
  origin: F64 = 0.0,  // the first column's error, from which the rest are measured
  sum: F64 = 0.0,
  sum_of_squares: F64 = 0.0,
  least: F64 = F64.infinity(),
  most: F64 = -F64.infinity(),
}

pub data Summary {
  offset: F64,  // the mean error, which turns the whole picture and doesn't move it about
  rms: F64,     // around that mean
  peak_to_peak: F64,
}

pub fn Wobble.new() -> Wobble { Wobble {} }

// Adds one column. Whole turns of difference don't count. Measuring from the first column keeps a
// picture that's half a turn out from seeming to jump between +1/2 and -1/2.
pub fn Wobble.add(edit self, true_angle: F64, intended_angle: F64) {
  difference = true_angle - intended_angle
  if @samples == 0 { @origin = short_way(difference) }
  error = short_way(difference - @origin)
  @samples += 1
  @sum += error
  @sum_of_squares += error * error
  @least = min(@least, error)
  @most = max(@most, error)
}

pub fn Wobble.summary(self) -> Summary? {
  if @samples == 0 { return none }
  mean = @sum / F64(@samples)

  // Rounding can leave the variance of equal errors a hair below 0.
  variance = max(0.0, @sum_of_squares / F64(@samples) - mean * mean)
  Summary { offset: short_way(@origin + mean), rms: variance.sqrt(), peak_to_peak: @most - @least }
}

fn short_way(turns: F64) -> F64 { turns - (turns - 0.5).ceil() }

test "errors are measured around their mean, the short way around the circle" {
  var wobble = Wobble()
  expect wobble.summary() is none
  wobble.add(7.875, 0.0)
  wobble.add(9.125, 0.75)
  expect wobble.summary() == Summary { offset: 0.125, rms: 0.25, peak_to_peak: 0.5 }
}

test "turning the whole picture changes its offset, and not its wobble" {
  offset = F64(each(-7..=8)) / 16.0
  var wobble = Wobble()
  wobble.add(3.0 + offset + 0.125, 0.0)
  wobble.add(4.5 + offset - 0.125, 0.5)
  expect wobble.summary() == Summary { offset, rms: 0.125, peak_to_peak: 0.25 }
}
