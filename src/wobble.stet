// Measures how far columns land from their places. Every result is in turns, and clockwise is
// positive.
//
// Whole turns of error don't count, so errors lie on a circle, which has to be cut somewhere before
// they can be averaged. A cut through a picture that stands still would make it seem to jump by a
// turn. So errors are added up by sector, and the cut that gives the least wobble is found at the
// end.

const sector_count = 16

data Sector {
  samples: Int = 0,
  origin: F64 = 0.0,  // its first error, from which the rest are measured to keep their precision
  sum: F64 = 0.0,
  sum_of_squares: F64 = 0.0,
  least: F64 = F64.infinity(),
  most: F64 = -F64.infinity(),
}

pub type Wobble {
  pub readonly samples: Int = 0,
  sectors: [Sector; sector_count] = [Sector {}; sector_count],
}

pub data Summary {
  offset: F64,  // the mean error, which turns the whole picture and doesn't move it about
  rms: F64,     // around that mean
  peak_to_peak: F64,
}

pub fn Wobble.new() -> Wobble { Wobble {} }

// Adds one column.
pub fn Wobble.add(edit self, true_angle: F64, intended_angle: F64) {
  difference = short_way(true_angle - intended_angle)
  number = (difference * F64(sector_count)).ceil().to_int() else panic("angles are finite")
  edit sector = @sectors[number & (sector_count - 1)]
  if sector.samples == 0 { sector.origin = difference }
  error = difference - sector.origin
  sector.samples += 1
  sector.sum += error
  sector.sum_of_squares += error * error
  sector.least = min(sector.least, error)
  sector.most = max(sector.most, error)
  @samples += 1
}

pub fn Wobble.summary(self) -> Summary? {
  if @samples == 0 { return none }
  summaries =
    List.filled_by(sector_count, number => @summary_around(F64(number) / F64(sector_count)))
  try summaries.min_by(summary => summary.rms)
}

// Takes each sector the short way around from this angle.
fn Wobble.summary_around(self, center: F64) -> Summary {
  origins = @sectors.map(sector => short_way(sector.origin - center))
  var sum = 0.0, least = F64.infinity(), most = -F64.infinity()
  for number, sector in @sectors {
    sum += F64(sector.samples) * origins[number] + sector.sum
    least = min(least, origins[number] + sector.least)
    most = max(most, origins[number] + sector.most)
  }

  mean = sum / F64(@samples)
  var squares = 0.0
  for number, sector in @sectors {
    gap = origins[number] - mean
    squares += sector.sum_of_squares + gap * (2.0 * sector.sum + F64(sector.samples) * gap)
  }

  // Rounding can leave the variance of equal errors a hair below 0.
  variance = max(0.0, squares / F64(@samples))
  Summary { offset: short_way(center + mean), rms: variance.sqrt(), peak_to_peak: most - least }
}

fn short_way(turns: F64) -> F64 { turns - (turns - 0.5).ceil() }
