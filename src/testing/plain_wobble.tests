// A plain version of the wobble, from the rotor's angle at every column that comes due. It uses the
// firmware's own forecasts, since those are what the wobble judges.
import ../filter { Filter }
import ../layout { Layout }
import ../motor { Profile, Rotor, Step }
import ../predictor { Predictor }
import ../rig { Outcome }
import ../sweep { Sweep }
import ../tuning { Tuning }
import ../wobble { Summary }
import ./bench { ms, pulses_of }

pub fn expect_wobble_of_all_columns(outcome: Outcome, layout: Layout, profile: Profile) {
  var rotor = Rotor(profile), steps = List<Step>()
  while rotor.step() is some(step) { steps.push(step) }
  due = columns_due(layout, profile)
  expect outcome.columns_due == due.size
  expect_wobble(outcome, due.map(column => {
    steps[column.at / (ms / 4)].angle_at(column.at) - F64(column.index) / F64(layout.columns)
  }))
}

// Expects the wobble of columns that were this many turns from their places.
pub fn expect_wobble(outcome: Outcome, differences: [F64]) {
  expect outcome.wobble.samples == differences.size
  summary = outcome.wobble.summary() else return

  // The circle of errors is cut at a sixteenth, at one of the places that give least
  // wobble.
  plain = List.filled_by(16, cut => plain_wobble(differences, F64(cut) / 16.0))
  expect plain.all(other => summary.rms < other.rms + 1e-9)
  expect plain.any(same => {
    turned = summary.offset - same.offset
    (turned - turned.round()).abs() < 1e-9
      and (summary.rms - same.rms).abs() < 1e-9
      and (summary.peak_to_peak - same.peak_to_peak).abs() < 1e-9
  })
}

fn plain_wobble(differences: [F64], cut: F64) -> Summary {
  errors = differences.map(difference => difference - (difference - cut).ceil())
  mean = errors.sum() / F64(errors.size)
  rms = (errors.sum(error => (error - mean).powi(2)) / F64(errors.size)).sqrt()
  sorted = errors.sorted_by(error => error)
  Summary { offset: mean, rms, peak_to_peak: sorted[sorted.size - 1] - sorted[0] }
}

pub data Due { at: Int, index: Int }

// Returns every column that the forecasts call for. It has no board, so the link plays no part.
pub fn columns_due(layout: Layout, profile: Profile) -> List<Due> {
  pulses = believed_pulses(pulses_of(profile), layout.controller)
  var predictor = Predictor(layout.controller), due = List<Due>()
  for i, pulse in pulses {
    predictor.on_pulse(pulse)
    forecast = predictor.forecast else continue
    last_tick = min(forecast.overdue_at - 1, pulses.get(i + 1) else profile.end() - 1)
    due.push(Due { at: pulse, index: 0 })
    var sweep = Sweep(forecast, layout.columns)
    while sweep.column_end() is some(at) and at <= last_tick {
      first = sweep.column + 1
      sweep.advance_to(at)
      for index in first..=sweep.column { due.push(Due { at, index }) }
    }
  }

  due
}

fn believed_pulses(pulses: [Int], tuning: Tuning) -> List<Int> {
  var filter = Filter(), predictor = Predictor(tuning), believed = List<Int>()
  for pulse in pulses {
    if filter.on_pulse(predictor, pulse) is not :believed { continue }
    predictor.on_pulse(pulse)
    believed.push(pulse)
  }

  believed
}
