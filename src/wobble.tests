import random

test "errors are measured around their mean, the short way around the circle" {
  var wobble = Wobble()
  expect wobble.summary() is none
  wobble.add(7.875, 0.0)
  wobble.add(9.125, 0.75)
  expect wobble.summary() == Summary { offset: 0.125, rms: 0.25, peak_to_peak: 0.5 }
}

test "turning the whole picture changes its offset, and not its wobble" {
  offset = F64(each(-7..=8)) / 16.0
  var wobble = Wobble()
  wobble.add(3.0 + offset + 0.125, 0.0)
  wobble.add(4.5 + offset - 0.125, 0.5)
  expect wobble.summary() == Summary { offset, rms: 0.125, peak_to_peak: 0.25 }
}

type Spread = Int where 0 <= it <= 64

fn rms_from(offset: F64, errors: [F64]) -> F64 {
  distances = errors.map(error => error - offset - (error - offset).round())
  (distances.sum(distance => distance * distance) / F64(errors.size)).sqrt()
}

test "the wobble is how far columns are from where the picture stands, whichever comes first" (
  place: u8,
  stray: u8,
  spread: Spread,
  seed: u32,
) {
  var rng = random.new(seed), errors: List<F64> = [F64(place) / 256.0 + F64(stray % 8) / 8.0]
  for _ in 0..40 {
    errors.push(F64(place) / 256.0 + (rng.float() - 0.5) * F64(spread) / 64.0)
  }

  var forward = Wobble(), backward = Wobble()
  for error in errors { forward.add(error, 0.0) }
  for error in reverse errors { backward.add(error, 0.0) }
  summary = try forward.summary()
  expect (summary.rms - (try backward.summary()).rms).abs() < 1e-7

  // It's never less than is seen, nor much more than would be seen from any other offset.
  expect summary.rms > rms_from(summary.offset, errors) - 1e-7
  for i in 0..64 {
    expect summary.rms < rms_from(F64(i) / 64.0, errors) + 1.0 / 16.0
  }
}
