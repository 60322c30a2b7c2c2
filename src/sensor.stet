// A simulated index sensor. It gives one pulse a turn, apart from its flaws.
import json { Json }
import random
import ./timer
import ./timer { Milliseconds, Ticks, ticks_per_microsecond }

pub type JitterMicroseconds = Int where 0 <= it <= 1_000_000
pub type BounceMicroseconds = Int where 1 <= it <= 1_000_000
pub type Bounces = List<BounceMicroseconds> where it.size <= 16, "may have 16 delays at most"

// The sensor sees nothing from the first time until just before the second.
pub data Dropout is Json { from_ms: Milliseconds, to_ms: Milliseconds }
  where from_ms <= to_ms, "from_ms is after to_ms"

pub data Flaws is Json {
  jitter_us: JitterMicroseconds = 0,  // each pulse is late by a random time up to this
  bounces_us: Bounces = [],           // each real pulse is repeated after each of these delays
  dropouts: List<Dropout> = [],
  false_pulses_ms: List<Milliseconds> = [],
}

pub type Sensor {
  jitter_us: JitterMicroseconds,
  bounces_us: Bounces,
  dropouts_ahead: List<Dropout>,  // with the soonest last
  blind_until: Ticks = 0,
  rng: random.Rng,
  pending: Heap<Ticks>,
}

pub fn Sensor.new(flaws: Flaws, seed: Int) -> Sensor {
  var pending = Heap<Ticks>()
  for time in flaws.false_pulses_ms { pending.push(timer.from_ms(time), (a, b) => a < b) }
  Sensor {
    jitter_us: flaws.jitter_us,
    bounces_us: flaws.bounces_us,
    dropouts_ahead: flaws.dropouts.sorted_by(dropout => -dropout.from_ms),
    rng: random.stream(seed, 1),
    pending,
  }
}

// Times have to come in order.
pub fn Sensor.on_index(edit self, time: Ticks) {
  delay = @rng.between(0, @jitter_us * ticks_per_microsecond)
  while @dropouts_ahead.last() is some(dropout) and timer.from_ms(dropout.from_ms) <= time {
    @blind_until = max(@blind_until, timer.from_ms(dropout.to_ms))
    _ = @dropouts_ahead.pop()
  }

  if time < @blind_until { return }
  @pending.push(time + delay, (a, b) => a < b)
  for bounce in @bounces_us {
    @pending.push(time + delay + bounce * ticks_per_microsecond, (a, b) => a < b)
  }
}

// Returns the time of the earliest pulse that has yet to be delivered.
pub fn Sensor.next_pulse(self) -> Ticks? { try @pending.peek() }

pub fn Sensor.remove_pulse(edit self) { _ = @pending.pop((a, b) => a < b) }
