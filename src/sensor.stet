// A simulated index sensor. It gives one pulse a turn, apart from its flaws.
import json { Json }
import random
import ./timer
import ./timer { Milliseconds, Ticks, ticks_per_second }

pub type JitterMicroseconds = Int where 0 <= it <= 1_000_000

// The sensor sees nothing from the first time until just before the second.
pub data Dropout is Json { from_ms: Milliseconds, to_ms: Milliseconds }
  where from_ms <= to_ms, "from_ms is after to_ms"

pub data Flaws is Json {
  jitter_us: JitterMicroseconds = 0,  // each pulse is late by a random time up to this
  dropouts: List<Dropout> = [],
  false_pulses_ms: List<Milliseconds> = [],
}

pub type Sensor { flaws: Flaws, rng: random.Rng, pending: Heap<Ticks> }

pub fn Sensor.new(take flaws: Flaws, seed: Int) -> Sensor {
  var pending = Heap<Ticks>()
  for time in flaws.false_pulses_ms { pending.push(timer.from_ms(time), (a, b) => a < b) }
  Sensor { flaws, rng: random.stream(seed, 1), pending }
}

pub fn Sensor.on_index(edit self, time: Ticks) {
  delay = @rng.between(0, @flaws.jitter_us * (ticks_per_second / 1_000_000))
  if @flaws.dropouts.any(dropout => dropout.covers(time)) { return }
  @pending.push(time + delay, (a, b) => a < b)
}

fn Dropout.covers(self, time: Ticks) -> Bool {
  timer.from_ms(@from_ms) <= time < timer.from_ms(@to_ms)
}

// Returns the time of the earliest pulse that has yet to be delivered.
pub fn Sensor.next_pulse(self) -> Ticks? { try @pending.peek() }

pub fn Sensor.remove_pulse(edit self) { _ = @pending.pop((a, b) => a < b) }
