// A simulated rotor that follows a motor profile. Only the simulation knows its true angle.
import json { Json }
import math { tau }
import random
import ./sensor { Flaws }
import ./timer
import ./timer { Milliseconds, Ticks, ticks_per_minute, ticks_per_second }

pub type MotorRpm = F64 where 0.0 <= it <= 100_000.0, "must be 0 to 100000"
pub type WanderPercent = F64 where 0.0 <= it <= 50.0, "must be 0 to 50"
pub type WanderHz = F64 where 0.0 <= it <= 500.0, "must be 0 to 500"

pub data SetPoint is Json { at_ms: Milliseconds, rpm: MotorRpm }

// A sine wave in the speed, which rises and falls by this share of it.
pub data Wander is Json { percent: WanderPercent, hz: WanderHz }

// The speed changes evenly from each point to the next, and the run ends at the last.
pub type SetPoints = List<SetPoint>
  where is_timeline(it), "needs two points or more, in order of at_ms and starting at 0"

// This keeps the rotor going forward, and to less than a turn in each step.
pub type Wanders = List<Wander>
  where it.sum(wander => F64(wander.percent)) <= 50.0, "adds up to more than 50 percent"

pub data Profile is Json {
  speed: SetPoints,
  wander: Wanders = [],
  sensor: Flaws = Flaws {},
  seed: Int = 0,  // chooses where each wave starts, and the sensor's jitter
}

fn is_timeline(points: [SetPoint]) -> Bool {
  points.size >= 2
    and points[0].at_ms == 0
    and every i in 1..points.size { points[i - 1].at_ms < points[i].at_ms }
}

pub fn Profile.end(self) -> Ticks { timer.from_ms(@speed[@speed.size - 1].at_ms) }

// A quarter of a millisecond, so that every set point falls between two steps.
pub const step_ticks = ticks_per_second / 4000

// A short time, over which the speed is taken to be constant. Angles are in turns, and the rotor
// passes the index sensor at each whole number.
pub data Step { start: Ticks, end: Ticks, start_angle: F64, turns_per_tick: F64 }

pub fn Step.angle_at(self, time: Ticks) -> F64 {
  @start_angle + F64(time - @start) * @turns_per_tick
}

// Returns the first tick at which the rotor has reached the index, if it does so in this step.
pub fn Step.index_time(self) -> Ticks? {
  index = @start_angle.floor() + 1.0
  if @angle_at(@end) < index { return none }
  wait = ((index - @start_angle) / @turns_per_tick).ceil()
  @start + wait.to_int_clamped(0, @end - @start)  // Rounding could leave it just past the end.
}

// Speeds are in turns per tick.
data Ramp { start: Ticks, end: Ticks, start_speed: F64, acceleration: F64 }
data Wave { share: F64, radians_per_tick: F64, phase: F64 }

pub type Rotor {
  ramps: List<Ramp>,
  waves: List<Wave>,
  ramp_index: Size = 0,
  now: Ticks = 0,
  angle: F64 = 0.5,  // It starts opposite the sensor.
}

pub fn Rotor.new(profile: Profile) -> Rotor {
  points = profile.speed
  var rng = random.stream(profile.seed, 0)
  Rotor {
    ramps: List.filled_by(points.size - 1, i => ramp_between(points[i], points[i + 1])),
    waves: profile.wander.map(wander => Wave {
      share: wander.percent / 100.0,
      radians_per_tick: tau * wander.hz / F64(ticks_per_second),
      phase: tau * rng.float(),
    }),
  }
}

fn ramp_between(from: SetPoint, to: SetPoint) -> Ramp {
  (start, end) = (timer.from_ms(from.at_ms), timer.from_ms(to.at_ms))
  Ramp {
    start,
    end,
    start_speed: from.rpm / F64(ticks_per_minute),
    acceleration: (to.rpm - from.rpm) / F64(ticks_per_minute) / F64(end - start),
  }
}

// Turns the rotor on by one step. Returns none when the profile has ended.
pub fn Rotor.step(edit self) -> Step? {
  ramp = try @ramps.get(@ramp_index)
  middle = @now + (step_ticks >> 1)
  var wander = 1.0
  for wave in @waves {
    wander += wave.share * (wave.phase + wave.radians_per_tick * F64(middle)).sin()
  }

  speed = wander * (ramp.start_speed + ramp.acceleration * F64(middle - ramp.start))
  step = Step { start: @now, end: @now + step_ticks, start_angle: @angle, turns_per_tick: speed }
  @now = step.end
  @angle = step.angle_at(step.end)
  if @now == ramp.end { @ramp_index += 1 }
  step
}
