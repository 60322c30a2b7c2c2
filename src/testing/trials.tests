// The kits, motors, faults and presses that are generated for tests of whole runs.
import ../layout { Layout }
import ../motor { Profile, SetPoint, Wander }
import ../sensor { Dropout, Flaws }
import ../timer { Ticks }
import ../tuning { Percent, Permille, Rpm, Tuning }
import ./bench { kit, ms, pulses_of, steady }

pub type RunMs = Int where 0 <= it <= 600
pub type HoldMs = Int where 1 <= it <= 256
pub type FewTurns = Int where 1 <= it <= 4

pub table Link | hz: Int {
  quick        | 5_000_000
  marginal     | 28_800  // A column takes just as long to shift as to show.
  slow         | 18_000
}

// The controller's settings that every kind of trial varies.
pub data Tolerances {
  steady_turns: FewTurns,
  steady_permille: Permille,
  overdue_permille: Permille,
  trend_percent: Percent,
}

fn Tolerances.tuning(self, min_rpm: Rpm, max_rpm: Rpm) -> Tuning {
  Tolerances { steady_turns, steady_permille, overdue_permille, trend_percent } = self
  Tuning { min_rpm, max_rpm, steady_turns, steady_permille, overdue_permille, trend_percent }
}

// What a rough trial and a noisy one have in common. Both start at 3000 rpm, and last 600 ms.
pub data Setup { link: Link, tolerances: Tolerances, jitter_us: u8, hold_ms: HoldMs, seed: u8 }

fn Setup.tuning(self) -> Tuning { @tolerances.tuning(min_rpm: 2000, max_rpm: 4000) }

pub fn Setup.hold(self) -> Int { @hold_ms * ms }

fn Setup.profile(self, steady_ms: Int, wander_percent: F64) -> Profile {
  Profile {
    ..steady(steady_ms, 3000.0),
    wander: [Wander { percent: wander_percent, hz: 1.3 }],
    sensor: Flaws { jitter_us: @jitter_us },
    seed: @seed,
  }
}

pub type SpeedChange = Int where -100 <= it <= 100

// A motor that may wander widely, stall or double its speed, with a controller that filters
// nothing.
pub data RoughTrial {
  setup: Setup,
  speed_changes: [SpeedChange; 2],  // in percent
  wander_permille: u8,
  dropout: RunMs?,
  false_pulse: RunMs?,
}

pub fn RoughTrial.layout(self) -> Layout { kit(@setup.tuning(), @setup.link.hz) }

pub fn RoughTrial.profile(self) -> Profile {
  var profile = @setup.profile(steady_ms: 200, wander_percent: F64(@wander_permille) / 10.0)
  for i, change in @speed_changes {
    profile.speed.push(SetPoint { at_ms: 400 + 200 * i, rpm: 3000.0 + 30.0 * F64(change) })
  }

  if @dropout is some(at) {
    profile.sensor.dropouts.push(Dropout { from_ms: at, to_ms: at + 25 })
  }

  if @false_pulse is some(at) { profile.sensor.false_pulses_ms.push(at) }
  profile
}

pub type TurnMs = Int where 0 <= it < 20
pub type FewStrays = Int where 0 <= it <= 3
pub type DebounceTime = Int where 0 <= it <= 7500
pub type BounceDelay = Int where 1 <= it <= 8000

// What goes wrong in one turn's time. False pulses are timed from its start.
pub type Fault = nothing | lost_pulse | false_pulse(TurnMs) | false_pulses(TurnMs, TurnMs)

// A motor that's steady enough to be painted most of the time, with a fault in many of its turns.
pub data NoisyTrial {
  setup: Setup,
  wander_hundredths: u8,  // of a percent
  debounce_us: DebounceTime,
  max_strays: FewStrays,
  relight: Bool,
  bounce_us: BounceDelay?,
  faults: [Fault; 12],
}

pub fn NoisyTrial.layout(self) -> Layout {
  NoisyTrial { debounce_us, max_strays, relight, .. } = self
  kit(Tuning { ..@setup.tuning(), debounce_us, max_strays, relight }, @setup.link.hz)
}

// The faults come in two bursts, each after enough clean turns to bring the lights on.
pub fn NoisyTrial.profile(self) -> Profile {
  var profile = @setup.profile(steady_ms: 600, wander_percent: F64(@wander_hundredths) / 100.0)
  edit sensor = profile.sensor
  if @bounce_us is some(delay) { sensor.bounces_us = [delay] }
  for i, fault in @faults {
    start = 20 * (i + if i < 6 { 7 } else { 14 })
    match fault {
      :nothing => {}
      :lost_pulse => sensor.dropouts.push(Dropout { from_ms: start, to_ms: start + 20 })
      :false_pulse(at) => sensor.false_pulses_ms.push(start + at)
      :false_pulses(first, second) => sensor.false_pulses_ms.extend([start + first, start + second])
    }
  }

  profile
}

pub type RpmTenths = Int where 0 <= it <= 9

// A perfect motor, and a controller with the narrowest range that has its speed.
pub data SettledTrial { whole_rpm: Rpm, tenths: RpmTenths, tolerances: Tolerances }

pub fn SettledTrial.max_rpm(self) -> Rpm { min(@whole_rpm + @tenths.sign(), 100_000) }

pub fn SettledTrial.rpm(self) -> F64 { min(F64(@whole_rpm) + F64(@tenths) / 10.0, F64(@max_rpm())) }

pub fn SettledTrial.tuning(self) -> Tuning { @tolerances.tuning(@whole_rpm, @max_rpm()) }

// When a press comes. Most of these are ties, which times that are drawn freely would seldom make.
pub type Press = at_ms(RunMs) | near_pulse(u8, Nudge) | after_holds(FewHolds, Nudge)
pub type Nudge = Int where -1 <= it <= 1    // in ticks
pub type FewHolds = Int where 0 <= it <= 2  // since the press before it in the list

pub fn press_times(presses: [Press], profile: Profile, hold: Int) -> List<Ticks> {
  pulses = pulses_of(profile)
  var times = List<Ticks>()
  for press in presses {
    time = match press {
      :at_ms(at) => at * ms
      :near_pulse(number, nudge) => pulses[Int(number) % pulses.size] + nudge
      :after_holds(holds, nudge) => (times.last() else 0) + holds * hold + nudge
    }

    times.push(time.clamp(0, profile.end()))
  }

  times
}
