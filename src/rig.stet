// Runs the rotor, the sensor and the board together, from one interrupt to the next.
import ./board { Board }
import ./controller { Mode }
import ./layout { Layout }
import ./motor { Profile, Rotor, Step }
import ./packing { Reel }
import ./playlist { Playlist }
import ./sensor { Sensor }
import ./timer { Ticks }
import ./wobble { Wobble }

// A time during which the lights don't change. The column is what the drivers' latches hold.
pub data Span { start: Ticks, end: Ticks, start_angle: F64, end_angle: F64, column: [u8]? }
  where start < end

pub type State = showing(picture: Size) | overdue | unsteady

pub data Event { at: Ticks, state: State }

pub data Outcome {
  events: List<Event> = [],  // each change of state, from `unsteady` at the start
  turns: Int = 0,
  pulses: Int = 0,  // whether or not they were ignored
  bounces_ignored: Int = 0,
  strays_ignored: Int = 0,
  relights: Int = 0,
  columns_due: Int = 0,
  columns_on_time: Int = 0,
  columns_late: Int = 0,
  wobble: Wobble = Wobble(),
}

pub fn Outcome.believed_pulses(self) -> Int { @pulses - @bounces_ignored - @strays_ignored }

const no_limit = 1 << 60

type Rig {
  board: Board,
  sensor: Sensor,
  playlist: Playlist,
  turns_per_column: F64,
  next_wake: Ticks = no_limit,
  state: State = :unsteady,
  columns_begun: Size = 0,  // in this turn
  was_lit: Bool = false,
  outcome: Outcome = Outcome {},
}

// Runs the whole profile, and asks for the next picture at each of the `presses`, and each time
// that a picture has had its `hold`. `watch` is given spans that cover the run, in order.
pub fn run(
  take reel: Reel,
  layout: Layout,
  profile: Profile,
  hold: Ticks,
  presses: [Ticks],
  watch: fn(Span),
) -> Outcome {
  require hold > 0

  playlist = Playlist(reel.pictures, hold, presses)
  var rotor = Rotor(profile)
  var rig = Rig {
    board: Board(reel, layout.controller, layout.serial_hz),
    sensor: Sensor(profile.sensor, profile.seed),
    playlist,
    turns_per_column: 1.0 / F64(layout.columns),
  }

  while rotor.step() is some(step) {
    if step.index_time() is some(time) {
      rig.sensor.on_index(time)
      rig.outcome.turns += 1
    }

    rig.run_columns(step, watch)
  }

  rig.outcome
}

// This is the per-column loop. Only `deliver_pulse`, which runs for each pulse, may divide.
// test/no-division.py looks for both by name.
fn Rig.run_columns(edit self, step: Step, watch: fn(Span)) {
  var now = step.start, angle = step.start_angle
  while now < step.end {
    if now == @playlist.next_change { @request_next_picture(now) }
    if now == @next_wake {
      @board.wake(now)
      @observe(now, angle)
    }

    while @sensor.next_pulse() == now { @deliver_pulse(now, angle) }

    // An ignored pulse doesn't even end a span, which could change how the view is rounded.
    var end = min(step.end, min(@next_wake, @playlist.next_change))
    while @sensor.next_pulse() is some(at) and at < end {
      if @board.controller.verdict(at) is :believed {
        end = at
      } else {
        @deliver_pulse(at, step.angle_at(at))
      }
    }

    if end == now { continue }  // A turn's first column can be too short to last a tick.
    end_angle = step.angle_at(end)
    watch(Span {
      start: now,
      end,
      start_angle: angle,
      end_angle,
      column: @board.chain.lit_column(),
    })

    (now, angle) = (end, end_angle)
  }
}

// Several presses may be due at once.
fn Rig.request_next_picture(edit self, now: Ticks) {
  while @playlist.next_change == now { @playlist.advance() }
  @board.request(@playlist.picture)
  @next_wake = now
}

fn Rig.deliver_pulse(edit self, now: Ticks, angle: F64) {
  @sensor.remove_pulse()
  @outcome.pulses += 1
  match @board.pulse(now) {
    :bounce => @outcome.bounces_ignored += 1
    :stray => @outcome.strays_ignored += 1
    :believed => {
      @columns_begun = 0
      @observe(now, angle)
    }
  }
}

// Takes note of what an interrupt has changed.
fn Rig.observe(edit self, now: Ticks, angle: F64) {
  @next_wake = @board.next_wake(no_limit)
  is_lit = @board.chain.lit_column() is not none
  if @board.controller.mode is :painting(turn) and turn.sweep.column >= @columns_begun {
    column = turn.sweep.column

    // Columns that are shorter than a tick come due several at a time.
    for due in @columns_begun..=column { @outcome.wobble.add(angle, F64(due) * @turns_per_column) }
    @outcome.columns_due += column + 1 - @columns_begun
    @outcome.columns_on_time += Int(is_lit)
    @columns_begun = column + 1
  } else if is_lit and not @was_lit {
    @outcome.columns_late += 1
  }

  @was_lit = is_lit
  state = state_of(@board.controller.mode)
  if state != @state {
    if @state is :overdue and state is :showing(_) { @outcome.relights += 1 }
    @state = state
    @outcome.events.push(Event { at: now, state })
  }
}

fn state_of(mode: Mode) -> State {
  match mode {
    :painting(turn) => :showing(turn.picture)
    :overdue => :overdue
    :unsteady => :unsteady
  }
}
