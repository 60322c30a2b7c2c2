// Runs the rotor, the sensor and the board together, from one interrupt to the next.
import ./board { Board }
import ./controller { Mode }
import ./layout { Layout }
import ./motor { Profile, Rotor, Step }
import ./packing { Reel }
import ./playlist { Playlist }
import ./sensor { Sensor }
import ./timer { Ticks }
import ./wobble { Wobble }

// A time during which the lights don't change. The column is what the drivers' latches hold.
pub data Span { start: Ticks, end: Ticks, start_angle: F64, end_angle: F64, column: [u8]? }
  where start < end

pub type State = showing(picture: Size) | overdue | unsteady

pub data Event { at: Ticks, state: State }

pub data Outcome {
  events: List<Event> = [],  // each change of state, from `unsteady` at the start
  turns: Int = 0,
  pulses: Int = 0,  // whether or not they were ignored
  bounces_ignored: Int = 0,
  strays_ignored: Int = 0,
  relights: Int = 0,
  columns_due: Int = 0,
  columns_on_time: Int = 0,
  columns_late: Int = 0,
  wobble: Wobble = Wobble(),
}

pub fn Outcome.believed_pulses(self) -> Int { @pulses - @bounces_ignored - @strays_ignored }

pub fn Outcome.columns_missed(self) -> Int { @columns_due - @columns_on_time - @columns_late }

// A steady speed starts a painted turn, whose first column is measured at once, even if it's dark.
pub fn Outcome.was_ever_steady(self) -> Bool { @wobble.samples != 0 }

pub fn Outcome.was_ever_lit(self) -> Bool { @columns_on_time > 0 or @columns_late > 0 }

const no_limit = 1 << 60

type Rig {
  board: Board,
  sensor: Sensor,
  playlist: Playlist,
  turns_per_column: F64,
  next_wake: Ticks = no_limit,
  state: State = :unsteady,
  columns_begun: Size = 0,  // in this turn
  was_lit: Bool = false,
  outcome: Outcome = Outcome {},
}

// Runs the whole profile, and asks for the next picture at each of the `presses`, and each time
// that a picture has had its `hold`. `watch` is given spans that cover the run, in order.
pub fn run(
  take reel: Reel,
  layout: Layout,
  profile: Profile,
  hold: Ticks,
  presses: [Ticks],
  watch: fn(Span),
) -> Outcome {
  require hold > 0

  playlist = Playlist(reel.pictures, hold, presses)
  var rotor = Rotor(profile)
  var rig = Rig {
    board: Board(reel, layout.controller, layout.serial_hz),
    sensor: Sensor(profile.sensor, profile.seed),
    playlist,
    turns_per_column: 1.0 / F64(layout.columns),
  }

  while rotor.step() is some(step) {
    if step.index_time() is some(time) {
      rig.sensor.on_index(time)
      rig.outcome.turns += 1
    }

    rig.run_columns(step, watch)
  }

  rig.outcome
}

// This is the per-column loop. Only `deliver_pulse`, which runs for each pulse, may divide.
// test/no-division.py looks for both by name.
fn Rig.run_columns(edit self, step: Step, watch: fn(Span)) {
  var now = step.start, angle = step.start_angle
  while now < step.end {
    if now == @playlist.next_change { @request_next_picture(now) }
    if now == @next_wake {
      @board.wake(now)
      @observe(now, angle)
    }

    end = @advance_sensor(now, angle, step.end)
    if end == now { continue }  // A turn's first column can be too short to last a tick.
    end_angle = step.angle_at(end)
    watch(Span {
      start: now,
      end,
      start_angle: angle,
      end_angle,
      column: @board.chain.lit_column(),
    })

    (now, angle) = (end, end_angle)
  }
}

// Delivers the pulses that come now, and then any that are ignored, up to the end of the span that
// starts now. Returns that end. An ignored pulse doesn't end a span, since that could change how
// the view is rounded.
fn Rig.advance_sensor(edit self, now: Ticks, angle: F64, step_end: Ticks) -> Ticks {
  loop {
    end = min(step_end, min(@next_wake, @playlist.next_change))
    at = @sensor.next_pulse() else return end
    if at > now and at >= end { return end }
    if at > now and @board.controller.verdict(at) is :believed { return at }

    // Only a believed pulse needs the angle, and that can only be one that comes now.
    @deliver_pulse(at, angle)
  }
}

// Several presses may be due at once.
fn Rig.request_next_picture(edit self, now: Ticks) {
  while @playlist.next_change == now { @playlist.advance() }
  @board.request(@playlist.picture)
  @next_wake = now
}

fn Rig.deliver_pulse(edit self, now: Ticks, angle: F64) {
  @sensor.remove_pulse()
  @outcome.pulses += 1
  match @board.pulse(now) {
    :bounce => @outcome.bounces_ignored += 1
    :stray => @outcome.strays_ignored += 1
    :believed => {
      @outcome.relights += Int(@board.controller.is_relit())
      @columns_begun = 0
      @observe(now, angle)
    }
  }
}

// Takes note of what an interrupt has changed.
fn Rig.observe(edit self, now: Ticks, angle: F64) {
  @next_wake = @board.next_wake(no_limit)
  due = @newly_due_columns()
  @measure_wobble(due, angle)
  @count_columns(due)
  @columns_begun += due
  @list_change(now)
}

// Returns how many columns have come due since the last interrupt. There may be several, if they're
// shorter than a tick.
fn Rig.newly_due_columns(self) -> Size {
  :painting(turn) = @board.controller.mode else return 0
  turn.sweep.column + 1 - @columns_begun
}

fn Rig.measure_wobble(edit self, due: Size, angle: F64) {
  for column in @columns_begun..@columns_begun + due {
    @outcome.wobble.add(angle, F64(column) * @turns_per_column)
  }
}

// A column is on time if it's lit as it comes due, and late if a later interrupt lights it.
fn Rig.count_columns(edit self, due: Size) {
  is_lit = @board.chain.lit_column() is not none
  if due > 0 {
    @outcome.columns_due += due
    @outcome.columns_on_time += Int(is_lit)
  } else if is_lit and not @was_lit {
    @outcome.columns_late += 1
  }

  @was_lit = is_lit
}

fn Rig.list_change(edit self, now: Ticks) {
  state = state_of(@board.controller.mode)
  if state == @state { return }
  @state = state
  @outcome.events.push(Event { at: now, state })
}

fn state_of(mode: Mode) -> State {
  match mode {
    :painting(turn) => :showing(turn.picture)
    :overdue => :overdue
    :unsteady => :unsteady
  }
}
