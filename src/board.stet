// A simulated board: the controller, wired to its timer and to a chain of light drivers.
import ./chain { Chain, SerialHz }
import ./controller { Controller }
import ./drivers { Drivers }
import ./filter { Verdict }
import ./packing { Reel }
import ./timer { Ticks }
import ./tuning { Tuning }

pub type Board { pub readonly controller: Controller, pub readonly chain: Chain }
  claim @chain.agrees_with(@controller.feeder)

  // The lights themselves are dark, or show the very bytes of the column that's due.
  claim if @chain.lit_column() is some(bytes) {
    @controller.mode is :painting(turn)
      and @controller.feeder.reel.has(turn.due())
      and bytes == @controller.feeder.reel.column(turn.due())
  }

// Whether the column that's due was all shifted in by this time, and yet the lights are dark.
spec fn is_needlessly_dark(earlier: Board, later: Board, now: Int) -> Bool {
  later.controller.mode is :painting(turn)
    and earlier.controller.feeder.loaded == turn.due()
    and earlier.chain.busy_until <= now
    and later.chain.lit_column() is none
}

pub fn Board.new(take reel: Reel, tuning: Tuning, serial_hz: SerialHz) -> Board {
  claim result.chain.lit_column() is none

  var chain = Chain(reel.format.column_size(), serial_hz)
  controller = with Drivers = edit chain { Controller(reel, tuning) }
  Board { controller, chain }
}

// Returns when the alarm or the serial link will next interrupt, if that's before `limit`.
// Otherwise it returns `limit`.
pub fn Board.next_wake(self, limit: Ticks) -> Ticks {
  claim if @controller.alarm() is some(at) { result <= at }
  claim if @chain.shift_end() is some(at) { result <= at }

  min(limit, min(@controller.alarm() else limit, @chain.shift_end() else limit))
}

pub fn Board.request(edit self, picture: Size) { @controller.request(picture) }

// A crash or a hang in an interrupt would leave a column lit. The chain panics if it's latched
// during a shift, so the claims here and in `pulse` rule that out too.
pub fn Board.wake(edit self, now: Ticks) {
  claim never panics
  claim terminates
  claim not is_needlessly_dark(old self, self, now)
  claim if old @controller.mode is :painting(turn) and now >= turn.overdue_at {
    @chain.lit_column() is none
  }

  @chain.now = now
  with Drivers = edit @chain { @controller.on_wake(now) }
}

pub fn Board.pulse(edit self, now: Ticks) -> Verdict {
  claim never panics
  claim terminates
  claim result == (old @controller).verdict(now)
  claim if result is :believed { not is_needlessly_dark(old self, self, now) }

  // An ignored pulse changes nothing that's lit or being shifted, and doesn't move the alarm.
  claim if result is not :believed {
    @chain.lit_column() == (old @chain).lit_column()
      and @chain.busy_until == old @chain.busy_until
      and @controller.alarm() == (old @controller).alarm()
  }

  @chain.now = now
  with Drivers = edit @chain { @controller.on_pulse(now) }
}
