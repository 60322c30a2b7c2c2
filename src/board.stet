// A simulated board: the controller, wired to its timer and to a chain of light drivers.
import ./chain { Chain, SerialHz }
import ./controller { Controller }
import ./drivers { Drivers }
import ./packing { Reel }
import ./predictor { Tuning }
import ./timer { Ticks }

pub type Board { pub controller: Controller, pub readonly chain: Chain }

pub fn Board.new(take reel: Reel, tuning: Tuning, serial_hz: SerialHz) -> Board {
  var chain = Chain(reel.format.column_size(), serial_hz)
  controller = with Drivers = edit chain { Controller(reel, tuning) }
  Board { controller, chain }
}

// Returns when the alarm or the serial link will next interrupt, if that's before `limit`.
// Otherwise it returns `limit`.
pub fn Board.next_wake(self, limit: Ticks) -> Ticks {
  min(limit, min(@controller.alarm() else limit, @chain.shift_end() else limit))
}

pub fn Board.wake(edit self, now: Ticks) {
  @chain.now = now
  with Drivers = edit @chain { @controller.on_wake(now) }
}

pub fn Board.pulse(edit self, now: Ticks) {
  @chain.now = now
  with Drivers = edit @chain { @controller.on_pulse(now) }
}
