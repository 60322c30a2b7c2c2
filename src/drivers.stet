// The serial light drivers, and the only code that talks to them.
import ./packing { ColumnId, Reel }

// A chain of shift registers with output latches, so one column can be lit while the next is
// shifted in.
pub port Drivers {
  // Starts sending a column in the background, in place of any that's still being sent.
  shift(column: [u8])

  // Whether some bits of that column have yet to go out.
  is_busy() readonly -> Bool

  // Copies the shift registers to the latches, whatever they hold, and turns the outputs on.
  show()

  // Turns the outputs off.
  blank()
}

// Feeds a reel's columns to the drivers, and remembers which they hold.
pub type Feeder {
  pub readonly reel: Reel,
  pub readonly loaded: ColumnId? = none,  // in the shift registers, or on its way there
  pub readonly lit: ColumnId? = none,
}

// The drivers may power up with their outputs on, so this turns them off.
pub fn Feeder.new(take reel: Reel) -> Feeder {
  claim Drivers.blank called and Drivers.show never called
  claim result.reel == reel and result.loaded is none and result.lit is none

  Drivers.blank()
  Feeder { reel }
}

// Starts shifting a column in, unless that's been done already.
pub fn Feeder.load(edit self, id: ColumnId) {
  claim @loaded == id and @lit == old @lit
  claim before Drivers.shift(column) { column == (old @reel).column(id) }
  claim (Drivers.shift called) == (old @loaded != id)
  claim Drivers.show never called and Drivers.blank never called

  if @loaded == id { return }
  Drivers.shift(@reel.column(id))
  @loaded = id
}

// Lights a column if all of it has been shifted in. Otherwise the lights go dark, since the column
// before it would be smeared over this one's place.
pub fn Feeder.light(edit self, id: ColumnId) {
  // Only the column that was asked for is ever latched, and only once it's fully shifted.
  claim before Drivers.show() { old @loaded == id and last Drivers.is_busy() returned false }
  claim Drivers.shift never called and @loaded == old @loaded

  // `lit` tells the truth, and a column that's ready isn't left dark.
  claim if @lit is none { Drivers.blank called and Drivers.show never called }
  claim if @lit is some(lit) {
    lit == id and Drivers.blank never called and (old @lit == id or Drivers.show called)
  }

  claim if @lit is none { old @loaded != id or Drivers.is_busy() returned true }

  if @lit == id { return }
  if @loaded == id and not Drivers.is_busy() {
    Drivers.show()
    @lit = id
  } else {
    @darken()
  }
}

pub fn Feeder.darken(edit self) {
  claim @lit is none and Drivers.blank called and Drivers.show never called
  claim Drivers.shift never called and @loaded == old @loaded

  Drivers.blank()
  @lit = none
}
