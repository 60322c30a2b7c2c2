// A simulated chain of light drivers, on a serial link that takes time to shift a column.
import ./drivers { Drivers, Feeder }
import ./timer { Ticks, ticks_per_second }

pub type SerialHz = Int where 1 <= it <= 1_000_000_000

// Returns how long a column of this many bytes takes to shift, rounded up to a whole tick.
pub fn shift_ticks(column_size: Size, serial_hz: SerialHz) -> Int {
  (8 * column_size * ticks_per_second).ceil_div(serial_hz)
}

pub type Chain {
  pub now: Ticks = 0,
  shift_ticks: Int,
  pub readonly busy_until: Int = 0,
  registers: List<u8>,  // what the shift registers will hold at `busy_until`
  latches: List<u8>,
  is_enabled: Bool = true,
}

// Whether the chain holds just what the feeder believes that it does.
pub spec fn Chain.agrees_with(self, feeder: Feeder) -> Bool {
  size = feeder.reel.format.column_size()
  @registers.size == size
    and @latches.size == size
    and 0 <= @shift_ticks <= 1 << 60
    and (if feeder.loaded is some(id) {
      feeder.reel.has(id) and @registers == feeder.reel.column(id)
    })
    and @is_enabled == (feeder.lit is not none)
    and (if feeder.lit is some(id) { feeder.reel.has(id) and @latches == feeder.reel.column(id) })
}

pub fn Chain.new(column_size: Size, serial_hz: SerialHz) -> Chain {
  // Real drivers power up holding junk, and may have their outputs on.
  junk = List.filled(column_size, u8(0xa5))
  Chain { shift_ticks: shift_ticks(column_size, serial_hz), registers: junk, latches: junk }
}

// Returns when the column that's being sent will be complete. The link raises an interrupt then.
pub fn Chain.shift_end(self) -> Int? {
  if @now < @busy_until { @busy_until } else { none }
}

// Returns the packed column that's lit, or none in the dark.
pub fn Chain.lit_column(self) -> [u8]? {
  if @is_enabled { @latches[..] } else { none }
}

pub Chain is Drivers {
  fn shift(edit self, column: [u8]) {
    @registers.copy_from(column)
    @busy_until = @now + @shift_ticks
  }

  fn is_busy(self) -> Bool { @now < @busy_until }

  fn show(edit self) {
    if @now < @busy_until { panic("a column was latched before it was fully shifted") }
    @latches.copy_from(@registers)
    @is_enabled = true
  }

  fn blank(edit self) { @is_enabled = false }
}
