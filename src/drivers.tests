import sim
import tasks
import ./chain { Chain }
import ./packing { Format }

// Column n is the bytes 0, 0 and n.
fn numbered_feeder() -> Feeder {
  var reel = Reel(Format { lights: 1, bits: 8 }, 4)
  reel.add_picture((index, edit levels) => levels[0] = u8(index))
  Feeder(reel)
}

fn column(index: Size) -> ColumnId { ColumnId { picture: 0, index } }

// At 5 MHz, a column's 24 bits take 76.8 ticks.
with Drivers = Chain(3, 5_000_000)

test "the chain powers up lit, and the feeder puts it out" {
  expect Drivers.lit_column() is not none
  _ = numbered_feeder()
  expect Drivers.lit_column() is none
}

test "a column stays dark until its last bit is in" {
  var feeder = numbered_feeder()
  feeder.load(column(1))
  expect Drivers.shift_end() == 77

  Drivers.now = 76
  feeder.light(column(1))
  expect Drivers.lit_column() is none

  Drivers.now = 77
  feeder.light(column(1))
  expect Drivers.lit_column() is some([0, 0, 1])
}

test "one column stays lit while the next is shifted, but not into the next one's time" {
  var feeder = numbered_feeder()
  feeder.load(column(1))
  Drivers.now = 100
  feeder.light(column(1))
  feeder.load(column(2))
  feeder.light(column(1))
  expect Drivers.lit_column() is some([0, 0, 1])

  feeder.light(column(2))
  expect Drivers.lit_column() is none
}

test "a column that wasn't loaded is never lit" {
  var feeder = numbered_feeder()
  if each(false, true) { feeder.load(column(1)) }
  Drivers.now = 100
  feeder.light(column(2))
  expect Drivers.lit_column() is none
}

test "the chain catches code that latches too soon" {
  sim.allow_panics(1)
  expect tasks.isolated(() => with Drivers = Chain(3, 5_000_000) {
    Drivers.shift([1, 2, 3])
    Drivers.show()
  }) fails tasks.StopReport { .. }
}
