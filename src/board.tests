import ./packing { Format }

const turn = 400_000
const column = 100_000
const shift = 1000

// Returns a board with two pictures of four columns, just after this many even pulses.
fn after_pulses(pulses: Int) -> Board {
  var reel = Reel(Format { lights: 1, bits: 8 }, 4)
  for picture in 0..2 {
    reel.add_picture((index, edit levels) => levels.copy_from([0, u8(index), u8(picture)]))
  }

  var board = Board(reel, Tuning {}, 24 * 16_000_000 / shift)
  for _ in 0..pulses { board.pulse_after(turn) }
  board
}

// Lets time pass, waking the controller only when it has asked.
fn Board.wait(edit self, ticks: Int) {
  end = @chain.now + ticks
  while @next_wake(end + 1) <= end { @wake(@next_wake(end + 1)) }
  @chain.now = end
}

fn Board.pulse_after(edit self, ticks: Int) {
  @wait(ticks)
  _ = @pulse(@chain.now)
}

// Returns the picture and the column that the lights themselves show.
fn Board.seen(self) -> (Int, Int)? {
  bytes = try @chain.lit_column()
  (Int(bytes[0]), Int(bytes[1]))
}

test "the lights stay dark until the sixth even pulse" {
  var board = after_pulses(each(0..6))
  for _ in 0..4 {
    expect board.seen() is none
    board.wait(column)
  }
}

test "each column is lit on time, from the first of the first steady turn" {
  var board = after_pulses(6)
  for index in 0..4 {
    expect board.seen() == (0, index)
    board.wait(column - 1)
    expect board.seen() == (0, index)
    board.wait(1)
  }
}

test "a picture that's asked for in mid-turn waits for the next pulse" {
  var board = after_pulses(6)
  asked_at = each(0..4) * column + each(0, shift - 1, shift, column - 1)
  board.wait(asked_at)
  board.request(1)
  board.wait(turn - asked_at)
  expect board.seen() == (0, 3)

  board.pulse_after(0)
  if asked_at >= 3 * column + shift {
    // The turn's last interrupt had passed, with the old picture's first column loaded.
    expect board.seen() is none
    board.wait(shift)
  }

  expect board.seen() == (1, 0)
}

test "the lights go dark at the tick when the pulse is overdue, until the speed is steady again" {
  var board = after_pulses(6)
  board.wait(turn + 8000)
  expect board.seen() == (0, 3)
  board.wait(1)
  expect board.seen() is none and board.controller.mode is :overdue

  for _ in 0..4 {
    board.pulse_after(if board.controller.mode is :overdue { 0 } else { turn + 8001 })
    expect board.seen() is none
  }

  board.pulse_after(turn + 8001)
  expect board.seen() == (0, 0)
}

test "a false pulse puts the lights out" {
  var board = after_pulses(6)
  board.pulse_after(turn / 2)
  expect board.seen() is none and board.controller.mode is :unsteady
}

test "a wake that's so late that the wrong column is loaded leaves the lights dark" {
  var board = after_pulses(6)
  board.wake(board.chain.now + 2 * column)
  expect board.seen() is none
  board.wait(column)
  expect board.seen() == (0, 3)
}
