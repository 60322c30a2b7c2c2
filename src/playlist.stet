// Decides which picture is asked for, and when. The controller shows it from the start of a turn.
import ./timer { Ticks }

pub type Playlist {
  pictures: Size,
  hold: Ticks,
  presses_ahead: List<Ticks>,      // with the soonest last
  pub readonly picture: Size = 0,  // the one that was last asked for
  pub readonly next_change: Ticks,
}
  claim @picture < @pictures and @hold > 0
  claim every i in 0..@presses_ahead.size, j in 0..i { @presses_ahead[i] <= @presses_ahead[j] }

  // No press is left behind, where it would be lost.
  claim every press in @presses_ahead { @next_change <= press }

// Whether the next change is at the soonest press or at the hold's end, whichever comes first.
spec fn Playlist.is_holding_until(self, hold_end: Int) -> Bool {
  @next_change == hold_end or (@next_change < hold_end and @presses_ahead.has(@next_change))
}

// The presses of the button may be in any order.
pub fn Playlist.new(pictures: Size, hold: Ticks, presses: [Ticks]) -> Playlist {
  require pictures >= 1, hold > 0

  claim result.pictures == pictures and result.hold == hold
  claim result.picture == 0 and result.is_holding_until(hold)
  claim if pictures == 1 {
    result.presses_ahead.is_empty()
  } else {
    is_permutation(result.presses_ahead, presses)
  }

  // With one picture a press has to change nothing, and even a spare wake can start a shift sooner.
  presses_ahead = if pictures == 1 { List<Ticks>() } else { presses.sorted().reversed() }
  next_change = change_time(hold, presses_ahead)
  Playlist { pictures, hold, presses_ahead, next_change }
}

// Moves on by one picture, for the press or the end of a hold that's due at `next_change`. Another
// press may be due at the same time. The per-column loop calls this, so it mustn't divide.
pub fn Playlist.advance(edit self) {
  claim @picture == (old @picture + 1) % @pictures
  claim @is_holding_until(old @next_change + @hold)
  claim @pictures == old @pictures and @hold == old @hold

  // Just one press is used up if any is due, even as a hold runs out. Otherwise none is.
  claim if (old @presses_ahead).has(old @next_change) {
    old @presses_ahead == @presses_ahead + [old @next_change]
  } else {
    old @presses_ahead == @presses_ahead
  }

  // The pictures never move on twice at one moment, except for another press.
  claim @next_change > old @next_change or @presses_ahead.has(old @next_change)

  now = @next_change
  if @presses_ahead.last() == now { _ = @presses_ahead.pop() }
  @picture = if @picture + 1 < @pictures { @picture + 1 } else { 0 }
  @next_change = change_time(now + @hold, @presses_ahead)
}

fn change_time(hold_end: Ticks, presses_ahead: [Ticks]) -> Ticks {
  if presses_ahead.last() is some(press) { min(press, hold_end) } else { hold_end }
}
