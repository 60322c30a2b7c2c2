// Decides which picture is asked for, and when. The controller shows it from the start of a turn.
import ./timer { Ticks }

pub type Playlist {
  pictures: Size,
  hold: Ticks,
  presses_ahead: List<Ticks>,      // with the soonest last
  pub readonly picture: Size = 0,  // the one that was last asked for
  pub readonly next_change: Ticks,
}

// The presses of the button may be in any order.
pub fn Playlist.new(pictures: Size, hold: Ticks, presses: [Ticks]) -> Playlist {
  require pictures >= 1, hold > 0

  // With one picture a press has to change nothing, and even a spare wake can start a shift sooner.
  presses_ahead = if pictures == 1 { List<Ticks>() } else { presses.sorted().reversed() }
  next_change = change_time(hold, presses_ahead)
  Playlist { pictures, hold, presses_ahead, next_change }
}

// Moves on by one picture, for the press or the end of a hold that's due at `next_change`. Another
// press may be due at the same time. The per-column loop calls this, so it mustn't divide.
pub fn Playlist.advance(edit self) {
  now = @next_change
  if @presses_ahead.last() == now { _ = @presses_ahead.pop() }
  @picture = if @picture + 1 < @pictures { @picture + 1 } else { 0 }
  @next_change = change_time(now + @hold, @presses_ahead)
}

fn change_time(hold_end: Ticks, presses_ahead: [Ticks]) -> Ticks {
  if presses_ahead.last() is some(press) { min(press, hold_end) } else { hold_end }
}
