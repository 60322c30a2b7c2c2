// Decides which picture is asked for, and when. The controller shows it from the start of a turn.
import ./timer { Ticks }

pub type Playlist {
  pictures: Size,
  hold: Ticks,
  pub readonly picture: Size = 0,  // the one that was last asked for
  pub readonly next_change: Ticks,
}

pub fn Playlist.new(pictures: Size, hold: Ticks) -> Playlist {
  require pictures >= 1, hold > 0

  Playlist { pictures, hold, next_change: hold }
}

// Makes the change that's due at `next_change`. The per-column loop calls this, so it can't divide.
pub fn Playlist.advance(edit self) {
  @picture = if @picture + 1 < @pictures { @picture + 1 } else { 0 }
  @next_change += @hold
}
