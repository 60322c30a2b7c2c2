// The wand's firmware. The board calls `new` at power-up, `on_pulse` when the index sensor fires,
// and `on_wake` when the alarm goes off or a shift ends. A spare call of `on_wake` does no harm.
import ./drivers { Drivers, Feeder }
import ./filter { Filter, Verdict }
import ./packing { ColumnId, Reel }
import ./predictor { Predictor, Pulse }
import ./sweep { Sweep, is_too_early, is_too_late }
import ./timer { Ticks }
import ./tuning { Tuning }

pub type Mode = unsteady | overdue | painting(Turn)

pub data Turn { picture: Size, sweep: Sweep, overdue_at: Int }

pub fn Turn.due(self) -> ColumnId { ColumnId { picture: @picture, index: @sweep.column } }

pub type Controller {
  pub readonly mode: Mode = :unsteady,
  pub readonly feeder: Feeder,
  filter: Filter = Filter(),
  predictor: Predictor,
  next_picture: Size = 0,
}
  // A turn is only painted from a forecast, which takes a steady speed.
  claim if @mode is :painting(turn) {
    @predictor.forecast is some(forecast)
      and turn.overdue_at == forecast.overdue_at
      and turn.sweep.forecast == forecast
      and turn.sweep.columns == @feeder.reel.columns
  }

  // Only the reel's own pictures are asked for.
  claim @next_picture < @feeder.reel.pictures
  claim if @mode is :painting(turn) { turn.picture < @feeder.reel.pictures }

  // Whatever is lit is the column that's due, of this turn's picture.
  claim if @feeder.lit is some(lit) { @mode is :painting(turn) and lit == turn.due() }

  // Only a pulse starts a turn or changes its picture, whatever methods are added. So between
  // pulses the picture stays the same, and dark lights stay dark.
  claim every method except [on_pulse] {
    if @mode is :painting(turn) {
      old @mode is :painting(earlier) and turn.picture == earlier.picture
    }
  }

// Whether the link has been given the column that will be needed soonest.
spec fn Controller.is_loading_ahead(self) -> Bool {
  loaded = @feeder.loaded else return false
  next_turn = ColumnId { picture: @next_picture, index: 0 }
  :painting(turn) = @mode else return loaded == next_turn
  if @feeder.lit is none and loaded == turn.due() { return true }
  if turn.sweep.column + 1 == @feeder.reel.columns { return loaded == next_turn }
  loaded.picture == turn.picture and loaded.index == turn.sweep.column + 1
}

pub fn Controller.new(take reel: Reel, tuning: Tuning) -> Controller {
  require reel.pictures >= 1

  // The lights are dark from the start, however the drivers powered up.
  claim Drivers.blank called and Drivers.show never called
  claim result.mode is :unsteady and result.next_picture == 0 and result.feeder.reel == reel
  claim result.predictor.tuning == tuning and result.predictor.pulses.is_empty()
  claim result.filter == Filter()

  Controller { feeder: Feeder(reel), predictor: Predictor(tuning) }
}

// Chooses the picture for the turns after this one. Call `on_wake` next, so that its first column
// can be shifted ahead.
pub fn Controller.request(edit self, picture: Size) uses nothing {
  require picture < @feeder.reel.pictures

  claim identical(self, Controller { ..old self, next_picture: picture })

  @next_picture = picture
}

// Returns when `on_wake` is next needed.
pub fn Controller.alarm(self) -> Int? {
  // The controller never sleeps past the moment at which the pulse is overdue.
  claim if @mode is :painting(turn) { result is some(at) and at <= turn.overdue_at }

  // It wakes for that, or else when the forecast has the next column start, and never after that.
  claim if @mode is :painting(turn) and result is some(at) {
    (forecast, columns, next) = (turn.sweep.forecast, turn.sweep.columns, turn.sweep.column + 1)
    (at == turn.overdue_at or (next < columns and not is_too_early(forecast, columns, next, at)))
      and (next == columns or not is_too_late(forecast, columns, next, at))
  }

  :painting(turn) = @mode else return none
  if turn.sweep.column_end() is some(end) { min(end, turn.overdue_at) } else { turn.overdue_at }
}

// Returns what `on_pulse` would make of a pulse at this time.
pub fn Controller.verdict(self, now: Ticks) -> Verdict { @filter.verdict(@predictor, now) }

// Whether the last believed pulse started a turn by a relight.
pub fn Controller.is_relit(self) -> Bool { @predictor.is_relit }

pub fn Controller.on_pulse(edit self, now: Ticks) -> Verdict {
  claim result == (old self).verdict(now) and @filter.last_heard == now

  // An ignored pulse leaves the turn, its forecast, the alarm and the drivers just as they were.
  claim if result is not :believed {
    identical(self, Controller { ..old self, filter: @filter })
      and Drivers.shift never called
      and Drivers.show never called
      and Drivers.blank never called
  }

  // Strays can't hold a wrong picture for free: each is counted, and one too many puts it out.
  claim if result is :stray { @filter.strays == old @filter.strays + 1 }
  claim if result is :believed and (old @predictor).is_too_soon(now) { @mode is :unsteady }

  // A turn starts exactly when a believed pulse brings a forecast, with the chosen picture.
  claim if result is :believed {
    (@mode is :painting(_)) == (@predictor.forecast is not none)
      and @predictor.pulses
        == old @predictor.pulses + [Pulse { at: now, is_relight: @predictor.is_relit }]
      and @is_loading_ahead()
  }

  claim if result is :believed and @predictor.forecast is some(forecast) { forecast.start == now }
  claim before Feeder.light(_, id) { id == ColumnId { picture: old @next_picture, index: 0 } }
  claim if result is :believed and @mode is :painting(turn) {
    turn.due() == ColumnId { picture: old @next_picture, index: 0 }
  }

  claim if result is :believed and @mode is not :painting(_) {
    Drivers.blank called and Drivers.show never called
  }

  claim @predictor.tuning == old @predictor.tuning and @next_picture == old @next_picture
  claim @feeder.reel == old @feeder.reel

  verdict = @filter.on_pulse(@predictor, now)
  if verdict is not :believed { return verdict }

  @predictor.on_pulse(now)
  @mode = match @predictor.forecast {
    some(forecast) => :painting(Turn {
      picture: @next_picture,
      sweep: Sweep(forecast, @feeder.reel.columns),
      overdue_at: forecast.overdue_at,
    })
    none => :unsteady
  }

  // This is loaded already, unless the pulse is early or the picture has only just been chosen.
  @feeder.load(ColumnId { picture: @next_picture, index: 0 })
  drive(edit @feeder, @mode, @next_picture)
  :believed
}

// This runs for every column, so neither it nor anything that it calls may divide.
pub fn Controller.on_wake(edit self, now: Ticks) {
  claim before Feeder.light(_, id) { old @mode is :painting(turn) and id.picture == turn.picture }
  claim identical(@predictor, old @predictor) and @filter == old @filter

  // The turn goes on until its pulse is overdue, and no longer.
  claim if old @mode is :painting(turn) { (@mode is :painting(_)) == (now < turn.overdue_at) }
  claim if @mode is not :painting(_) { Drivers.blank called and Drivers.show never called }

  // It moves to a column only once that column's time has come, and stays only until the next
  // one's.
  claim if @mode is :painting(turn) and old @mode is :painting(earlier) {
    (forecast, columns, column) = (turn.sweep.forecast, turn.sweep.columns, turn.sweep.column)
    column >= earlier.sweep.column
      and (column == earlier.sweep.column or not is_too_early(forecast, columns, column, now))
      and (column + 1 == columns or not is_too_late(forecast, columns, column + 1, now + 1))
  }

  claim if @alarm() is some(at) { at > now }
  claim @is_loading_ahead() and @next_picture == old @next_picture
  claim @feeder.reel == old @feeder.reel

  if edit @mode is :painting(turn) {
    if now < turn.overdue_at { turn.sweep.advance_to(now) } else { @mode = :overdue }
  }

  drive(edit @feeder, @mode, @next_picture)
}

// Lights the column that's due, and starts shifting the one after it.
fn drive(edit feeder: Feeder, mode: Mode, next_picture: Size) {
  claim before Feeder.light(_, id) { mode is :painting(turn) and id == turn.due() }

  next_turn = ColumnId { picture: next_picture, index: 0 }
  :painting(turn) = mode else {
    feeder.darken()
    return feeder.load(next_turn)
  }

  due = turn.due()
  feeder.light(due)

  // If the column that's due is still being shifted, it can be lit late. Any other is given up.
  if feeder.lit is none and feeder.loaded == due { return }
  if due.index + 1 < feeder.reel.columns {
    feeder.load(ColumnId { picture: due.picture, index: due.index + 1 })
  } else {
    feeder.load(next_turn)
  }
}
