// A plain version of the rules for when the lights are on, and which picture they show. It shares
// no code with the firmware or the playlist, so that one slip can't change both.
import ../layout { Layout }
import ../motor { Profile }
import ../timer { Ticks }
import ../tuning { Tuning }
import ./bench { Observation, ms, observe, pulses_of }

const minute = 60_000 * ms

// Expects a run's lights and counts to be those of the plain version. A half-shifted column would
// make the chain panic.
pub fn expect_the_plain_rules(layout: Layout, profile: Profile, hold: Int, presses: [Ticks] = []) {
  Observation { outcome, flashes, .. } = observe(layout, profile, hold, presses)
  pulses = pulses_of(profile)
  turns = plain_turns(pulses, layout.controller)
  expect outcome.pulses == pulses.size and outcome.believed_pulses() == turns.size
  expect outcome.strays_ignored == turns.sum(turn => turn.strays)
  expect outcome.relights == turns.count(turn => turn.is_relit)

  // The kit's one light takes 24 bits. A link surely keeps up if it needs a tenth of a column's
  // time.
  shift = (24 * 1000 * ms).ceil_div(layout.serial_hz)
  keeps_up = 10 * shift * layout.columns <= shortest_turn(layout.controller)

  var checked = 0
  for i, PlainTurn { start, deadline, .. } in turns {
    next = turns.get(i + 1)?.start else profile.end()
    end = min(next, deadline else start)
    turn = flashes.filter(flash => start <= flash.start < next)
    checked += turn.size
    picture = plain_picture(start, hold, presses)
    expect turn.all(flash => flash.end <= end and flash.picture == picture)
    for k in 1..turn.size { expect turn[k - 1].index < turn[k].index }

    // With a link that keeps up, a turn that may be lit is, from its first column to its end.
    // That column is a shift late if the pulse is early, or its picture was only just asked for.
    if keeps_up and end - start > ms {
      expect (try turn.first()).start - start <= shift and (try turn.last()).end == end
      for k, flash in turn {
        expect flash.index == k and (k == 0 or turn[k - 1].end == flash.start)
      }
    }
  }

  expect checked == flashes.size
}

// A believed pulse, and the turn that it starts.
data PlainTurn {
  start: Int,
  last_turn: Int,  // how long the turn before it counts as
  is_steady: Bool,
  is_relit: Bool,
  deadline: Int?,  // how long the lights may stay on, or none if they have to be dark
  strays: Int = 0,
}

fn plain_turns(pulses: [Int], tuning: Tuning) -> List<PlainTurn> {
  var turns = List<PlainTurn>()
  for i, start in pulses {
    if i == 0 {
      turns.push(PlainTurn {
        start,
        last_turn: 0,
        is_steady: false,
        is_relit: false,
        deadline: none,
      })

      continue
    }

    if start - pulses[i - 1] < 16 * tuning.debounce_us { continue }

    previous = turns[turns.size - 1]
    (earlier, gap) = (previous.last_turn, start - previous.start)
    is_painted = previous.deadline is some(deadline) and start < deadline
    shortest = max(shortest_turn(tuning), earlier - allowed_change(tuning, earlier))
    if is_painted and gap < shortest and plain_stray_count(turns) < tuning.max_strays {
      turns[turns.size - 1].strays += 1
      continue
    }

    is_overdue = previous.deadline is not none and not is_painted
    is_relit = tuning.relight
      and is_overdue
      and not previous.is_relit
      and is_plainly_steady(tuning, earlier, gap / 2)
    is_steady = is_relit or (not is_overdue and is_plainly_steady(tuning, earlier, gap))
    last_turn = if is_relit { gap / 2 } else { gap }
    expected = if is_relit { last_turn } else { gap + (gap - earlier) * tuning.trend_percent / 100 }
    latest = start + max(expected + 4, expected * (1000 + tuning.overdue_permille) / 1000)
    is_allowed = is_steady and turns.last_items(tuning.steady_turns - 1).all(turn => turn.is_steady)
    deadline = if is_allowed { latest + 1 } else { none }
    turns.push(PlainTurn { start, last_turn, is_steady, is_relit, deadline })
  }

  turns
}

fn is_plainly_steady(tuning: Tuning, earlier: Int, later: Int) -> Bool {
  [earlier, later].all(period => shortest_turn(tuning) <= period <= longest_turn(tuning))
    and (later - earlier).abs() <= allowed_change(tuning, earlier)
}

// The timer may measure a turn a tick outside the speed range.
fn shortest_turn(tuning: Tuning) -> Int { minute.ceil_div(tuning.max_rpm) - 1 }

fn longest_turn(tuning: Tuning) -> Int { minute / tuning.min_rpm + 1 }

// Two equal turns may measure 2 ticks apart.
fn allowed_change(tuning: Tuning, earlier: Int) -> Int {
  max(2, earlier * tuning.steady_permille / 1000)
}

// Adds up the strays, back to the last turn that was dark, relit or had none.
fn plain_stray_count(turns: [PlainTurn]) -> Int {
  var count = 0
  for i, turn in reverse turns {
    if turn.deadline is none or (turn.strays == 0 and i < turns.size - 1) { break }
    count += turn.strays
    if turn.is_relit { break }
  }

  count
}

// Counts the presses up to this time, and the whole holds that fit around them.
fn plain_picture(time: Int, hold: Int, presses: [Ticks]) -> Int {
  var moves = 0, since = 0
  for press in presses.filter(press => press <= time).sorted() {
    if press > since { moves += (press - since - 1) / hold }
    moves += 1
    since = press
  }

  (moves + (time - since) / hold) % 3
}
