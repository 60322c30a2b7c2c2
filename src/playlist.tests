// Returns the times of the first few changes, each with the picture that it asks for.
fn changes(take playlist: Playlist, count: Size) -> List<(Int, Int)> {
  List.filled_by(count, _ => {
    at = playlist.next_change
    playlist.advance()
    (at, playlist.picture)
  })
}

test "each picture is held in turn, and after the last comes the first" {
  expect changes(Playlist(3, hold: 10, presses: []), 4) == [(10, 1), (20, 2), (30, 0), (40, 1)]
}

test "a press cuts a hold short, and later holds follow on from it" {
  expect changes(Playlist(3, hold: 10, presses: [14]), 4) == [(10, 1), (14, 2), (24, 0), (34, 1)]
}

test "every press counts, in any order, even at time 0 or at the same time as another" {
  expect changes(Playlist(3, hold: 10, presses: [5, 0, 7, 5]), 5)
    == [(0, 1), (5, 2), (5, 0), (7, 1), (17, 2)]
}

test "a press takes the place of a hold that runs out in its own tick, and of no earlier one" {
  expect changes(Playlist(3, hold: 10, presses: [10]), 2) == [(10, 1), (20, 2)]
  expect changes(Playlist(3, hold: 10, presses: [10, 10]), 3) == [(10, 1), (10, 2), (20, 0)]
  expect changes(Playlist(3, hold: 10, presses: [3, 13]), 3) == [(3, 1), (13, 2), (23, 0)]
  expect changes(Playlist(3, hold: 10, presses: [11]), 3) == [(10, 1), (11, 2), (21, 0)]
}
