// Returns the times of the first few changes, each with the picture that it asks for.
fn changes(take playlist: Playlist, count: Size) -> List<(Int, Int)> {
  List.filled_by(count, _ => {
    at = playlist.next_change
    playlist.advance()
    (at, playlist.picture)
  })
}

test "each picture is held in turn, and after the last comes the first" {
  expect changes(Playlist(3, hold: 10), 4) == [(10, 1), (20, 2), (30, 0), (40, 1)]
}
