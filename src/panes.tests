import ./samples { Piece, film, generated }

test "a row with a number knows where its value is, and that leads back to the row" (
  pieces: List<Piece>,
) {
  built = generated(pieces)
  for machine in film(built, 60) {
    for pane in Pane.all {
      for index in 0..row_count(pane, machine) {
        shown = row(pane, index, built, machine)
        expect (shown.location is none) == (shown.number is none)
        location = shown.location else continue
        expect travel.value_at(machine, location)?.number == shown.number
        expect row_of(location, machine) == (pane, index)
      }
    }
  }
}
