// Returns how long the silence after each clip is.
fn gaps(played: [Step]) -> List<Int> {
  var found = List<Int>()
  for step in played {
    match step {
      :clip(_) => found.push(0)
      :pause_ms(ms) => found[found.size - 1] += ms
    }
  }

  found
}

test "every gap is longer in the repeat, and not just their total" (drawn: List<Piece>) {
  pieces = drawn.filter(piece => piece is not :unrecorded(_))
  slow = gaps(steps(pieces, :repeat))
  for at, gap in gaps(steps(pieces, :first)) { expect slow[at] > gap }
}
