test "a turn keeps its number, however many share its segment" (steps: List<(u8, u8)>) {
  var turns = Turns(8), seen = List<Turn>()
  for (from, to) in steps {
    turn = match to % 10 {
      8 => Turn { from: outside, to: u32(from % 2) }
      9 => Turn { from: u32(from % 2), to: outside }
      else => Turn { from: u32(from % 2), to: u32(to % 10) }
    }

    expect turns.find(turn) == (seen.find(turn).map(at => u32(at)) else unseen)
    seen.push_unique(turn)
    expect Int(turns.number(turn)) == seen.find(turn)
  }

  expect turns.all == seen
}
