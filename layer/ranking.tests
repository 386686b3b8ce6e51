type Change = set(u8, u8, u8) | remove(u8)

test "the ranking agrees with a search of every block" (size: u8, changes: List<Change>) {
  blocks = 1 + Int(size) % 13
  var ranking = Ranking.new(blocks), plain = Map<Int, (Int, Int)>()
  for change in changes {
    match change {
      :set(pick, cost, sequence) => {
        ranking.set(Int(pick) % blocks, Rank { cost: cost % 4, sequence })
        plain[Int(pick) % blocks] = (Int(cost % 4), Int(sequence))
      }
      :remove(pick) => {
        ranking.remove(Int(pick) % blocks)
        _ = plain.swap_remove(Int(pick) % blocks)
      }
    }

    expect ranking.lowest().map(block => plain.get(block) else panic("it has no rank"))
      == plain.values().min()
  }
}
