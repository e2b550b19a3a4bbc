test "the range includes both of its ends" {
  expect [319, 320, 360, 361].map(heat => is_in_range(heat)) == [false, true, true, false]
}

test "a frost stops the shallow egg before it reaches the deep one" {
  var pile = Mound.new(), eggs = lay(2)
  for _ in 0..3 {
    pile.pass_night(:frost)
    for edit egg in eggs { egg.end_day(pile) }
  }

  expect eggs[0].history == [320, 276, 250] and eggs[0].growth == 1
  expect eggs[1].history == [320, 320, 320] and eggs[1].growth == 3
}

test "an egg hatches on sixteen good days, and not on fifteen" {
  var egg = Egg(1)
  for _ in 0..15 { egg.end_day(Mound.new()) }
  expect not egg.hatches()
  egg.end_day(Mound.new())
  expect egg.hatches()
}

test "each size of table has its own depths, shallowest first" {
  depths = List.filled_by(4, i => lay(i + 1).map(egg => egg.layer + 1))
  expect depths == [[4], [5, 2], [5, 4, 2], [5, 4, 3, 2]]
}

pub fn with_history(layer: EggLayer, history: [Heat]) -> Egg {
  Egg { layer, history, growth: history.count(heat => 320 <= heat <= 360) }
}
