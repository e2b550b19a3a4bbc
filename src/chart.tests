import ./season { Season }

// An egg in layer 2, after some sunny days over a bed that was watered each time it dried.
fn overheated_egg(days: Size) -> Egg {
  var pile = Mound.new(), deep = Egg(1)
  for day in 0..days {
    if day % 3 == 0 { pile.wet(0) }
    pile.pass_night(:sun)
    deep.end_day(pile)
  }

  deep
}

test "a chart has a mark for each day, and shades the range" {
  deep = overheated_egg(8)
  expect deep.history == [320, 326, 332, 338, 345, 352, 358, 365]
  expect egg_chart(deep, "bo").lines().first_items(7) == [
    "bo's egg, in layer 2 (O grew, x didn't)",
    "37 C |                       x",
    "36 C |  .  .  .  .  .  .  O  .",
    "35 C |  .  .  .  .  O  O  .  .",
    "34 C |  .  .  .  O  .  .  .  .",
    "33 C |  .  O  O  .  .  .  .  .",
    "32 C |  O  .  .  .  .  .  .  .",
  ]
}

test "a near miss is drawn outside the range" {
  expect [304, 315, 319, 320, 360, 361].map(heat => level(heat)) == [30, 31, 31, 32, 36, 37]
}

test "the hatchlings are named and counted" {
  var grown = Egg(4)
  for _ in 0..16 { grown.end_day(Mound.new()) }
  expect hatchlings([grown, overheated_egg(1)], ["ann", "bo"]) == """
      (o>  ann's egg grew on 16 days, and a chick digs its way out!
      (_)  bo's egg grew on 1 day of the 16 it needed, and lies still.
    Hatched: 1 of 2.
    """
}

test "the accounts show each gain and loss" {
  var pile = Mound.new()
  pile.wet(0)
  pile.pass_night(:cloud)
  pile.dig()
  pile.add(mound.Layer { fill: :sand, heat: 160 })
  expect accounts(pile).ends_with(
    "1920 at first + 20 rot\n- 40 weather + 160 in layers added - 280 dug off = 1780 now."
  )
}

test "an ending fits in 80 columns, and marks the days that each egg grew" (seed: Int) {
  var game = Season(4, seed)
  while game.report() is none {
    for seat in 0..4 { game.signal(seat, :fine) }
    game.play(game.on_duty(), :water(0)) catch _ { game.play(game.on_duty(), :pass) }
  }

  report = game.report() else panic("the loop has ended")
  text = ending(report, List<Text>.filled(4, "abcdefghijkl"))
  expect text.lines().all(line => line.size <= 80)
  expect text.count("  O") == report.eggs.sum(each_egg => each_egg.growth)
  expect text.count("  O") + text.count("  x") == 4 * 24
}
