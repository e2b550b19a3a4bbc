import random
import ./season { Season }
import ./weather { season_days }

// An egg in layer 2, after some sunny days over a bed that was watered each time it dried.
fn overheated_egg(days: Size) -> Egg {
  var pile = Mound.new(), deep = Egg(1)
  for day in 0..days {
    if day % 3 == 0 { pile.wet(0) }
    pile.pass_night(:sun)
    deep.end_day(pile)
  }

  deep
}

test "a chart has a mark for each day, and shades the range" {
  deep = overheated_egg(8)
  expect deep.history == [320, 326, 332, 338, 345, 352, 358, 365]
  expect egg_chart(deep, "bo").lines().first_items(7) == [
    "bo's egg, in layer 2 (O grew, x didn't)",
    "37 C |                       x",
    "36 C |  .  .  .  .  .  .  O  .",
    "35 C |  .  .  .  .  O  O  .  .",
    "34 C |  .  .  .  O  .  .  .  .",
    "33 C |  .  O  O  .  .  .  .  .",
    "32 C |  O  .  .  .  .  .  .  .",
  ]
}

test "a near miss is drawn outside the range" {
  expect [304, 315, 319, 320, 360, 361].map(heat => level(heat)) == [30, 31, 31, 32, 36, 37]
}

test "the hatchlings are named and counted" {
  var grown = Egg(4)
  for _ in 0..16 { grown.end_day(Mound.new()) }
  expect hatchlings([grown, overheated_egg(1)], ["ann", "bo"]) == """
      (o>  ann's egg grew on 16 days, and a chick digs its way out!
      (_)  bo's egg grew on 1 day of the 16 it needed, and lies still.
    Hatched: 1 of 2.
    """
}

test "the accounts show each gain and loss" {
  var pile = Mound.new()
  pile.wet(0)
  pile.pass_night(:cloud)
  pile.dig()
  pile.add(mound.Layer { fill: :sand, heat: 160 })
  expect accounts(pile).ends_with(
    "1920 at first + 20 rot\n- 40 weather + 160 in layers added - 280 dug off = 1780 now."
  )
}

test "a gain from the weather is added in the accounts" {
  var pile = Mound.new()
  pile.pass_night(:sun)
  expect accounts(pile).ends_with("\n+ 32 weather + 0 in layers added - 0 dug off = 1952 now.")
}

test "the diary has each day's weather and move in that day's column" {
  var sky = [Weather.sun; season_days]
  for day, each_sky in [Weather.frost, :rain, :cloud, :sun, :scorcher] { sky[day] = each_sky }

  first_moves: List<Move> = [:sand, :leaves, :dig, :pass, :water(0), :water(7)]
  moves = first_moves + List<Move>.filled(17, :pass) + [Move.dig]
  expect diary(sky, moves) == """
     sky | fr ra cl su SC su su su su su su su su su su su su su su su su su su su
    move | +s +l  -    w1 w8                                                     -
     day |  1  2  3  4  5  6  7  8  9 10 11 12 13 14 15 16 17 18 19 20 21 22 23 24
    fr frost, ra rain, cl cloud, su sun, SC scorcher
    +s sand, +l leaves, - dig, w1 water layer 1
    """
}

test "a chart that's drawn during a season stops with the last day that has ended" {
  var seed = 0
  while Season(1, seed).view(0).forecast[..2] != [:cloud, :rain] { seed += 1 }

  var game = Season(1, seed)
  for _ in 0..2 {
    game.signal(0, :silent)
    game.play(0, :pass)
  }

  expect draw(game.past(0), "ann") == """
    ann's egg, in layer 4 (O grew, x didn't)
    36 C |  .  .
    35 C |  .  .
    34 C |  .  .
    33 C |  .  .
    32 C |  O  O
     day |  1  2

     sky | cl ra
    move |
     day |  1  2
    fr frost, ra rain, cl cloud, su sun, SC scorcher
    +s sand, +l leaves, - dig, w1 water layer 1
    """
}

// ## Reading an ending as a player would

// The 24 cells of a row.
pub fn cells_of(line: Str) -> List<Text> {
  padded = line.pad_end(78)
  List.filled_by(24, day => "{padded[6 + 3 * day..9 + 3 * day].trim()}")
}

// A keeper's chart in an ending, and then its rows of sky and moves.
pub fn cut_from(text: Str, name: Str) -> Text {
  starts = ["{name}'s egg, in layer ", " sky |"]
  parts = text.split_text("\n\n").filter(part => starts.any(start => part.starts_with(start)))
  expect parts.size == 2
  parts.join("\n\n")
}

// Finds the keeper's name in an ending, and checks all that's said of their egg.
pub fn expect_egg_shown(text: Str, name: Str, layer_number: Int, history: [Heat]) {
  title = "{name}'s egg, in layer {layer_number} (O grew, x didn't)\n"
  chart = text.cut_text("\n\n{title}").1 else panic("there's no chart for {name}")
  rows = chart.cut_text("\n day |").0.lines()
  for day, heat in history {
    marked = rows.filter(line => cells_of(line)[day] is "O" | "x")
    expect marked.size == 1
    expect cells_of(marked[0])[day] == if 320 <= heat <= 360 { "O" } else { "x" }

    degree = marked[0][..2].trim().to_int() else panic("a row has no label")
    expect degree
      == if 315 <= heat < 320 { 31 } else if 360 < heat < 365 { 37 } else { (heat + 5) / 10 }
  }
}

test "each keeper's name is on their own egg's chart and hatchling" (seed: Int) {
  names = List<Text>.filled_by(each(1..=4), seat => "k{seat}")
  var rng = random.new(seed), eggs = List<Egg>()
  for laid in egg.lay(names.size) {
    (low, spread) = [(0, 521), (310, 60), (315, 55)][rng.below(3)]
    eggs.push(egg.with_history(laid.layer, List.filled_by(24, _ => Heat(low + rng.below(spread)))))
  }

  moves = List<Move>.filled(24, :pass)
  report = Report { sky: weather.deal(edit rng), moves, eggs, mound: Mound.new() }
  text = ending(report, names)
  for seat, each_egg in eggs {
    expect_egg_shown(text, names[seat], each_egg.layer + 1, each_egg.history)
    picture = if each_egg.growth >= 16 { "(o>" } else { "(_)" }
    expect text.contains("{picture}  {names[seat]}'s egg grew on {each_egg.growth} day")
  }

  expect text.contains("\n\n{diary(report.sky, report.moves)}\n\n{accounts(report.mound)}\n\n")
  expect text.ends_with(
    "\nHatched: {eggs.count(each_egg => each_egg.growth >= 16)} of {eggs.size}."
  )
}

test "an ending fits in 80 columns, and marks the days that each egg grew" (seed: Int) {
  var game = Season(4, seed)
  while game.report() is none {
    for seat in 0..4 { game.signal(seat, :fine) }
    game.play(game.on_duty(), :water(0)) catch _ { game.play(game.on_duty(), :pass) }
  }

  report = game.report() else panic("the loop has ended")
  text = ending(report, List<Text>.filled(4, "abcdefghijkl"))
  expect text.lines().all(line => line.size <= 80)
  expect text.count("  O") == report.eggs.sum(each_egg => each_egg.growth)
  expect text.count("  O") + text.count("  x") == 4 * 24
}
