import sim
import ./heat { Heat }
import ./protocol
import ./season { Season }

const pair: List<Text> = ["ann", "bo"]

test "a morning shows the forecast, the mound and the keeper's own egg" {
  view = View {
    ..Season(2, 1).view(1),
    forecast: [:rain, :sun, :cloud],
    fills: [:wet_leaves(1), :sand, :sand, :sand, :sand, :sand, :dry_leaves],
    hand: [:dig, :water, :dig],
    temperature: 319,
  }

  expect morning(view, pair) == """

    === Day 1 of 24, spring ===
    Today: rain 16 C.  Tomorrow: sun 40 C.  Next day: cloud 22 C.
     7             /%%%%%%%%%%%%%\\             dry leaves (cover)
     6           /.................\\           sand (cover)
     5         /.........(_).........\\         ann's egg
     4       /.........................\\       sand
     3     /.............................\\     sand
     2   /...............(_)...............\\   YOUR EGG
     1 /~~~~~~~~~~~~~~~~~~~~~~~~~~~~~~~~~~~~~\\ leaves, wet for 1 night
    Your egg: 31.9 C, TOO COLD (32 to 36).
    It has grown on 0 of the 16 days it needs, with 8 to spare.
    Your hand: dig, water, dig.
    ann tends the mound today.
    > Signal one word: cold, cool, fine, warm, hot, rising, falling
    """
}

test "the prompt follows the day" {
  var game = Season(2, 1)
  game.signal(0, :rising)
  expect prompt(game.view(0), pair) == "Waiting for the other signals."
  expect morning(game.view(1), pair).contains("\nSignals: ann rising.\n")

  game.signal(1, :cold)
  expect prompt(game.view(1), pair) == "Waiting for ann to tend the mound."
  expect prompt(View { ..game.view(0), hand: [:water, :dig, :water] }, pair)
    == "> Your move: dig, water 1, pass"
}

test "a keeper is told once the egg's fate is settled" {
  view = Season(1, 1).view(0)
  expect progress(View { ..view, day: 8 }).ends_with("with 0 to spare.")
  expect progress(View { ..view, day: 9 }).starts_with("It can no longer hatch")

  var grown = copy view.egg
  for _ in 0..16 { grown.end_day(mound.Mound.new()) }
  expect progress(View { ..view, day: 16, egg: grown }).starts_with("It has grown enough")
  expect reading(View { ..view, egg: grown, temperature: 361 })
    == "Your egg: 36.1 C, TOO HOT (32 to 36). Lately: 32.0 > 32.0 > 32.0 > 32.0"
}

test "a lone keeper isn't told that other eggs may hatch, but one of a team is" {
  expect progress(View { ..Season(1, 1).view(0), day: 9 }) == "It can no longer hatch in time."
  expect progress(View { ..Season(2, 1).view(0), day: 9 })
    == "It can no longer hatch in time, but the others may."
}

test "only a keeper in a team is asked to help the others" {
  grown = egg.with_history(3, List.filled(16, Heat(340)))
  expect progress(View { ..Season(1, 1).view(0), day: 16, egg: grown })
    == "It has grown enough to hatch."
  expect progress(View { ..Season(2, 1).view(0), day: 16, egg: grown })
    == "It has grown enough to hatch. Now help the others."
}

test "no morning speaks to a lone keeper of others, however their egg is doing" (seed: Int) {
  var game = Season(1, seed)
  while not game.is_over() {
    game.signal(0, :silent)
    for grown in 0..=game.day() {
      history = List.filled_by(game.day(), day => Heat(if day < grown { 340 } else { 300 }))
      text = morning(View { ..game.view(0), egg: egg.with_history(3, history) }, ["ann"])
      expect ["other", "'s egg", "signal", "waiting"].all(
        word => not text.lower_ascii().contains(word)
      )
    }

    game.play(0, any_move()) catch _ { game.play(0, :pass) }
  }
}

test "every morning fits in 80 columns" (seed: Int) {
  names = List<Text>.filled(4, "abcdefghijkl")
  var game = Season(4, seed)
  while not game.is_over() {
    game.signal(0, :falling)
    expect morning(game.view(1), names).lines().all(line => line.size <= 80)
    for seat in 1..4 { game.signal(seat, :falling) }
    game.play(game.on_duty(), any_move()) catch _ { game.play(game.on_duty(), :pass) }
  }
}

fn any_move() -> Move {
  [Move.sand, :leaves, :dig, :water(0), :water(6)][Sim.below(5)]
}

test deed {
  "bo", :sand     => "bo kicks a layer of sand onto the mound."
  "bo", :leaves   => "bo rakes a layer of dry leaves onto the mound."
  "bo", :dig      => "bo scrapes off the top layer."
  "bo", :water(0) => "bo wets the leaves in layer 1."
  "bo", :pass     => "bo leaves the mound alone, and draws a new hand."
}

test "the moves on offer are just the ones that would be accepted" (seed: Int) {
  var game = Season(1, seed)
  typed: List<Text> =
    ["sand", "leaves", "dig"] + List.filled_by(9, at => "water {at + 1}") + ["pass"]
  while not game.is_over() {
    game.signal(0, :silent)
    var accepted = List<Text>(), outcomes = List<Season>()
    for line in typed {
      :at_mound(:play(move)) = protocol.parse(line) else panic("it's a move")
      var trial = copy game
      trial.play(0, move) catch _ { continue }
      accepted.push(line)
      outcomes.push(trial)
    }

    expect choices(game.view(0)) == accepted
    game = copy outcomes[Sim.below(outcomes.size)]
  }
}

test "a reading at either end of the range is in range" {
  view = View { ..Season(1, 1).view(0), temperature: each(320, 360) }
  expect reading(view).ends_with(" C, in range (32 to 36).")
}

test "a morning has the egg's last four days, its growth, and the time of year" {
  view = View {
    ..Season(1, 1).view(0),
    day: 8,
    egg: egg.with_history(3, [320, 321, 322, 300, 301, 302, 303, 334]),
    temperature: 334,
  }

  text = morning(view, ["ann"])
  expect text.starts_with("\n=== Day 9 of 24, summer ===\n")
  expect text.contains("Lately: 30.1 > 30.2 > 30.3 > 33.4\n")
  expect text.contains("It has grown on 4 of the 16 days it needs, with 4 to spare.")
}

test "an egg's past is shown once it has two days" {
  view = Season(1, 1).view(0)
  expect not reading(View { ..view, egg: egg.with_history(3, [320]) }).contains("Lately")
  expect reading(View { ..view, egg: egg.with_history(3, [310, 320]) }).ends_with("31.0 > 32.0")
}
