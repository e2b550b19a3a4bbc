import sim
import ./season { Season }

// ## Signals

// What a bird says on the last of these mornings, which follow the first of the season.
fn word_after(mornings: [Heat]) -> Signal {
  temperature = mornings.last() else 320
  word(View { ..Season(2, 1).view(1), egg: egg.with_history(1, mornings), temperature })
}

test "outside 33 to 35 C, a bird's word doesn't depend on what came before" (before: Heat) {
  (now, wanted) = each(
    (319, Signal.cold),
    (320, Signal.cool),
    (329, Signal.cool),
    (351, Signal.warm),
    (360, Signal.warm),
    (361, Signal.hot),
  )
  expect word_after([before, now]) == wanted
}

test word_after {
  [310, 329]      => :cool
  [325, 330]      => :rising
  [326, 330]      => :fine
  [355, 350]      => :falling
  [354, 350]      => :fine
  [345, 350]      => :rising
  [335, 330]      => :falling
  [300, 340, 340] => :fine
  [330]           => :rising
  []              => :cool
}

// ## Moves

test "a bird wets the bed for a keeper who's cold, and not for one who's hot" {
  view = View {
    ..Season(2, 1).view(0),
    forecast: [:cloud, :cloud, :cloud],
    hand: [:water, :water, :water],
    temperature: 350,
  }

  expect move(View { ..view, signals: [:fine, :cold] }) == :water(0)
  expect move(View { ..view, signals: [:fine, :hot] }) == :pass
}

test "a bird's move is accepted, whatever the others have said and done" (seed: Int) {
  keepers = each(2..=4)
  var game = Season(keepers, seed)
  while not game.is_over() {
    for seat in 0..keepers { game.signal(seat, sim.one_of(Signal.all)) }

    view = game.view(game.on_duty())
    game.play(view.seat, if Sim.below(2) == 0 { move(view) } else { sim.one_of(view.moves()) })
  }

  expect game.day() == 24
}

table opposite(signal: Signal) -> Signal {
  :cold    => :hot
  :hot     => :cold
  :cool    => :warm
  :warm    => :cool
  :rising  => :falling
  :falling => :rising
  :fine    => :fine
  :silent  => :silent
}

// How often each egg hatches. Ann sits first, with three birds, and always passes.
fn hatchlings(first_seed: Int, seasons: Int, does_ann_lie: Bool) -> [Int; 4] {
  var hatched = [0; 4]
  for seed in first_seed..first_seed + seasons {
    var game = Season(4, seed)
    while not game.is_over() {
      for seat in 0..4 {
        truth = word(game.view(seat))
        game.signal(seat, if seat == 0 and does_ann_lie { opposite(truth) } else { truth })
      }

      on_duty = game.on_duty()
      game.play(on_duty, if on_duty == 0 { :pass } else { move(game.view(on_duty)) })
    }

    for seat in 0..4 {
      if game.view(seat).egg.hatches() { hatched[seat] += 1 }
    }
  }

  hatched
}

test "three birds hatch 75% of the eggs, and ann's hatches far less often if she lies" {
  honest = hatchlings(0, 1000, does_ann_lie: false)
  lying = hatchlings(1000, 1000, does_ann_lie: true)
  expect honest.sum() >= 3000
  expect 3 * lying[0] <= 2 * honest[0]
}
