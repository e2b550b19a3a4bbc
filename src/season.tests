import random { Rng }

fn Season.all_signal(edit self) {
  for seat in @yet_to_signal() { @signal(seat, :fine) }
}

test "a move waits for every signal, and then duty passes on" {
  var season = Season(2, 1)
  season.signal(0, :cold)
  expect season.signal(0, :hot) fails :already_signaled
  expect season.play(0, :pass) fails :signals_first

  season.signal(1, :fine)
  expect season.play(1, :pass) fails :not_your_turn
  season.play(0, :pass)
  expect season.on_duty() == 1 and season.yet_to_signal() == [0, 1]
}

test "a card is played from the hand, and replaced from the deck" {
  var season = Season(1, 1)
  season.hands[0] = [:water, :leaves, :leaves]
  season.all_signal()
  expect season.play(0, :sand) fails :no_such_card
  expect season.play(0, :water(1)) fails :not_leaves

  var deck = copy season.deck
  season.play(0, :leaves)
  expect season.hands[0] == [:water, deck.draw(), :leaves]

  season.all_signal()
  season.play(0, :pass)
  expect season.hands[0] == deck.draw_hand()
}

test "the keeper who played draws, and the others keep their hands" (seed: Int) {
  var season = Season(4, seed)
  for day in 0..24 {
    season.all_signal()
    seat = day % 4
    var hands = copy season.hands, deck = copy season.deck
    if hands[seat].find(:water) is some(slot) {
      season.play(seat, :water(0))
      hands[seat][slot] = deck.draw()
    } else {
      season.play(seat, :pass)
      hands[seat] = [deck.draw(), deck.draw(), deck.draw()]
    }

    expect season.hands == hands
  }
}

test "a new layer is what its card says, and as warm as the day" {
  var pile = Mound.new()
  work(edit pile, :leaves, :frost)
  work(edit pile, :sand, :scorcher)
  expect pile.layers[6..]
    == [Layer { fill: :dry_leaves, heat: 40 }, Layer { fill: :sand, heat: 480 }]
}

test "a season has 24 days, shared equally" {
  keepers = each(1..=4)
  var season = Season(keepers, 1), turns = List.filled(keepers, 0)
  while not season.is_over() {
    season.all_signal()
    turns[season.on_duty()] += 1
    season.play(season.on_duty(), :pass)
  }

  expect turns == List.filled(keepers, 24 / keepers)
  expect season.signal(0, :fine) fails :no_season
  expect season.play(0, :pass) fails :no_season
}

test "the forecast has three days, until the season runs out, and comes true" (seed: Int) {
  var season = Season(2, seed), forecasts = List<List<Weather>>()
  while not season.is_over() {
    forecasts.push(season.view(0).forecast)
    expect season.view(1).forecast == season.view(0).forecast
    season.all_signal()
    season.play(season.on_duty(), :pass)
  }

  report = season.report() else panic("the loop has ended")
  expect forecasts.map(days => days.size) == List.filled(22, 3) + [2, 1]
  for day, days in forecasts { expect days == report.sky[day..day + days.size] }
}

test "neither a day's weather nor a card in a hand can be learned from other seasons" {
  seasons = List.filled_by(200, seed => Season(4, seed))
  expect Set.of(seasons.map(season => season.sky)).size == 200
  for day in 0..24 {
    expect Set.of(seasons.map(season => season.sky[day])) == Set.of(weather.spell_on(day).cards)
  }

  for seat in 0..4 {
    for slot in 0..3 {
      expect Set.of(seasons.map(season => season.hands[seat][slot])).size == 4
    }
  }
}

// ## Privacy

// What's about to happen, which may fairly show a keeper something new.
pub data Ahead { move: Bool, night: Bool }

// Changes all that the keeper in this seat isn't to know, even after what's ahead.
pub fn scramble(edit season: Season, edit rng: Rng, seat: Size, ahead: Ahead) {
  reach = if ahead.night { 1 } else { 0 }
  mound.scramble(edit season.mound, edit rng, season.eggs[seat].layer, reach)
  for day in min(season.day() + 3 + reach, 24)..24 { season.sky[day] = Weather.all[rng.below(5)] }

  on_duty = season.on_duty()
  var deck = Deck(random.new(rng.below(1_000_000)))
  for other in 0..season.eggs.size {
    if other == seat { continue }
    history = List.filled_by(season.day(), _ => Heat(280 + rng.below(120)))
    season.eggs[other] = egg.with_history(season.eggs[other].layer, history)
    if not (ahead.move and other == on_duty) { season.hands[other] = deck.draw_hand() }
  }

  if not (ahead.night and seat == on_duty) { season.deck = deck }
}

// ## Balance
// These play whole seasons with only what a keeper can see, to show that skill matters.

type Style = idle | always_water | thoughtful

fn honest_signal(view: View) -> Signal {
  if view.temperature < 335 { :cool } else if view.temperature > 345 { :warm } else { :fine }
}

// The moves that a keeper would like to make, best first.
fn wishes(style: Style, view: View) -> List<Move> {
  if style is :idle { return [] }
  if style is :always_water { return [:water(0)] }

  (shallow, deep) = (view.signals[0], view.signals[view.signals.size - 1])
  top = view.fills.size - 1
  is_sunny = view.forecast[0].heat > 340
  var moves = List<Move>()
  if deep == :cool and view.fills[0] is :dry_leaves { moves.push(:water(0)) }
  if shallow == :cool and is_sunny { moves.append([:leaves, :sand]) }
  if shallow == :cool and view.fills[top] is :dry_leaves { moves.push(:water(top)) }
  if shallow == :warm and not is_sunny { moves.append([:sand, :leaves]) }
  if view.forecast[0] is :sun and view.fills[top] is :sand { moves.push(:leaves) }
  moves
}

// How many eggs in a hundred hatch, over a hundred seasons.
fn hatch_rate(style: Style, keepers: Int) -> Int {
  var hatched = 0
  for seed in 0..100 {
    var season = Season(keepers, seed)
    while not season.is_over() {
      for seat in 0..keepers { season.signal(seat, honest_signal(season.view(seat))) }

      on_duty = season.on_duty()
      for move in wishes(style, season.view(on_duty)) + [Move.pass] {
        season.play(on_duty, move) catch _ { continue }
        break
      }
    }

    hatched += season.eggs.count(each_egg => each_egg.hatches())
  }

  hatched / keepers
}

test "neglect and blind watering hatch few eggs, and heeding the signals hatches many" {
  keepers = each(1..=4)
  expect hatch_rate(:idle, keepers) < 5
  expect hatch_rate(:always_water, keepers) < 25

  // A lone keeper has one late reading, from the middle, to steer both the bed and the cover by.
  (low, high) = if keepers == 1 { (40, 60) } else { (70, 90) }
  expect low <= hatch_rate(:thoughtful, keepers) <= high
}
