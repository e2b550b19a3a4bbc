fn Season.all_signal(edit self) {
  for seat in @yet_to_signal() { @signal(seat, :fine) }
}

test "a move waits for every signal, and then duty passes on" {
  var season = Season(2, 1)
  season.signal(0, :cold)
  expect season.signal(0, :hot) fails :already_signaled
  expect season.play(0, :pass) fails :signals_first

  season.signal(1, :fine)
  expect season.play(1, :pass) fails :not_your_turn
  season.play(0, :pass)
  expect season.on_duty() == 1 and season.yet_to_signal() == [0, 1]
}

test "a card is played from the hand, and replaced from the deck" {
  var season = Season(1, 1)
  season.hands[0] = [:water, :leaves, :leaves]
  season.all_signal()
  expect season.play(0, :sand) fails :no_such_card
  expect season.play(0, :water(1)) fails :not_leaves

  var deck = copy season.deck
  season.play(0, :leaves)
  expect season.hands[0] == [:water, deck.draw(), :leaves]

  season.all_signal()
  season.play(0, :pass)
  expect season.hands[0] == deck.draw_hand()
}

test "a new layer is what its card says, and as warm as the day" {
  var pile = Mound.new()
  work(edit pile, :leaves, :frost)
  work(edit pile, :sand, :scorcher)
  expect pile.layers[6..]
    == [Layer { fill: :dry_leaves, heat: 40 }, Layer { fill: :sand, heat: 480 }]
}

test "a season has 24 days, shared equally" {
  keepers = each(1..=4)
  var season = Season(keepers, 1), turns = List.filled(keepers, 0)
  while not season.is_over() {
    season.all_signal()
    turns[season.on_duty()] += 1
    season.play(season.on_duty(), :pass)
  }

  expect turns == List.filled(keepers, 24 / keepers)
  expect season.signal(0, :fine) fails :no_season
  expect season.play(0, :pass) fails :no_season
}
