import random { Rng }
import tasks
import ./heat { degrees }

type Who = Int where 0 <= it < 4

type Step =
  | speak(Who, Signal)
  | move(Who, Move)
  | look(Who)
  | cut_off(Who)
  | come_back(Who)
  | leave(Who)
  | stand_in(Who)
  | time_out
  | finish_day

fn four_keepers(seed: Int) -> Game {
  var game = Game("gully")
  for who in 0..4 { game.join(ClientId(who), "k{who}", "key{who}") }

  game.start(ClientId(0), seed, Clock.monotonic())
  game
}

fn Game.view(self, seat: Size) -> season.View {
  (@season else panic("a season is under way")).view(seat)
}

fn Game.has(self, who: Who) -> Bool { @seats.any(seat => seat.presence == :here(ClientId(who))) }

// Does what the server would, for a client that could have sent this.
fn Game.take_step(edit self, step: Step) fails Refusal {
  match step {
    :speak(who, word) => if @has(who) { @signal(ClientId(who), word, Clock.monotonic()) }
    :move(who, move) => if @has(who) { @play(ClientId(who), move) }
    :look(who) => if @has(who) { @look(ClientId(who)) }
    :cut_off(who) => if @has(who) { @depart(ClientId(who), :disconnected) }
    :come_back(who) => if not @has(who) { _ = @come_back(ClientId(who), "key{who}") }
    :leave(who) => if @has(who) { @depart(ClientId(who), :left) }
    :stand_in(who) => if @here_count() > 0 { @stand_in("k{who}") }
    :time_out => if @is_anyone_waiting() {
      _ = @time_out(Clock.monotonic(), 2m)
      _ = tasks.sleep(3s)  // So that the next word isn't refused as late.
    }
    :finish_day => for _ in 0..2 {
      if @season is not none and @here_count() > 0 {
        @move_on()
        @play_on()
      }
    }
  }
}

// Each reading in a letter is one that its own keeper's egg has had.
fn Game.expect_private(self, letter: Letter) {
  own = @view(Int(letter.to)).egg
  known = own.history.map(heat => degrees(heat)) + ["32.0"]
  words = letter.text.words().map(word => word.trim_suffix("."))
  readings = words.filter(word => word.has('.') and word.to_float() is not none)
  expect readings.filter(word => not known.has(word)) == []
}

test "whatever keepers do, nobody waits for an absent one or hears of another's egg" (
  seed: Int,
  steps: List<Step>,
) {
  var game = four_keepers(seed)
  for step in steps {
    var draft = copy game
    draft.take_step(step) catch _ { continue }
    game = draft
    if game.season is none { return }

    expect game.here_count() == 0 or game.awaited().any(seat => game.is_here(seat))
    for letter in game.take_letters() { game.expect_private(letter) }
  }
}

test "for a whole season, each keeper is sent just their own egg's reading" (seed: Int) {
  var game = four_keepers(seed)
  for _ in 1..24 {
    _ = game.take_letters()
    game.take_step(:finish_day)
    letters = game.take_letters()
    for letter in letters { game.expect_private(letter) }
    for who in 0..4 {
      reading = "Your egg: {degrees(game.view(who).temperature)} C"
      expect letters.any(letter => letter.to == ClientId(who) and letter.text.contains(reading))
    }
  }
}

test "a keeper who comes back to a deserted mound isn't left waiting for the others" {
  var game = four_keepers(1)
  game.signal(ClientId(1), :fine, Clock.monotonic())
  for who in [1, 2, 3, 0] { game.depart(ClientId(who), :disconnected) }
  expect game.view(1).day == 0

  _ = game.come_back(ClientId(1), "key1")
  expect game.view(1).day == 1 and game.awaited().has(1)
}

test "a bird has no key to its seat" {
  var game = Game("gully")
  game.join(ClientId(0), "ann", "key")
  game.add_bird()
  expect game.come_back(ClientId(1), "") fails :wrong_key
}

test "the layer's number in a watering isn't taken for a reading" {
  four_keepers(1).expect_private(Letter { to: ClientId(1), text: screen.deed("k0", :water(0)) })
}

// The day of the season that's under way.
pub fn day_of(game: Game) -> Size? { game.season.map(current => current.day()) }

// Changes all that this client isn't to know.
pub fn scramble(edit game: Game, edit rng: Rng, client: ClientId, ahead: season.Ahead) {
  seat = game.seat_of(client)
  if edit game.season is some(current) { season.scramble(edit current, edit rng, seat, ahead) }
}
