import random { Rng }
import tasks
import ./season

// ## Limits

// Connects a client, who joins a mound and starts a season alone.
fn State.play_alone(edit self, edit tx: Tx, mound: Name) -> ClientId {
  client = @connect()
  @run(edit tx, client, :join("ann", mound))
  @run(edit tx, client, :at_mound(:start))
  client
}

test "a full server makes room by dropping the game that's been deserted longest" {
  var state = State {}, tx = Tx.for_test()
  first = state.play_alone(edit tx, "first")
  second = state.play_alone(edit tx, "second")
  for i in 2..5_000 { state.run(edit tx, state.connect(), :join("ann", "m{i}")) }
  expect state.play_alone(edit tx, "extra") fails :no_room

  state.disconnect(edit tx, second)
  _ = tasks.sleep(1s)
  state.disconnect(edit tx, first)
  _ = state.play_alone(edit tx, "extra")
  expect state.games.has("first") and not state.games.has("second")
}

test "a season that's kept for a quiet keeper makes way like any other" {
  var state = State {}, tx = Tx.for_test()
  quiet = state.play_alone(edit tx, "first")
  _ = tasks.sleep(30m)
  expect state.judge_silence(edit tx, quiet, 30m) is :cut_off
  _ = tasks.sleep(1s)
  state.disconnect(edit tx, state.play_alone(edit tx, "second"))
  state.drop_longest_deserted()
  expect state.games.keys() == ["second"]
}

test "a deserted game makes way even if it has birds" {
  var state = State {}, tx = Tx.for_test()
  ann = state.connect()
  for command in [Command.join("ann", "gully"), :at_mound(:add_bird), :at_mound(:start)] {
    state.run(edit tx, ann, command)
  }

  state.disconnect(edit tx, ann)
  state.drop_longest_deserted()
  expect not state.games.has("gully")
}

test "a client that doesn't read is dismissed before its outbox grows large" {
  var state = State {}, tx = Tx.for_test()
  client = state.play_alone(edit tx, "gully")
  for _ in 0..100 { state.run(edit tx, client, :at_mound(:look)) }

  outbox = state.take_outbox(client)
  expect outbox.is_last and outbox.text.ends_with("You fell too far behind. Goodbye.\n")
  expect 31 << 10 < outbox.text.size < (32 << 10) + 100
}

// ## For other files' tests, which can't see inside a State

pub fn empty_state() -> State { State {} }

pub fn client_count(state: State) -> Int { state.clients.size() }

pub fn mounds_in(state: State) -> List<Text> { state.games.keys().map(mound => "{mound}").sorted() }

pub fn mound_of(state: State, client: ClientId) -> Name? { state.clients.at(client).mound }

pub fn outbox_of(state: State, client: ClientId) -> Outbox { state.clients.at(client).outbox }

pub fn day_at(state: State, mound: Name) -> Size? { game.day_of(try state.games.get(mound)) }

// Does what keep_time does each second.
pub fn check_clocks(edit state: State, edit tx: Tx, patience: Duration) {
  for mound in state.games.keys() { state.check_clock(edit tx, mound, patience) }
}

// Changes all that this seated client isn't to know.
pub fn scramble(edit state: State, edit rng: Rng, client: ClientId, ahead: season.Ahead) {
  mound = mound_of(state, client) else panic("the client is seated")
  game.scramble(edit state.games.at_to_edit(mound), edit rng, client, ahead)
}
