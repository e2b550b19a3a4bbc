import tasks

// Connects a client, who joins a mound and starts a season alone.
fn State.play_alone(edit self, edit tx: Tx, mound: Name) -> ClientId {
  client = @connect()
  @run(edit tx, client, :join("ann", mound))
  @run(edit tx, client, :at_mound(:start))
  client
}

test "a full server makes room by dropping the game that's been deserted longest" {
  var state = State {}, tx = Tx.for_test()
  first = state.play_alone(edit tx, "first")
  second = state.play_alone(edit tx, "second")
  for i in 2..max_games { state.run(edit tx, state.connect(), :join("ann", "m{i}")) }
  expect state.play_alone(edit tx, "extra") fails :no_room

  state.disconnect(edit tx, second)
  _ = tasks.sleep(1s)
  state.disconnect(edit tx, first)
  _ = state.play_alone(edit tx, "extra")
  expect state.games.has("first") and not state.games.has("second")
}

test "a client that doesn't read is dismissed before its outbox grows large" {
  var state = State {}, tx = Tx.for_test()
  client = state.play_alone(edit tx, "gully")
  for _ in 0..100 { state.run(edit tx, client, :at_mound(:look)) }

  outbox = state.take_outbox(client)
  expect outbox.is_last and outbox.text.ends_with("You fell too far behind. Goodbye.\n")
  expect outbox.text.size < max_outbox_size + 100
}
