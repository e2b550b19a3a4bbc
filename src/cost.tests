// What a mound costs on a busy server. This goes through the port, as the server does, since that's
// where a change copies the state. It counts bytes and steps, which are the same however slow the
// machine is.
import runtime
import shared_state
import sim
import ./protocol { Command }
import ./seat { ClientId }
import ./state { Shared }

fn say(client: ClientId, command: Command) {
  shared_state.change(Shared, (state, tx) => state.run(edit tx, client, command))
}

// Four keepers connect, start a season, play a day, and go.
fn pay_a_visit() {
  var keepers = List<ClientId>()
  for seat in 0..4 {
    keepers.push(shared_state.change(Shared, (state, _) => state.connect()))
    say(keepers[seat], :join("k{seat}", "gully"))
  }

  say(keepers[0], :at_mound(:start))
  for keeper in keepers { say(keeper, :at_mound(:signal(:fine))) }
  say(keepers[0], :at_mound(:play(:pass)))
  for keeper in keepers {
    say(keeper, :quit)
    _ = shared_state.change(Shared, (state, _) => state.take_outbox(keeper))
    shared_state.change(Shared, (state, tx) => state.disconnect(edit tx, keeper))
  }
}

data Cost { bytes: Int, steps: Int }

fn steps_so_far() -> Int {
  runtime.read(:test_steps) else panic("a test counts its steps")
}

// Takes the second of two visits, since the first may have to make room in a table.
fn cost_of_a_visit() -> Cost {
  pay_a_visit()
  steps_before = steps_so_far()
  bytes = sim.bytes_allocated(() => pay_a_visit())
  Cost { bytes, steps: steps_so_far() - steps_before }
}

test "a mound costs about as much among 5,000 other players as alone" with Shared = state.new() {
  alone = cost_of_a_visit()
  shared_state.change(Shared, (state, tx) => {
    for i in 0..5_000 {
      state.run(edit tx, state.connect(), :join("k{i % 4}", "m{i / 4}"))
    }
  })

  crowded = cost_of_a_visit()
  expect crowded.bytes < alone.bytes * 3 / 2
  expect crowded.steps < alone.steps * 3 / 2
}
