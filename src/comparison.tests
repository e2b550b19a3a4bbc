// Compares the server with the plain version in model.tests, event by event.
import codec
import random { Rng }
import ./crowd { Crowd, Event, patience, silence_limit, undergo }
import ./model { Luck, Model }
import ./refusal { Refusal }
import ./state { client_count, empty_state, mounds_in }

// Notes what the server draws, so that the plain version can have the same luck. A seed or a key
// that's short enough to guess doesn't count.
shared type Dice { rng: Rng, luck: Luck = Luck {} }

Dice is Random {
  fn below(edit self, n: Int) -> Int {
    number = @rng.below(n)
    if n >= 1 << 62 { @luck.seed = number }
    number
  }

  fn bytes(edit self, n: Int) -> List<u8> {
    bytes = List.filled_by(n, _ => u8(@rng.below(256)))
    if n >= 16 { @luck.key = codec.hex(bytes) }
    bytes
  }
}

fn Dice.take_luck(edit self) -> Luck { replace(edit @luck, Luck {}) }

fn follow(edit plain: Model, event: Event, luck: Luck) -> Refusal? {
  match event {
    :says(client, command) => plain.run(client, command, luck) catch Refusal(refusal) {
      return refusal
    }
    :drops(client) => plain.drop(client)
    :falls_quiet(client) => plain.fall_quiet(client, silence_limit)
    :passes(time) => plain.pass_time(time)
  }

  none
}

test "every client is sent exactly what a plain version of the server would send" (seed: Int)
    with Random = Dice { rng: random.new(seed) } {
  var state = empty_state(), plain = Model(patience)
  var crowd = Crowd(edit state, seed, mishaps: each(3, 40), likes_birds: each(false, true))
  crowd.dawdlers = each(0, 3)
  for _ in 0..2000 {
    event = crowd.next_event(state)
    refusal = undergo(edit state, event)
    expect refusal == follow(edit plain, event, Random.take_luck())

    sent = crowd.listen(edit state, event)
    expect Map.of_pairs(sent.map((client, outbox) => (client, (outbox.text, outbox.is_last))))
      == plain.take_sent()
    expect mounds_in(state) == plain.mounds()
    expect client_count(state) == crowd.clients.size
  }
}
