// Looks for a secret in anything that the server sends. secrets.stet has the proofs about a season.
import ./crowd { Crowd, pick, undergo }
import ./season
import ./state { day_at, empty_state, mound_of, outbox_of, scramble }

// Each event also happens in a second world, in which all that's hidden from one keeper is
// different. So this catches a leak in any words, and one by a refusal or by a silence.
test "nothing that a keeper is sent depends on what's hidden from them" (seed: Int) {
  var state = empty_state()
  var crowd = Crowd(edit state, seed, mishaps: 5), compared = 0
  for _ in 0..3000 {
    event = crowd.next_event(state)
    keeper = pick(edit crowd.rng, crowd.clients)
    var other_world = copy state
    refusal = undergo(edit state, event)

    // The end of a season tells everything.
    if mound_of(other_world, keeper) is some(mound)
        and day_at(other_world, mound) is some(day)
        and day_at(state, mound) is some(next_day)
        and state.is_seated(keeper) {
      ahead = season.Ahead { move: event is :says(_, :at_mound(:play(_))), night: next_day > day }
      scramble(edit other_world, edit crowd.rng, keeper, ahead)
      other_refusal = undergo(edit other_world, event)
      expect outbox_of(other_world, keeper) == outbox_of(state, keeper)
      if event is :says(sender, _) and sender == keeper { expect other_refusal == refusal }
      compared += 1
    }

    _ = crowd.listen(edit state, event)
  }

  expect compared > 0
}
