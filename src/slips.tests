// Tries every slip of one letter in a move or a signal, to see that none costs a keeper their seat.
import shared_state { Tx }
import ./cards { Card, Signal }
import ./protocol
import ./seat { ClientId }
import ./state { State, empty_state }

// Each line that has one byte added, dropped or changed, or two neighbors swapped.
fn slips_of(line: [u8]) -> List<List<u8>> {
  var slips = List<List<u8>>()
  for at in 0..=line.size {
    (before, rest) = (line[..at], line[at..])
    for key in "abcdefghijklmnopqrstuvwxyz0123456789 ".bytes {
      slips.push(concat([before, [key], rest]))
      if rest.size >= 1 { slips.push(concat([before, [key], rest[1..]])) }
    }

    if rest.size >= 1 { slips.push(concat([before, rest[1..]])) }
    if rest.size >= 2 { slips.push(concat([before, [rest[1], rest[0]], rest[2..]])) }
  }

  slips
}

// A line that isn't a command changes nothing, and nor does one that's refused, since the server
// throws its draft away.
fn keeps_seat_after(take draft: State, keeper: ClientId, line: [u8]) -> Bool {
  var tx = Tx.for_test()
  draft.run(edit tx, keeper, protocol.parse(line)) catch _ { return true }
  draft.is_seated(keeper) and not draft.take_outbox(keeper).is_last
}

test "no slip of one letter in a move or a signal costs a keeper their seat" {
  var state = empty_state(), tx = Tx.for_test()
  keepers = [state.connect(), state.connect()]
  for at, keeper in keepers { state.run(edit tx, keeper, :join("k{at}", "gully")) }

  state.run(edit tx, keepers[0], :at_mound(:start))
  for keeper in keepers[..each(0..=2)] { state.run(edit tx, keeper, :at_mound(:signal(:fine))) }

  moves = Card.all.map(card => "{card.name}") + ["pass", "water 1"]
  meant = each(moves + Signal.all.map(word => "{word.name}"))
  keeper = each(keepers)
  costly = slips_of(meant.bytes).filter(slip => not keeps_seat_after(state, keeper, slip))
  expect costly.map(slip => slip.utf8_lossy()) == []
}
