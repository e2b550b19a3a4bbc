import ./season { Season }

// ## Signals

// What a bird says on the last of these mornings, which follow the first of the season.
fn word_after(mornings: [Heat]) -> Signal {
  temperature = mornings.last() else 320
  word(View { ..Season(2, 1).view(1), egg: egg.with_history(1, mornings), temperature })
}

test "outside 33 to 35 C, a bird's word doesn't depend on what came before" (before: Heat) {
  (now, wanted) = each(
    (319, Signal.cold),
    (320, Signal.cool),
    (329, Signal.cool),
    (351, Signal.warm),
    (360, Signal.warm),
    (361, Signal.hot),
  )
  expect word_after([before, now]) == wanted
}

test word_after {
  [310, 329]      => :cool
  [325, 330]      => :rising
  [326, 330]      => :fine
  [355, 350]      => :falling
  [354, 350]      => :fine
  [345, 350]      => :rising
  [335, 330]      => :falling
  [300, 340, 340] => :fine
  [330]           => :rising
  []              => :cool
}
