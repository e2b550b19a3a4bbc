// Proves that nothing a season gives out to one keeper depends on what's hidden from them. The
// server doesn't call this code. Add a claim here for each new way to read a season.
part of season

// Two seasons that may differ in the heat of the other layers, the other eggs' pasts, the other
// hands, the deck, and the weather beyond three days.
spec fn differ_in_secrets(a: Season, b: Season, seat: Size) -> Bool {
  seat < a.eggs.size
    and a.eggs.size == b.eggs.size
    and a.moves == b.moves
    and a.signals == b.signals
    and (every day in 0..min(a.moves.size + 3, season_days) { a.sky[day] == b.sky[day] })
    and a.mound.layers.size == b.mound.layers.size
    and (every i in 0..a.mound.layers.size { a.mound.layers[i].fill == b.mound.layers[i].fill })
    and (every i in 0..a.eggs.size { a.eggs[i].layer == b.eggs[i].layer })
    and a.hands[seat] == b.hands[seat]
    and a.eggs[seat] == b.eggs[seat]
    and a.mound.layers[a.eggs[seat].layer].heat == b.mound.layers[a.eggs[seat].layer].heat
}

// **Privacy.** They look the same to the keeper, and so does their progress.
pub proof fn secrets_are_kept(a: Season, b: Season, seat: Size) {
  require differ_in_secrets(a, b, seat)

  claim a.view(seat) == b.view(seat) and a.past(seat) == b.past(seat)
  claim a.day() == b.day() and a.is_over() == b.is_over() and a.on_duty() == b.on_duty()
  claim a.yet_to_signal() == b.yet_to_signal()
}

// Nor can a keeper learn anything from whether they're refused, or why.
pub proof fn refusals_keep_secrets(a: Season, b: Season, seat: Size, word: Signal, move: Move) {
  require differ_in_secrets(a, b, seat)

  claim signal_refusal(a, seat, word) == signal_refusal(b, seat, word)
  claim move_refusal(a, seat, move) == move_refusal(b, seat, move)
}

fn signal_refusal(take trial: Season, seat: Size, word: Signal) -> Refusal? fails nothing {
  trial.signal(seat, word) catch refusal { return refusal }
  none
}

fn move_refusal(take trial: Season, seat: Size, move: Move) -> Refusal? fails nothing {
  trial.play(seat, move) catch refusal { return refusal }
  none
}
