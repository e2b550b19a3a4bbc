// Why a command is turned down, and what its player is told.
pub table Refusal  | message: Str {
  not_seated       | "Join a mound first, as in: join ann gully"
  already_seated   | "You're already at a mound. Type leave first."
  name_taken       | "Someone at that mound has that name."
  mound_full       | "That mound already has four keepers."
  no_room          | "There's no room for another mound. Try again later."
  too_high         | "The mound is as high as it can go."
  nothing_to_dig   | "There's no cover left to dig."
  no_such_layer    | "The mound has no such layer."
  not_leaves       | "Water runs straight through sand. Name a layer of leaves."
  no_season        | "No season is under way. Type start to begin one."
  already_signaled | "You've had your one word for today."
  word_too_late    | "Time ran out for that word. Read the new morning, and signal again."
  not_your_turn    | "It isn't your turn to tend the mound."
  signals_first    | "Everyone has to signal before a card is played."
  no_such_card     | "You don't hold that card."
  under_way        | "A season is under way at that mound."
  alone            | "There's nobody to signal to. Just make your move."
  leave_or_leaves  | "To play the card, type leaves. To give up your seat, type leave now."
  no_bird          | "There's no bird to shoo."
  needs_no_bird    | "Nobody of that name needs a stand-in."
  nothing_to_chart | "There's nothing to chart yet."
  no_such_egg      | "Nobody of that name has an egg to chart."
  not_your_egg     | "Until the season ends, you can only chart your own egg."
  wrong_key        | "No seat is being kept for that key. Goodbye."
}
