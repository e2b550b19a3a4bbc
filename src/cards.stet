// The cards that keepers play, and the words that they may say.
import random { Rng }

pub table Card | copies: Size {
  sand         | 3
  leaves       | 3
  dig          | 3
  water        | 4
}

pub const hand_size = 3

pub type Hand = [Card; hand_size]

// `water` names a layer by its index.
pub type Move = sand | leaves | dig | water(layer: Int) | pass

pub table card_for(move: Move) -> Card? {
  :sand     => :sand
  :leaves   => :leaves
  :dig      => :dig
  :water(_) => :water
  :pass     => none
}

// Nobody can type `silent`. It's put down to a keeper who gives no word: one who's absent, out of
// time, or alone at the mound.
pub type Signal = cold | cool | fine | warm | hot | rising | falling | silent

// A fresh pack is shuffled whenever the last one runs out.
pub type Deck { rng: Rng, pile: List<Card> = [] }

pub fn Deck.new(rng: Rng) -> Deck { Deck { rng } }

pub fn Deck.draw(edit self) -> Card {
  // A card that's drawn has left the pile, so it doesn't come again until the next pack.
  claim if not (old @pile).is_empty() { @pile + [result] == old @pile }
  claim if (old @pile).is_empty() { @pile.size == 12 }

  if @pile.is_empty() {
    for card in Card.all { @pile.grow_by(card.copies, card) }
    @rng.shuffle(edit @pile)
  }

  @pile.pop() else panic("a pack has cards")
}

pub fn Deck.draw_hand(edit self) -> Hand { [@draw(), @draw(), @draw()] }

// These say what a draw would give and leave, for claims, which can't edit a deck.
pub fn Deck.top(self) -> Card {
  var deck = copy self
  deck.draw()
}

pub fn Deck.rest(self) -> Deck {
  var deck = copy self
  _ = deck.draw()
  deck
}

test "every thirteen cards are one whole pack" (seed: Int) {
  var deck = Deck(random.new(seed))
  for _ in 0..3 {
    pack = List.filled_by(13, _ => deck.draw())
    expect Card.all.map(card => pack.count(drawn => drawn == card)) == [3, 3, 3, 4]
  }
}

test "each pack is shuffled afresh" {
  var deck = Deck(random.new(1))
  packs = List.filled_by(5, _ => List.filled_by(13, _ => deck.draw()))
  expect Set.of(packs).size == 5
}
