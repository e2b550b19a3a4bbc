// The sky over a season.
import random { Rng }
import ./heat { Heat }

// `heat` is what the day does to anything that's left out in it.
pub table Weather | heat: Heat {
  frost           | 40
  rain            | 160
  cloud           | 220
  sun             | 400
  scorcher        | 480
}

pub table Spell | cards: [Weather; 6] {
  spring        | [:rain, :rain, :cloud, :cloud, :sun, :sun]
  summer        | [:cloud, :sun, :sun, :scorcher, :scorcher, :scorcher]
  autumn        | [:frost, :frost, :rain, :cloud, :cloud, :sun]
}

pub const spell_days = 8
pub const season_days = 3 * spell_days

// Counts days from 0.
pub fn spell_on(day: Int) -> Spell { Spell.all[day / spell_days] }

// Each spell has all of its cards and some repeats, so seasons differ but none is all frost.
pub fn deal(edit rng: Rng) -> [Weather; season_days] {
  var sky = [Weather.sun; season_days]
  for day in 0..season_days {
    cards = spell_on(day).cards
    sky[day] = cards.get(day % spell_days) else cards[rng.below(cards.size)]
  }

  for first in 0..season_days by spell_days { rng.shuffle(edit sky[first..first + spell_days]) }
  sky
}

test "each spell has all of its own weather, and no other" (seed: Int) {
  var rng = random.new(seed)
  sky = deal(edit rng)
  for index, spell in Spell.all {
    days = sky[8 * index..8 * index + 8]
    expect days.all(weather => spell.cards.has(weather))
    for card in spell.cards {
      expect days.count(weather => weather == card) >= spell.cards.count(other => other == card)
    }
  }
}

test "spring, summer and autumn come in order, and last eight days each" {
  expect [0, 7, 8, 15, 16, 23].map(day => spell_on(day))
    == [:spring, :spring, :summer, :summer, :autumn, :autumn]
}
