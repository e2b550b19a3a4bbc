// The rules of play. Each day every keeper signals, the one on duty makes a move, and a night
// passes. Keepers are numbered by seat, from the shallowest egg down.
part secrets

import random
import ./cards { Deck, Hand, Move, Signal, card_for }
import ./egg { Egg, EggLayer }
import ./heat { Heat }
import ./mound { Fill, Layer, Mound }
import ./night
import ./refusal { Refusal }
import ./weather { Weather, season_days }

pub const max_keepers = 4
pub const forecast_days = 3

// The fields are private because most of them are secret. Only `view`, `past` and `report` give
// them out.
pub type Season {
  sky: [Weather; season_days],
  deck: Deck,
  mound: Mound,
  eggs: List<Egg>,
  hands: List<Hand>,
  signals: List<Signal?>,  // Today's.
  moves: List<Move> = [],  // One for each day that has ended.
}
  claim 1 <= @eggs.size <= max_keepers and @hands.size == @eggs.size and @signals.size == @eggs.size
  claim @moves.size <= season_days
  claim every seat in 0..@eggs.size { @eggs[seat].history.size == @moves.size }

pub fn Season.new(keepers: Int, seed: Int) -> Season {
  require 1 <= keepers <= max_keepers

  claim result.eggs == egg.lay(keepers) and result.mound == Mound.new()
  claim result.moves.is_empty() and every signal in result.signals { signal is none }

  var rng = random.new(seed)
  sky = weather.deal(edit rng)
  var deck = Deck(rng), hands = List<Hand>()
  for _ in 0..keepers { hands.push(deck.draw_hand()) }

  signals = List<Signal?>.filled(keepers, none)
  Season { sky, deck, mound: Mound.new(), eggs: egg.lay(keepers), hands, signals }
}

// Counts from 0.
pub fn Season.day(self) -> Size { @moves.size }

pub fn Season.is_over(self) -> Bool { @day() == season_days }

pub fn Season.on_duty(self) -> Size { @day() % @eggs.size }

// The seats that haven't signaled today.
pub fn Season.yet_to_signal(self) -> List<Size> {
  claim result == range_list(0, @signals.size).filter(seat => @signals[seat] is none)

  var seats = List<Size>()
  for seat, signal in @signals {
    if signal is none { seats.push(seat) }
  }

  seats
}

pub spec fn Season.owes_signal(self, seat: Int) -> Bool {
  0 <= seat < @signals.size and @signals[seat] is none
}

// Whether the season needs a signal from this seat, or has them all and needs its move.
pub spec fn Season.waits_for(self, seat: Int) -> Bool {
  if @signals.has(none) { @owes_signal(seat) } else { seat == @moves.size % @eggs.size }
}

// How far the season has come. Each day has two stages: the signals, and then the move.
pub spec fn Season.stage(self) -> Int {
  2 * @moves.size + if @signals.has(none) { 0 } else { 1 }
}

// Further on than any stage of a season, even one that's over.
pub const stage_after_ending = 2 * (season_days + 1)

// ## Playing

pub fn Season.signal(edit self, seat: Size, signal: Signal) fails Refusal {
  require seat < @eggs.size

  // **One word a day,** which can't be taken back and changes nothing else.
  claim succeeds == (old @moves.size < season_days and (old @signals)[seat] is none)
  claim if succeeds { @signals[seat] == signal } else { identical(self, old self) }
  claim identical(self, Season { ..old self, signals: @signals })
  claim every other in 0..@signals.size {
    other == seat or @signals[other] == (old @signals)[other]
  }

  if @is_over() { fail Refusal.no_season }
  if @signals[seat] is not none { fail Refusal.already_signaled }
  @signals[seat] = signal
}

// Whether a keeper may make a move. It doesn't look at any heat, so a refusal gives none away.
pub spec fn Season.allows(self, seat: Size, move: Move) -> Bool {
  layers = @mound.layers
  @moves.size < season_days
    and seat == @moves.size % @eggs.size
    and (every signal in @signals { signal is not none })
    and match move {
      :sand => @hands[seat].has(:sand) and layers.size < 8
      :leaves => @hands[seat].has(:leaves) and layers.size < 8
      :dig => @hands[seat].has(:dig) and layers.size > 5
      :water(at) =>
        @hands[seat].has(:water) and 0 <= at < layers.size and layers[at].fill is not :sand
      :pass => true
    }
}

// Why a move that isn't allowed is refused.
spec fn Season.objection(self, seat: Size, move: Move) -> Refusal {
  if @moves.size == season_days { return :no_season }
  if seat != @moves.size % @eggs.size { return :not_your_turn }
  if @signals.has(none) { return :signals_first }
  if card_for(move) is some(card) and not @hands[seat].has(card) { return :no_such_card }
  match move {
    :water(at) => if 0 <= at < @mound.layers.size { :not_leaves } else { :no_such_layer }
    :dig => :nothing_to_dig
    else => :too_high
  }
}

// The layers once a move has been made, before the night.
spec fn tended(layers: [Layer], move: Move, today: Weather) -> [Layer] {
  match move {
    :sand => layers + [Layer { fill: :sand, heat: today.heat }]
    :leaves => layers + [Layer { fill: :dry_leaves, heat: today.heat }]
    :dig => layers[..layers.size - 1]
    :water(at) => layers[..at] + [Layer { ..layers[at], fill: :wet_leaves(3) }] + layers[at + 1..]
    :pass => layers
  }
}

// Whether `hand` and `deck` become `new_hand` and `new_deck` when their keeper makes this move.
spec fn is_redrawn(hand: Hand, deck: Deck, move: Move, new_hand: Hand, new_deck: Deck) -> Bool {
  if move is :pass {
    new_hand == [deck.top(), deck.rest().top(), deck.rest().rest().top()]
      and identical(new_deck, deck.rest().rest().rest())
  } else {
    slot = hand.find_where(card => card == card_for(move))
    slot is not none
      and (every i in 0..3 {
        new_hand[i] == if i == slot { deck.top() } else { hand[i] }
      })
      and identical(new_deck, deck.rest())
  }
}

// Makes the day's move, and ends the day.
pub fn Season.play(edit self, seat: Size, move: Move) fails Refusal {
  // **Fair turns.**
  claim succeeds == (old self).allows(seat, move)
  claim if fails refusal { refusal == (old self).objection(seat, move) }
  claim if fails { identical(self, old self) }
  claim if succeeds {
    @moves == old @moves + [move] and every signal in @signals { signal is none }
  }

  // A day is that move and one night, under the weather that was forecast.
  claim if succeeds {
    @mound.layers
      == night.pass(
        tended(old @mound.layers, move, @sky[old @moves.size]),
        @sky[old @moves.size],
      ).layers
  }

  claim @sky == old @sky

  // **A played card is spent,** and its own keeper draws the next. A pass draws a whole new hand.
  claim every other in 0..@hands.size { other == seat or @hands[other] == (old @hands)[other] }
  claim if succeeds {
    is_redrawn((old @hands)[seat], old @deck, move, @hands[seat], @deck)
  }

  // Each egg stays where it is, and lives through the day that its own layer had.
  claim @eggs.size == old @eggs.size
  claim if succeeds {
    every i in 0..@eggs.size {
      @eggs[i].layer == (old @eggs)[i].layer
        and @eggs[i].history == (old @eggs)[i].history + [@mound.layers[@eggs[i].layer].heat]
    }
  }

  if @is_over() { fail Refusal.no_season }
  if seat != @on_duty() { fail Refusal.not_your_turn }
  if @signals.any(signal => signal is none) { fail Refusal.signals_first }

  today = @sky[@day()]
  if card_for(move) is some(card) {
    slot = @hands[seat].find(card) else fail Refusal.no_such_card
    work(edit @mound, move, today)
    @hands[seat][slot] = @deck.draw()
  } else {
    @hands[seat] = @deck.draw_hand()
  }

  @mound.pass_night(today)
  for edit each_egg in @eggs { each_egg.end_day(@mound) }

  @signals = List<Signal?>.filled(@eggs.size, none)
  @moves.push(move)
}

// A new layer has been lying in the open, so it's as warm as the day.
pub fn work(edit pile: Mound, move: Move, today: Weather) fails Refusal {
  match move {
    :sand => pile.add(Layer { fill: :sand, heat: today.heat })
    :leaves => pile.add(Layer { fill: :dry_leaves, heat: today.heat })
    :dig => pile.dig()
    :water(at) => pile.wet(at)
    :pass => {}
  }
}

// ## Seeing

// All that one keeper knows while the season lasts.
pub data View {
  // Everyone sees these.
  day: Size,
  on_duty: Size,
  forecast: List<Weather>,  // Today's weather comes first.
  fills: List<Fill>,
  egg_layers: List<EggLayer>,
  signals: List<Signal?>,

  // These are the keeper's own.
  seat: Size,
  hand: Hand,
  egg: Egg,
  temperature: Heat,
}

pub fn Season.view(self, seat: Size) -> View {
  require seat < @eggs.size

  claim result.egg == @eggs[seat] and result.temperature == @mound.layers[@eggs[seat].layer].heat
  claim result.seat == seat and result.hand == @hands[seat]

  // **The forecast is true,** and covers three days, or as many as are left.
  claim result.forecast == @sky[@moves.size..min(@moves.size + 3, 24)]

  // Everyone sees the day, the signals and the mound as they are.
  claim result.day == @moves.size and result.on_duty == @moves.size % @eggs.size
  claim result.signals == @signals
  claim result.fills.size == @mound.layers.size and result.egg_layers.size == @eggs.size
  claim every at in 0..@mound.layers.size { result.fills[at] == @mound.layers[at].fill }
  claim every i in 0..@eggs.size { result.egg_layers[i] == @eggs[i].layer }

  View {
    day: @day(),
    on_duty: @on_duty(),
    forecast: @sky[@day()..].first_items(forecast_days),
    fills: @mound.layers.map(layer => layer.fill),
    egg_layers: @eggs.map(each_egg => each_egg.layer),
    signals: @signals,
    seat,
    hand: @hands[seat],
    egg: @eggs[seat],
    temperature: @eggs[seat].feel(@mound),
  }
}

pub spec fn View.offers(self, move: Move) -> Bool {
  match move {
    :sand => @hand.has(:sand) and @fills.size < 8
    :leaves => @hand.has(:leaves) and @fills.size < 8
    :dig => @hand.has(:dig) and @fills.size > 5
    :water(at) => @hand.has(:water) and 0 <= at < @fills.size and @fills[at] is not :sand
    :pass => true
  }
}

// The moves that the keeper can make when it's their turn.
pub fn View.moves(self) -> List<Move> {
  claim every move in result { @offers(move) }

  var moves = List<Move>()
  if @hand.has(:sand) and @fills.size < mound.max_height { moves.push(:sand) }
  if @hand.has(:leaves) and @fills.size < mound.max_height { moves.push(:leaves) }
  if @hand.has(:dig) and @fills.size > mound.core_height { moves.push(:dig) }
  for at, fill in @fills {
    if @hand.has(:water) and fill is not :sand { moves.push(:water(at)) }
  }

  moves + [Move.pass]
}

// What one egg has been through, with the weather and the move of each day that has ended.
pub data Past { egg: Egg, sky: List<Weather>, moves: List<Move> }

// Until the season ends, this is only for the keeper in that seat.
pub fn Season.past(self, seat: Size) -> Past {
  require seat < @eggs.size

  // **The past is true,** and stops with the last day that has ended.
  claim result.egg == @eggs[seat] and result.moves == @moves and result.sky == @sky[..@moves.size]
  claim result.egg.history.size == @moves.size

  Past { egg: @eggs[seat], sky: @sky[..@day()], moves: @moves }
}

// What everyone learns at the end.
pub data Report { sky: [Weather; season_days], moves: List<Move>, eggs: List<Egg>, mound: Mound }

pub fn Season.report(self) -> Report? {
  claim (result is none) == (@moves.size < season_days)
  claim if result is some(report) {
    report.eggs == @eggs
      and report.sky == @sky
      and report.moves == @moves
      and report.mound == @mound
  }

  if not @is_over() { return none }
  Report { sky: @sky, moves: @moves, eggs: @eggs, mound: @mound }
}

pub fn Report.past(self, seat: Size) -> Past {
  require seat < @eggs.size

  claim result.egg == @eggs[seat] and result.moves == @moves and result.sky == @sky[..]

  Past { egg: @eggs[seat], sky: @sky[..], moves: @moves }
}
