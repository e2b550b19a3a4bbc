// How a computer keeper plays. It only has its own seat's View, and remembers nothing.
import ./cards { Move, Signal }
import ./egg { Egg, coolest, warmest }
import ./heat { Heat }
import ./mound { Layer, Mound, starting_heat }
import ./season { Season, View }
import ./weather

const coolest_fine = 330
const warmest_fine = 350
const least_trend = 5

// These two were found by trial. The aim is under the middle of the range, because a rotting bed is
// warmer than a bird takes it to be.
const aim = 335
const nights_ahead = 5

// ## Signals

pub fn word(view: View) -> Signal {
  // **A bird's word is true.**
  spec now = view.temperature
  spec mornings = [320] + view.egg.history
  spec change = now - mornings[max(mornings.size - 2, 0)]
  claim match result {
    :cold => now < 320
    :cool => 320 <= now <= 329
    :warm => 351 <= now <= 360
    :hot => now > 360
    :rising => 330 <= now <= 350 and change >= 5
    :falling => 330 <= now <= 350 and change <= -5
    :fine => 330 <= now <= 350 and -5 < change < 5
    :silent => false
  }

  // It raises the alarm whenever its egg is out of range, and never otherwise.
  claim (result is :cold | :hot) == not egg.is_in_range(now)

  // The history ends with this morning's reading, and leaves out the first morning's.
  history = view.egg.history
  word_for(view.temperature, history.get(history.size - 2) else starting_heat)
}

fn word_for(now: Heat, before: Heat) -> Signal {
  if now < coolest { return :cold }
  if now < coolest_fine { return :cool }
  if now > warmest { return :hot }
  if now > warmest_fine { return :warm }
  if now - before >= least_trend { return :rising }
  if before - now >= least_trend { :falling } else { :fine }
}

// ## Moves

// Tries each move on a mound that it has imagined, and makes the one that suits all the eggs best.
pub fn move(view: View) -> Move {
  claim view.offers(result)

  guess = imagine(view)
  view.moves().min_by(option => discomfort(view, copy guess, option))
    else panic("a keeper can pass")
}

// Takes each layer to be as warm as the nearest egg that it knows of.
fn imagine(view: View) -> Mound {
  var known = List<(Int, Heat)>()
  for seat, signal in view.signals {
    heat = if seat == view.seat { view.temperature } else { heat_meant_by(signal) else continue }
    known.push((view.egg_layers[seat], heat))
  }

  Mound.of(List.filled_by(view.fills.size, at => {
    (_, heat) = known.min_by(((layer, _)) => (layer - at).abs()) else panic("it has an egg")
    Layer { fill: view.fills[at], heat }
  }))
}

table heat_meant_by(signal: Signal?) -> Heat? {
  :cold           => 305
  :cool           => 325
  :falling        => 335
  :fine           => 340
  :rising         => 345
  :warm           => 355
  :hot            => 375
  :silent or none => none
}

// How far the eggs would be from the aim over the next nights, if nobody else did anything.
fn discomfort(view: View, take pile: Mound, option: Move) -> Int {
  season.work(edit pile, option, view.forecast[0]) catch _ { panic("the move is on offer") }
  var total = 0
  for night in 0..min(nights_ahead, weather.season_days - view.day) {
    // The last weather that's forecast is taken to hold.
    pile.pass_night(view.forecast[min(night, view.forecast.size - 1)])
    total += view.egg_layers.sum(layer => (pile.layers[layer].heat - aim).abs())
  }

  total
}

// ## What a bird can't do

// **A bird's move is never refused.**
pub proof fn move_is_allowed(current: Season) {
  require not current.is_over(), current.yet_to_signal().is_empty()

  claim if move(current.view(current.on_duty())) returns chosen {
    current.allows(current.on_duty(), chosen)
  }
}

// **A bird has no better memory than `look`.** A view has the egg's whole past, and a morning only
// shows the end of it.
pub proof fn past_is_ignored(view: View, other: Egg) {
  claim move(View { ..view, egg: other }) == move(view)
  claim if other.history.last_items(2) == view.egg.history.last_items(2) {
    word(View { ..view, egg: other }) == word(view)
  }
}
