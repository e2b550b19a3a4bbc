// How a computer keeper plays. It only has its own seat's View, and remembers nothing.
import ./cards { Signal }
import ./egg { coolest, warmest }
import ./heat { Heat }
import ./mound { starting_heat }
import ./season { View }

const coolest_fine = 330
const warmest_fine = 350
const least_trend = 5

// ## Signals

pub fn word(view: View) -> Signal {
  // The history ends with this morning's reading, and leaves out the first morning's.
  history = view.egg.history
  word_for(view.temperature, history.get(history.size - 2) else starting_heat)
}

fn word_for(now: Heat, before: Heat) -> Signal {
  if now < coolest { return :cold }
  if now < coolest_fine { return :cool }
  if now > warmest { return :hot }
  if now > warmest_fine { return :warm }
  if now - before >= least_trend { return :rising }
  if before - now >= least_trend { :falling } else { :fine }
}
