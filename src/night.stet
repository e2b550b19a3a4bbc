// What a night does to a stack of layers: heat spreads, wet leaves rot, and the weather works on
// the top. Since heat spreads first, what comes in tonight stays in its own layer until tomorrow.
import ./heat { Heat }
import ./mound { Layer, nights_wet }
import ./weather { Weather }

pub const rot_heat = 20
pub const too_hot_to_rot = 500

// The layers in the morning, and what they gained by each cause. The weather's may be negative.
pub data Night { layers: List<Layer>, rot: Int, weather: Int }

pub spec fn total_heat(layers: [Layer]) -> Int { layers.sum(layer => layer.heat) }

pub fn pass(layers: [Layer], weather: Weather) -> Night {
  require not layers.is_empty()

  claim result.layers.size == layers.size
  claim total_heat(result.layers) == total_heat(layers) + result.rot + result.weather
  claim 0 <= result.rot <= rot_heat * layers.count(layer => layer.fill is :wet_leaves(_))

  // Only the top layer meets the weather, and what it gains by that is all that's put down to it.
  spec last = layers.size - 1
  claim every at in 0..last { result.layers[at] == rot(conducted(layers, at)) }
  claim result.layers[last] == expose(rot(conducted(layers, last)), weather)
  claim result.weather == result.layers[last].heat - rot(conducted(layers, last)).heat

  spread = conduct(layers)
  var morning = spread.map(layer => rot(layer))
  top = morning.size - 1
  sheltered = morning[top]
  morning[top] = expose(sheltered, weather)
  Night {
    rot: spread.sum(layer => heat_of_rot(layer)),
    weather: morning[top].heat - sheltered.heat,
    layers: morning,
  }
}

// ## Between layers

// The heat that rises from one layer to the next in a night, or sinks if it's negative. A share of
// over a half would let a layer overshoot both of its neighbors.
fn flow(lower: Layer, upper: Layer) -> Int {
  // Heat does move, from warmer to cooler, or a mound that never changed would keep every rule.
  spec gap = lower.heat - upper.heat
  claim result
    == if lower.fill is :sand and upper.fill is :sand { gap * 2 / 5 } else { gap * 3 / 10 }

  percent = if lower.fill is :sand and upper.fill is :sand { 40 } else { 30 }
  (lower.heat - upper.heat) * percent / 100
}

// What rises through the floor of a layer. Nothing passes the ground, or the top of the mound.
fn flow_into(layers: [Layer], at: Int) -> Int {
  if 0 < at < layers.size { flow(layers[at - 1], layers[at]) } else { 0 }
}

fn conduct(layers: [Layer]) -> List<Layer> {
  // **Conservation.** What one layer gives, its neighbor gets.
  claim total_heat(result) == total_heat(layers)
  claim result.size == layers.size
  claim every at in 0..layers.size { result[at] == conducted(layers, at) }

  var spread = List<Layer>()
  for at in 0..layers.size {
    invariant spread.size == at
    invariant every done in 0..at { spread[done] == conducted(layers, done) }
    invariant total_heat(spread) == total_heat(layers[..at]) - flow_into(layers, at)

    spread.push(conducted(layers, at))
  }

  spread
}

fn conducted(layers: [Layer], at: Size) -> Layer {
  require at < layers.size

  // A layer never ends up hotter than all that it touched, or colder.
  spec below = layers[max(at - 1, 0)].heat
  spec above = layers[min(at + 1, layers.size - 1)].heat
  claim result.heat <= max(layers[at].heat, max(below, above))
  claim result.heat >= min(layers[at].heat, min(below, above))

  // It trades with each neighbor that it has, and stays what it was made of.
  spec gained = if at > 0 { flow(layers[at - 1], layers[at]) } else { 0 }
  spec given = if at + 1 < layers.size { flow(layers[at], layers[at + 1]) } else { 0 }
  claim result.heat == layers[at].heat + gained - given and result.fill == layers[at].fill

  Layer { ..layers[at], heat: layers[at].heat + flow_into(layers, at) - flow_into(layers, at + 1) }
}

// ## Gains and losses

fn heat_of_rot(layer: Layer) -> Int {
  if layer.fill is :wet_leaves(_) and layer.heat < too_hot_to_rot { rot_heat } else { 0 }
}

// Leaves dry at the same pace however hot they are, or their look would give away their heat.
fn rot(layer: Layer) -> Layer {
  // **Dry leaves make no heat,** and nor does sand.
  claim if layer.fill is not :wet_leaves(_) { result == layer }
  claim if layer.fill is :wet_leaves(_) and layer.heat < 500 { result.heat == layer.heat + 20 }
  claim if layer.heat >= 500 { result.heat == layer.heat }

  // Wet leaves dry out, so one watering can't heat the mound for ever.
  claim if layer.fill is :wet_leaves(nights) {
    if nights == 1 { result.fill is :dry_leaves } else { result.fill == :wet_leaves(nights - 1) }
  }

  :wet_leaves(nights) = layer.fill else return layer
  Layer {
    fill: if nights == 1 { :dry_leaves } else { :wet_leaves(nights - 1) },
    heat: layer.heat + heat_of_rot(layer),
  }
}

// Bare sand follows the weather quickly. Leaves are a blanket, and rain wets them.
fn expose(top: Layer, weather: Weather) -> Layer {
  claim min(top.heat, weather.heat) <= result.heat <= max(top.heat, weather.heat)

  spec gap = weather.heat - top.heat
  claim result.heat - top.heat == if top.fill is :sand { gap * 2 / 5 } else { gap / 10 }
  claim result.fill
    == if weather is :rain and top.fill is not :sand { :wet_leaves(3) } else { top.fill }

  is_sand = top.fill is :sand
  percent = if is_sand { 40 } else { 10 }
  Layer {
    fill: if weather is :rain and not is_sand { :wet_leaves(nights_wet) } else { top.fill },
    heat: top.heat + (weather.heat - top.heat) * percent / 100,
  }
}

// ## Heat moves one layer a night

// Whatever differs higher up, in the layers or the sky, it comes just one layer closer.
pub proof fn news_sinks_slowly(a: [Layer], b: [Layer], sky_a: Weather, sky_b: Weather, at: Size) {
  require at + 1 < a.size, at + 1 < b.size
  require every i in 0..=at + 1 { a[i] == b[i] }

  claim pass(a, sky_a).layers[at] == pass(b, sky_b).layers[at]
}

// The same goes for whatever differs lower down.
pub proof fn news_rises_slowly(a: [Layer], b: [Layer], sky: Weather, at: Size) {
  require 0 < at < a.size, a.size == b.size
  require every i in at - 1..a.size { a[i] == b[i] }

  claim pass(a, sky).layers[at] == pass(b, sky).layers[at]
}

// ## A layer's look tells nothing of its heat

// Everyone sees what the layers are made of, so that mustn't depend on how warm any of them is.
pub proof fn looks_hide_heat(a: [Layer], b: [Layer], sky: Weather, at: Size) {
  require at < a.size, a.size == b.size, a[at].fill == b[at].fill

  claim pass(a, sky).layers[at].fill == pass(b, sky).layers[at].fill
}
