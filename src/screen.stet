// Words a season for one keeper. It only has that keeper's View, so it has no secrets to spill.
// `names` is always the keepers' names, by seat.
import ./cards { Move, Signal }
import ./egg { coolest, days_to_hatch, warmest }
import ./heat { degrees }
import ./mound { Fill, core_height }
import ./season { View }
import ./weather { Weather, season_days }

const recent_days = 4

// `signals` follows the last signal of the day.
pub type Page = morning | signals

pub fn draw(page: Page, view: View, names: [Text]) -> Text {
  match page {
    :morning => morning(view, names)
    :signals => "{signals(view, names)}\n{prompt(view, names)}"
  }
}

fn morning(view: View, names: [Text]) -> Text {
  var lines: List<Text> = [
    "",
    "=== Day {view.day + 1} of {season_days}, {weather.spell_on(view.day)} ===",
    forecast(view.forecast),
  ]
  for at in reverse 0..view.fills.size { lines.push(layer_line(view, names, at)) }

  lines.push(reading(view))
  lines.push(progress(view))
  lines.push("Your hand: {view.hand.map(card => card.name).join(", ")}.")
  if names.size > 1 and view.signals.any(signal => signal is not none) {
    lines.push(signals(view, names))
  }

  lines.push(prompt(view, names))
  lines.join("\n")
}

fn forecast(days: [Weather]) -> Text {
  labels = ["Today", "Tomorrow", "Next day"]
  List.filled_by(days.size, i => "{labels[i]}: {days[i]} {days[i].heat / 10} C.").join("  ")
}

// ## The mound

// Players count layers from 1, at the ground, so a layer keeps its number as the cover changes.
fn layer_line(view: View, names: [Text], at: Size) -> Text {
  fill = view.fills[at]
  indent = " ".repeat(2 * at)
  side = texture(fill).repeat(17 - 2 * at)
  owner = view.egg_layers.find_where(layer => layer == at)
  center = if owner is none { texture(fill).repeat(3) } else { "(_)" }
  label = match owner {
    some(seat) if seat == view.seat => "YOUR EGG"
    some(seat) => "{names[seat]}'s egg"
    none => describe(fill) + if at >= core_height { " (cover)" } else { "" }
  }

  " {at + 1} {indent}/{side}{center}{side}\\{indent} {label}"
}

table texture(fill: Fill) -> Str {
  :sand          => "."
  :dry_leaves    => "%"
  :wet_leaves(_) => "~"
}

fn describe(fill: Fill) -> Text {
  match fill {
    :sand => "sand"
    :dry_leaves => "dry leaves"
    :wet_leaves(nights) => "leaves, wet for {nights.with_noun("night", "nights")}"
  }
}

// ## The egg

fn reading(view: View) -> Text {
  verdict = if view.temperature < coolest {
    "TOO COLD"
  } else if view.temperature > warmest {
    "TOO HOT"
  } else {
    "in range"
  }

  line = "Your egg: {degrees(view.temperature)} C, {verdict} ({coolest / 10} to {warmest / 10})."
  recent = view.egg.history.last_items(recent_days)
  if recent.size < 2 {
    line
  } else {
    "{line} Lately: {recent.map(heat => degrees(heat)).join(" > ")}"
  }
}

fn progress(view: View) -> Text {
  growth = view.egg.growth
  spare = growth + (season_days - view.day) - days_to_hatch
  is_alone = view.egg_layers.size == 1
  if view.egg.hatches() {
    "It has grown enough to hatch." + if is_alone { "" } else { " Now help the others." }
  } else if spare < 0 {
    "It can no longer hatch in time" + if is_alone { "." } else { ", but the others may." }
  } else {
    "It has grown on {growth} of the {days_to_hatch} days it needs, with {spare} to spare."
  }
}

// ## Signals and moves

pub fn word(name: Str, signal: Signal) -> Text {
  if signal is :silent { "{name} is silent." } else { "{name} signals {signal}." }
}

fn signals(view: View, names: [Text]) -> Text {
  var words = List<Text>()
  for seat, signal in view.signals {
    if signal is some(said) { words.push("{names[seat]} {said}") }
  }

  "Signals: {words.join(", ")}."
}

// What the keeper is to do next, or who is being waited for.
fn prompt(view: View, names: [Text]) -> Text {
  is_on_duty = view.on_duty == view.seat
  if view.signals[view.seat] is none {
    duty = if is_on_duty { "You tend" } else { "{names[view.on_duty]} tends" }
    words = Signal.all.filter(signal => signal is not :silent).map(signal => signal.name)
    "{duty} the mound today.\n> Signal one word: {words.join(", ")}"
  } else if view.signals.any(signal => signal is none) {
    "Waiting for the other signals."
  } else if is_on_duty {
    "> Your move: {choices(view).join(", ")}"
  } else {
    "Waiting for {names[view.on_duty]} to tend the mound."
  }
}

// The moves that the keeper can make, as they're typed.
fn choices(view: View) -> List<Text> {
  view.moves().map(move => if move is :water(at) { "water {at + 1}" } else { "{move}" })
}

pub fn deed(name: Str, move: Move) -> Text {
  match move {
    :sand => "{name} kicks a layer of sand onto the mound."
    :leaves => "{name} rakes a layer of dry leaves onto the mound."
    :dig => "{name} scrapes off the top layer."
    :water(at) => "{name} wets the leaves in layer {at + 1}."
    :pass => "{name} leaves the mound alone, and draws a new hand."
  }
}
