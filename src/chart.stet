// Words the chart of what an egg went through, and the end of a season, which has every egg's chart
// and the hatchlings.
import ./cards { Move }
import ./egg { Egg, coolest, days_to_hatch, warmest }
import ./heat { Heat, degrees }
import ./mound { Mound }
import ./season { Past, Report }
import ./weather { Weather }

// `names` is the keepers' names, by seat.
pub fn ending(report: Report, names: [Text]) -> Text {
  var parts: List<Text> = ["\n=== The season is over ==="]
  for seat, each_egg in report.eggs { parts.push(egg_chart(each_egg, names[seat])) }

  parts.push(diary(report.sky, report.moves))
  parts.push(accounts(report.mound))
  parts.push(hatchlings(report.eggs, names))
  parts.join("\n\n")
}

// The answer to `chart`, for the egg of the keeper with this name.
pub fn draw(past: Past, name: Str) -> Text {
  "{egg_chart(past.egg, name)}\n\n{diary(past.sky, past.moves)}"
}

// Every row has the same columns, so that a move can be followed down to the eggs.
fn row(label: Str, cells: [Text]) -> Text {
  "{label.pad_start(4)} |{cells.map(cell => cell.pad_start(3)).join("")}".trim_end()
}

fn day_row(days: Size) -> Text { row("day", List.filled_by(days, day => "{day + 1}")) }

// ## An egg's chart

// Rounds to a whole degree, but never from outside the range to inside it.
fn level(heat: Heat) -> Int {
  claim (32 <= result <= 36) == (320 <= heat <= 360)
  claim (10 * result - heat).abs() < 10

  nearest = (heat + 5) / 10
  if heat < coolest {
    min(nearest, coolest / 10 - 1)
  } else if heat > warmest {
    max(nearest, warmest / 10 + 1)
  } else {
    nearest
  }
}

fn egg_chart(charted: Egg, name: Str) -> Text {
  levels = charted.history.map(heat => level(heat))
  var lowest = coolest / 10, highest = warmest / 10
  for degree in levels {
    lowest = min(lowest, degree)
    highest = max(highest, degree)
  }

  var lines: List<Text> = ["{name}'s egg, in layer {charted.layer + 1} (O grew, x didn't)"]
  for degree in reverse lowest..=highest {
    (mark, blank) = if coolest <= 10 * degree <= warmest { ("O", ".") } else { ("x", "") }
    lines.push(row("{degree} C", levels.map(at => if at == degree { "{mark}" } else { "{blank}" })))
  }

  lines.push(day_row(levels.size))
  lines.join("\n")
}

// ## What caused it

table sky_mark(sky: Weather) -> Str {
  :frost    => "fr"
  :rain     => "ra"
  :cloud    => "cl"
  :sun      => "su"
  :scorcher => "SC"
}

fn move_mark(move: Move) -> Text {
  match move {
    :sand => "+s"
    :leaves => "+l"
    :dig => "-"
    :water(at) => "w{at + 1}"
    :pass => ""
  }
}

fn diary(sky: [Weather], moves: [Move]) -> Text {
  [
    row("sky", sky.map(today => "{sky_mark(today)}")),
    row("move", moves.map(move => move_mark(move))),
    day_row(moves.size),
    "fr frost, ra rain, cl cloud, su sun, SC scorcher",
    "+s sand, +l leaves, - dig, w1 water layer 1",
  ].join("\n")
}

fn accounts(pile: Mound) -> Text {
  books = pile.books
  left = pile.layers.sum(layer => layer.heat)
  weather_term = if books.weather < 0 { "- {-books.weather}" } else { "+ {books.weather}" }
  """
    Heat, in units that warm one layer by {degrees(1)} C: {books.start} at first + {books.rot} rot
    {weather_term} weather + {books.added} in layers added - {books.removed} dug off = {left} now.
    """
}

// ## The hatchlings

fn hatchlings(eggs: [Egg], names: [Text]) -> Text {
  var lines = List<Text>()
  for seat, each_egg in eggs {
    days = each_egg.growth.with_noun("day", "days")
    lines.push(
      if each_egg.hatches() {
        "  (o>  {names[seat]}'s egg grew on {days}, and a chick digs its way out!"
      } else {
        "  (_)  {names[seat]}'s egg grew on {days} of the {days_to_hatch} it needed, and lies still."
      }
    )
  }

  lines.push("Hatched: {eggs.count(each_egg => each_egg.hatches())} of {eggs.size}.")
  lines.join("\n")
}
