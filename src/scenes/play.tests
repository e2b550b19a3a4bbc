// Playing a season, from the first signal to the ending.
import tasks
import server/scenarios
import ../chart
import ../heat { Heat }
import ../main {
  after, forecast_in, hand_in, join, receive, send, start_with, under_way, with_server,
}

// ## Playing

test "a day is two signals, a move and a night" with scenarios {
  with_server(() => {
    _ = join("ann")
    expect send("ann", each("fine", "pass")).starts_with("! No season is under way.")
    _ = send("ann", "leave")
    expect start_with(["ann", "bo"]).all(text => text.contains("=== Day 1 of 24, spring ==="))
    expect send("bo", "start") == under_way
    expect join("cy").ends_with(under_way)
    expect send("cy", "look").starts_with("! Join a mound first")

    expect send("ann", "cool") == "ann signals cool.\n"
    expect send("ann", "pass") == "! Everyone has to signal before a card is played.\n"
    expect send("bo", "fine")
      == "ann signals cool.\nSignals: ann cool, bo fine.\nWaiting for ann to tend the mound.\n"
    expect send("bo", "pass") == "! It isn't your turn to tend the mound.\n"
    expect receive("ann").starts_with("Signals: ann cool, bo fine.\n> Your move: ")
    expect send("ann", "pass").contains("bo tends the mound today.")
    expect receive("bo")
      .starts_with("ann leaves the mound alone, and draws a new hand.\n\n=== Day 2")
  })
}

test "a lone keeper plays a season without signals, and can start another" with scenarios {
  with_server(() => {
    morning = start_with(["ann"])[0]
    expect morning.contains("\n> Your move: ") and not morning.contains("Signals")
    expect send("ann", "fine") == "! There's nobody to signal to. Just make your move.\n"
    expect not send("ann", "pass\n".repeat(23)).contains("Hatched")
    ending = send("ann", "pass")
    expect ending.contains("ann's egg, in layer 4") and ending.contains("\nHatched: ")
    expect send("ann", "start").contains("=== Day 1 of 24")
  })
}

test "keepers who all signal and move at once end exactly one day" with scenarios {
  with_server(() => {
    names: List<Str> = ["ann", "bo", "cy", "di"]
    _ = start_with(names)
    heard = simulate(only: [], () => {
      signaled = tasks.map(names, name => send(name, "warm\ncold"))
      moved = tasks.map(names, name => send(name, "pass"))
      List.filled_by(4, i => signaled[i] + moved[i] + receive(names[i]))
    })

    for text in heard {
      expect text.count("Signals: ann warm, bo warm, cy warm, di warm.") == 1
      expect text.count("=== Day") == 1 and text.count("leaves the mound alone") == 1
    }
  })
}

test "a keeper who leaves is silent and passes, and has no seat next season" with scenarios {
  with_server(() => {
    _ = start_with(["ann", "bo"])
    _ = send("bo", "fine")
    _ = send("ann", "quit")
    heard = receive("bo")
    expect heard.contains("Signals: ann silent, bo fine.") and heard.contains("=== Day 2")

    // bo signals on days 2 to 24, and moves on the even ones.
    rest = send("bo", "fine\npass\n" + "fine\nfine\npass\n".repeat(11))
    expect not rest.contains("\n! ")
    expect rest.ends_with(" of 2.\n\nAt gully: bo.\n> Type start for another season.\n")
  })
}

test "a mound's name is free once its last keeper leaves" with scenarios {
  with_server(() => {
    _ = start_with(["ann"])
    _ = send("ann", "leave now")
    expect join("ann").starts_with("ann joins. At gully: ann.")
  })
}

// ## A whole season
// These know only what the players are sent.

fn reading_in(morning: Str) -> Heat {
  after(morning, "Your egg: ").cut(' ').0.replace(".", "").to_int() else panic("no reading")
}

fn mark_for(typed: Str) -> Text {
  match typed {
    "sand" => "+s"
    "leaves" => "+l"
    "dig" => "-"
    "pass" => ""
    else => typed.replace("water ", "w")
  }
}

test "the ending agrees with what each keeper saw and did, day by day" with scenarios {
  with_server(() => {
    (names, layers): (List<Str>, List<Int>) = (["ann", "bo", "cy"], [5, 4, 2])
    var mornings = start_with(names), felt = List.filled(3, List<Heat>())
    var forecasts = List<List<Text>>(), marks = List<Text>()
    for day in 0..24 {
      forecasts.push(forecast_in(mornings[0]))
      expect mornings.all(morning => forecast_in(morning) == forecasts[day])
      for seat in 0..3 { felt[seat].push(reading_in(mornings[seat])) }

      on_duty = day % 3
      for seat in 1..3 { _ = send(names[(on_duty + seat) % 3], "fine") }
      offered = after(send(names[on_duty], "fine"), "> Your move: ").split_text(", ").list()
      typed = offered[day % offered.size]
      marks.push(mark_for(typed))
      reply = send(names[on_duty], typed)
      next = List.filled_by(3, seat => if seat == on_duty { reply } else { receive(names[seat]) })
      if day < 23 {
        for seat in 0..3 {
          (before, now) = (hand_in(mornings[seat]), hand_in(next[seat]))
          if seat != on_duty {
            expect now == before
          } else if before.find(typed.cut(' ').0) is some(slot) {
            expect now[..slot] == before[..slot] and now[slot + 1..] == before[slot + 1..]
          }
        }
      }

      mornings = next
    }

    ending = mornings[0].cut_text("=== The season is over ===").1 else panic("it hasn't ended")
    expect mornings.all(text => text.ends_with(ending))
    expect chart.cells_of("move |{after(ending, "move |")}") == marks
    sky = chart.cells_of(" sky |{after(ending, " sky |")}")
    for day, forecast in forecasts { expect forecast == sky[day..min(day + 3, 24)] }

    // A morning shows how the day before ended.
    for seat in 0..3 {
      chart.expect_egg_shown(ending, names[seat], layers[seat], felt[seat][1..])
    }
  })
}

test "seasons differ, whether at one mound or another" with scenarios {
  with_server(() => {
    var skies = Set<Text>(), hands = Set<List<Text>>()
    for mound in ["gully", "ridge", "gully"] {
      _ = send("ann", "join ann {mound}")
      for _ in 0..2 {
        _ = send("ann", "start")
        played = send("ann", "pass\n".repeat(24))
        skies.add(after(played, " sky |"))
        hands.add(
          played.lines().filter(line => line.starts_with("Your hand")).map(line => "{line}")
        )
      }

      _ = send("ann", "leave")
    }

    expect skies.size == 6 and hands.size == 6
  })
}

test "a refused move changes nothing, and nobody else hears of it" with scenarios {
  with_server(() => {
    _ = start_with(["ann", "bo"])
    for name in ["bo", "ann"] { _ = send(name, "fine") }
    _ = receive("bo")
    before = [send("ann", "look"), send("bo", "look")]

    for (name, line) in [("ann", "water 2"), ("ann", "water 9"), ("ann", "hot"), ("bo", "pass")] {
      expect send(name, line).starts_with("! ")
      expect [send("ann", "look"), send("bo", "look")] == before
    }
  })
}
