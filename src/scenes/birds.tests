// Computer keepers, in their own seats and standing in for people.
import tasks
import server/scenarios { close, wait }
import ../cards { Move }
import ../main {
  after, await_time_out, cut_off, join, mound_full, name_taken, no_season, no_seat_kept, not_seated,
  receive, return_line, send, signal_prompt, start_prompt, start_with, under_way, with_server,
}
import ../screen

// ## Birds

test "birds fill a mound, and make way for a person" with scenarios {
  with_server(() => {
    _ = join("ann")
    expect send("ann", "bird") == "bird1 flies in. At gully: ann, bird1.\n"
    _ = send("ann", "bird")
    expect send("ann", "bird") == "bird3 flies in. At gully: ann, bird1, bird2, bird3.\n"
    expect send("ann", "bird") == mound_full
    expect join("bird3").ends_with(name_taken)
    expect receive("ann") == ""

    _ = receive("bo")
    joined = "bo joins. At gully: ann, bird1, bird2, bo.\n{start_prompt}"
    expect join("bo") == joined
    expect receive("ann") == "bird3 flies off. At gully: ann, bird1, bird2.\n{joined}"
    for heard in [send("bo", "shoo"), receive("ann")] {
      expect heard == "bird2 flies off. At gully: ann, bird1, bo.\n"
    }
  })
}

test "a person named bird1 isn't a bird" with scenarios {
  with_server(() => {
    _ = receive("ann")
    for line in ["bird", "bird bo", "shoo"] { expect send("ann", line) == not_seated }
    expect send("ann", "join bird1 nest")
      == "bird1 joins. At nest: bird1.\nType bird to add a computer keeper.\n{start_prompt}"
    expect send("ann", "bird") == "bird2 flies in. At nest: bird1, bird2.\n"
    expect send("ann", "shoo") == "bird2 flies off. At nest: bird1.\n"
    expect send("ann", "shoo") == "! There's no bird to shoo.\n"
    expect send("ann", "bird bird1") == no_season
  })
}

test "people and birds who come at once never make more than four" with scenarios {
  with_server(() => {
    _ = join("ann")
    lines: List<Text> = ["bird\nbird\nbird", "join k1 gully", "join k2 gully"]
    _ = simulate(
      only: [],
      () => tasks.map_index(3, i => send(if i == 0 { "ann" } else { "k{i}" }, lines[i])),
    )
    _ = receive("ann")
    expect after(send("ann", "look"), "At gully: ")
        .trim_suffix(".")
        .split_text(", ")
        .list()
        .sorted()
      == ["ann", "bird1", "k1", "k2"]
  })
}

test "birds don't keep a mound open once its last person has left" with scenarios {
  with_server(() => {
    _ = send("ann", "join ann gully\nbird\nbird")
    _ = send("ann", each("leave", "quit", "start\nleave now", "start\nquit"))
    expect join("cy").contains("cy joins. At gully: cy.\n")
  })
}

// Whether a line announces a move by this keeper.
fn is_deed_of(name: Str, line: Str) -> Bool {
  moves = [Move.sand, :leaves, :dig, :water(0), :water(6), :pass]
  moves.any(move => screen.deed(name, move) == line)
}

test "a bird signals with the morning, and moves once the signals are shown" with scenarios {
  with_server(() => {
    morning = start_with(["ann"], birds: 1)[0]
    expect after(morning, "\n 5 ").ends_with("YOUR EGG")
    expect after(morning, "\n 2 ").ends_with("bird1's egg")
    expect morning.contains("\nSignals: bird1 cool.\n") and morning.ends_with(signal_prompt)
    expect not morning.contains("bird1 signals")
    for line in ["bird", "shoo"] { expect send("ann", line) == under_way }
    expect send("ann", "fine").starts_with("Signals: ann fine, bird1 cool.\n> Your move: ")
    expect send("ann", "pass").contains("=== Day 2")

    lines = send("ann", "fine").lines().map(line => "{line}")
    expect lines[..2] == ["Signals: ann fine, bird1 cool.", "Waiting for bird1 to tend the mound."]
    expect is_deed_of("bird1", lines[2])
    expect lines[3..5] == ["", "=== Day 3 of 24, spring ==="]
  })
}

test "a bird may sit first, and stays for the next season" with scenarios {
  with_server(() => {
    _ = send("ann", "join ann gully\nbird")
    _ = join("bo")
    _ = send("ann", "leave")
    for _ in 0..2 {
      expect send("bo", "start").ends_with("bird1 tends the mound today.\n{signal_prompt}")
      played = send("bo", "fine\nfine\npass\n".repeat(12))
      expect not played.contains("\n! ") and not played.contains("silent")
      expect played.ends_with("At gully: bird1, bo.\n> Type start for another season.\n")
    }
  })
}

test "birds don't start the clock, or play on while nobody's there" with scenarios {
  with_server(patience: 1s, () => {
    morning = start_with(["ann"], birds: 2)[0]
    wait(5s)
    expect receive("ann") == ""
    close("ann")
    wait(5s)
    back = send("ann", return_line(morning)).cut_text("ann is back.\n").1 else panic("no seat")
    expect back.starts_with("\n=== Day 1 of 24") and morning.ends_with(back)
  })
}

test "the clock runs between two people as it would without a bird" with scenarios {
  with_server(patience: 1s, () => {
    _ = start_with(["ann", "bo"], birds: 1)
    wait(5s)
    expect receive("ann") == "" and receive("bo") == ""
    expect send("bo", "fine") == "bo signals fine.\n"

    since = Clock.monotonic()
    reply = await_time_out("bo", 5s)
    expect reply.starts_with("Time is up.\nSignals: ann silent, bo fine, bird1 cool.\n")
    expect 900ms <= Clock.monotonic() - since <= 2100ms
  })
}

test "a deserted season with birds is kept for ten minutes" with scenarios {
  with_server(() => {
    _ = start_with(["ann"], birds: 1)
    close("ann")
    wait(9m)
    expect join("bo").ends_with(under_way)
    wait(2m)
    expect join("cy").contains("At gully: cy.")
  })
}

// ## Standing in

const needs_no_bird = "! Nobody of that name needs a stand-in.\n"

test "a bird stands in for a keeper until they return" with scenarios {
  with_server(() => {
    line = return_line(start_with(["ann", "bo"])[1])
    close("bo")
    expect receive("ann") == cut_off("bo")
    expect send("ann", "bird bo") == "A bird stands in for bo.\nbo signals cool.\n"
    for name in ["bo", "ann", "zed"] { expect send("ann", "bird {name}") == needs_no_bird }
    expect send("ann", "fine\npass").contains("=== Day 2")
    day_two = send("ann", "fine")
    expect is_deed_of("bo", day_two.lines()[2]) and day_two.contains("=== Day 3")

    expect send("bo again", line).ends_with("\nSignals: bo cool.\nWaiting for the other signals.\n")
    expect send("bo again", "fine") == "! You've had your one word for today.\n"
    expect send("ann", "fine\npass").contains("=== Day 4")
    expect send("ann", "fine") == "ann signals fine.\n"
    expect send("bo again", "hot").contains("\nSignals: ann fine, bo hot.\n> Your move: ")
    expect receive("ann") == "Signals: ann fine, bo hot.\nWaiting for bo to tend the mound.\n"
    expect send("bo again", "pass").contains("=== Day 5")
  })
}

test "a stand-in plays out the season for one who left, and then has no seat" with scenarios {
  with_server(() => {
    line = return_line(start_with(["ann", "bo"], birds: 1)[1])
    _ = send("bo", "leave now")
    expect receive("ann") == "bo leaves, and the season goes on.\nType bird bo for a stand-in.\n"
    expect send("ann", "bird bird1") == needs_no_bird
    expect send("ann", "bird bo").starts_with("A bird stands in for bo.\n")
    expect send("bo", line) == no_seat_kept

    played = send("ann", "fine\npass\nfine\nfine\n".repeat(8))
    expect not played.contains("\n! ") and not played.contains("silent")
    for name in ["ann", "bo", "bird1"] { expect played.contains("\n{name}'s egg, in layer ") }
    expect played.ends_with("\nAt gully: ann, bird1.\n> Type start for another season.\n")
    _ = send("ann", "leave")
    expect join("cy").contains("cy joins. At gully: cy.\n")
  })
}

test "a stand-in leaves a word that's been given, and isn't there after a return" with scenarios {
  with_server(() => {
    line = return_line(start_with(["ann", "bo"])[1])
    _ = send("bo", "hot")
    close("bo")
    _ = receive("ann")
    expect send("ann", "bird bo") == "A bird stands in for bo.\n"
    _ = send("bo again", line)
    close("bo again")
    expect receive("ann") == "bo is back.\n{cut_off("bo")}"
    expect send("ann", "fine").starts_with("Signals: ann fine, bo hot.\n")
    expect send("ann", "pass\nfine").contains("\nSignals: ann fine, bo silent.\n")
  })
}

test "a stand-in doesn't start the clock, but its keeper's return does" with scenarios {
  with_server(patience: 1s, () => {
    line = return_line(start_with(["ann", "bo"])[1])
    close("bo")
    _ = receive("ann")
    _ = send("ann", "bird bo")
    wait(5s)
    expect receive("ann") == ""
    _ = send("bo again", line)
    wait(2s)
    expect receive("ann").starts_with("bo is back.\nTime is up.\nSignals: ann silent, bo cool.\n")
  })
}

test "two requests for a stand-in race with its keeper's return" with scenarios {
  with_server(() => {
    line = return_line(start_with(["ann", "bo", "cy"])[1])
    close("bo")
    for name in ["ann", "cy"] { _ = receive(name) }
    sent: List<(Text, Text)> = [("ann", "bird bo"), ("cy", "bird bo"), ("bo again", line)]
    replies = simulate(only: [], () => tasks.map(sent, ((name, typed)) => send(name, typed)))
    heard = replies[0] + receive("ann")
    stand_ins = heard.count("A bird stands in for bo.\nbo signals cool.\n")
    expect stand_ins <= 1 and replies.count(reply => reply.contains(needs_no_bird)) == 2 - stand_ins
    expect not (heard.cut_text("bo is back.").1 else panic("bo has no seat")).contains("bo ")
    expect send("bo again", "hot").contains("bo signals hot.") == (stand_ins == 0)
  })
}
