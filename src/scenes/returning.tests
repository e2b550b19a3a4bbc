// Coming back with a key, to a seat or to an ending.
import tasks
import server/scenarios { close, wait, write_bytes }
import ../main {
  already_seated, await_time_out, cut_off, join, name_taken, no_seat_kept, not_seated, pass_days,
  quiet_goodbye, receive, return_line, send, start_prompt, start_with, under_way, with_server,
}

// ## Coming back

test "a keeper who's cut off comes back to the same egg and hand" with scenarios {
  with_server(() => {
    mornings = start_with(["ann", "bo"])
    expect return_line(mornings[0]) != return_line(mornings[1])
    before = send("bo", "look")
    close("bo")
    expect receive("ann") == cut_off("bo")

    expect send("bo again", return_line(mornings[1])).ends_with("bo is back.\n{before}")
    expect send("bo again", "hot") == "bo signals hot.\n"
  })
}

test "a wrong key, or the key of a keeper who left, gets no seat" with scenarios {
  with_server(() => {
    mornings = start_with(["ann", "bo"])
    _ = send("bo", "leave now")
    line = each("return gully 00", "return ridge 00", return_line(mornings[1]))
    reply = write_bytes("eve", "{line}\n", 1s)
    expect reply.bytes().ends_with(no_seat_kept)
    expect reply.is_closed()
  })
}

test "a seated keeper's return is refused, whether the key is wrong or another's" with scenarios {
  with_server(() => {
    bos_line = return_line(start_with(["ann", "bo"])[1])
    for line in ["return gully 00", "{bos_line}"] { expect send("ann", line) == already_seated }

    expect not write_bytes("ann", "", 1s).is_closed()
    expect receive("bo") == ""
  })
}

test "after the ending, a key in capitals still takes its seat from an old connection"
    with scenarios {
  with_server(() => {
    line = return_line(start_with(["ann", "bo"])[1])
    expect pass_days(["ann", "bo"], 24).contains("\nHatched: ")
    _ = receive("bo again")
    expect send("bo again", line.upper_ascii()) == "bo is back.\nAt gully: ann, bo.\n{start_prompt}"
    expect receive("ann") == "bo is back.\n"
    goodbye = write_bytes("bo", "", 1s)
    expect goodbye.bytes() == "Your seat was taken up on another connection. Goodbye.\n"
    expect goodbye.is_closed()
    expect send("bo again", "chart").starts_with("bo's egg, in layer 2 ")
  })
}

test "of several connections with one key, just one keeps the seat" with scenarios {
  with_server(() => {
    line = return_line(start_with(["ann", "bo"])[0])
    heard =
      simulate(only: [], () => tasks.map_index(3, i => send("new{i}", line) + receive("new{i}")))
    expect heard.count(text => text.contains("on another connection. Goodbye.\n")) == 2
    expect receive("ann").ends_with("on another connection. Goodbye.\n")
    expect receive("bo") == "ann is back.\n".repeat(3)
  })
}

test "one connection keeps the seat even if each sends its key twice" with scenarios {
  with_server(() => {
    line = return_line(start_with(["ann", "bo"])[0])
    heard = simulate(
      only: [],
      () => tasks.map_index(2, i => send("new{i}", "{line}\n{line}") + receive("new{i}")),
    )
    expect heard.count(text => text.contains("on another connection. Goodbye.\n")) == 1
    expect receive("bo") == "ann is back.\n".repeat(2)
  })
}

test "a deserted season is kept for ten minutes" with scenarios {
  with_server(() => {
    line = return_line(start_with(["ann"])[0])
    close("ann")
    wait(9m)
    expect send("ann", line).contains("=== Day 1 of 24")
    close("ann")
    wait(9m)
    expect join("bo").ends_with(under_way)
    _ = send("bo", "quit")
    wait(2m)
    expect join("cy").contains("At gully: cy.")
  })
}

// ## Taking a break

// Ann plays alone until day 23. Returns her way back, and that morning.
fn reach_day_23() -> (Text, Text) {
  line = return_line(start_with(["ann"])[0])
  _ = send("ann", "pass\n".repeat(22))
  (line, send("ann", "look"))
}

test "a quiet keeper is told how to come back, and the season is kept for two hours"
    with scenarios {
  with_server(() => {
    (line, morning) = reach_day_23()
    expect morning.starts_with("\n=== Day 23 of 24")
    wait(30m - 5s)
    expect receive("ann") == ""
    wait(5s)
    goodbye = write_bytes("ann", "", 1s)
    expect goodbye.bytes().utf8_lossy() == quiet_goodbye(line) and goodbye.is_closed()

    (away, answer) = each((119m, "ann is back.\n{morning}"), (121m, "{no_seat_kept}"))
    wait(away)
    expect send("ann again", line).ends_with(answer)
  })
}

test "a season is kept for ten minutes after a hang-up, even one that follows a break"
    with scenarios {
  with_server(() => {
    (line, _) = reach_day_23()
    if each(false, true) {
      wait(40m)
      _ = receive("ann")
      expect send("ann", line).contains("ann is back.")
    }

    close("ann")
    wait(11m)
    expect send("ann again", line).ends_with(no_seat_kept)
  })
}

test "a hang-up that follows another keeper's quiet goodbye leaves ten minutes" with scenarios {
  with_server(() => {
    line = return_line(start_with(["ann", "bo"])[0])
    wait(20m)
    _ = send("bo", "look")
    wait(10m)
    expect receive("ann") == quiet_goodbye(line)
    close("bo")
    wait(12m)
    expect send("ann again", line).ends_with(no_seat_kept)
  })
}

test "a quiet goodbye that follows another keeper's hang-up leaves two hours for both"
    with scenarios {
  with_server(() => {
    lines = start_with(["ann", "bo"]).map(morning => return_line(morning))
    close("bo")
    wait(30m)
    expect receive("ann") == cut_off("bo") + quiet_goodbye(lines[0])
    wait(110m)
    expect send("bo again", lines[1]).contains("bo is back.\n\n=== Day 1 of 24")
  })
}

type People = Int where 1 <= it <= 4
type DaysPlayed = Int where 0 <= it < 24
type MinutesAway = Int where 0 <= it < 119

// Any birds fill the seats that are left. Each person knows only what their goodbye says.
test "whoever is cut off for being quiet has their own seat back, for up to two hours" (
  people: People,
  has_birds: Bool,
  days: DaysPlayed,
  away: MinutesAway,
) with scenarios {
  with_server(() => {
    everyone: List<Str> = ["ann", "bo", "cy", "di"]
    (names, birds) = (everyone[..people], if has_birds { 4 - people } else { 0 })
    _ = start_with(names, birds)
    _ = pass_days(names, days, birds)
    mornings = names.map(name => send(name, "look"))

    wait(30m + 1s)
    goodbyes = names.map(name => receive(name))
    wait(away * 1m)
    for seat in reverse 0..people {
      back = send("{names[seat]} again", return_line(goodbyes[seat]))
      expect back.ends_with("{names[seat]} is back.\n{mornings[seat]}")
    }
  })
}

// ## A missed ending

// From the title to the hatchlings.
fn ending_in(heard: Str) -> Text {
  title = "\n=== The season is over ==="
  rest = heard.cut_text(title).1 else panic("it hasn't ended")
  "{title}{rest.cut_text("\nAt gully: ").0}"
}

fn play_again(name: Str) -> Text { "> To play again, type: join {name} gully\n" }

// Ann and bo play to day 24, and both signal, so that it's bo's move. Returns his way back.
fn reach_the_last_move() -> Text {
  line = return_line(start_with(["ann", "bo"])[1])
  _ = pass_days(["ann", "bo"], 23)
  for name in ["ann", "bo"] { _ = send(name, "fine") }
  line
}

test "a keeper who was cut off as the season ended is shown its ending, but not seated"
    with scenarios {
  with_server(() => {
    line = reach_the_last_move()
    close("bo")
    heard = receive("ann")
    expect heard.contains("bo leaves the mound alone") and heard.contains("\nHatched: ")

    _ = receive("bo")
    for _ in 0..2 {
      expect send("bo", line) == ending_in(heard) + play_again("bo")
      expect send("bo", "look") == not_seated
      expect receive("ann") == ""
    }

    expect join("bo").starts_with("bo joins. At gully: ann, bo.\n")
  })
}

test "a key shows its ending though a newcomer has taken the name" with scenarios {
  with_server(() => {
    line = reach_the_last_move()
    close("bo")
    ending = ending_in(receive("ann"))
    expect send("newcomer", "join bo gully").contains("bo joins. At gully: ann, bo.\n")
    for name in ["ann", "bo"] { _ = receive(name) }

    expect send("bo", line) == ending + play_again("bo")
    expect receive("ann") == "" and receive("newcomer") == ""
    expect join("bo") == name_taken
  })
}

test "a key shows no ending once the next season starts, or the mound closes" with scenarios {
  with_server(() => {
    line = reach_the_last_move()
    close("bo")
    _ = send(
      "ann",
      each("start", "leave", "leave\njoin ann gully", "start\n" + "pass\n".repeat(24)),
    )
    _ = receive("bo")
    reply = write_bytes("bo", "{line}\n", 1s)
    expect reply.bytes() == no_seat_kept and reply.is_closed()
  })
}

test "a key shows no ending to one who left, or who was there for it" with scenarios {
  with_server(() => {
    line = reach_the_last_move()
    _ = send("bo", each("leave now", "quit", "pass\nleave"))
    expect receive("ann").contains("\nHatched: ")
    expect send("bo again", line).ends_with("with you.\n{no_seat_kept}")
  })
}

test "a keeper whose stand-in played to the end is shown the ending" with scenarios {
  with_server(() => {
    line = return_line(start_with(["ann", "bo"])[1])
    _ = pass_days(["ann", "bo"], 4)
    close("bo")
    heard = send("ann", "bird bo\n" + "fine\npass\nfine\n".repeat(10))
    _ = receive("bo")
    expect send("bo", line) == ending_in(heard) + play_again("bo")
  })
}

test "a keeper who's cut off for being quiet on the last day is shown the ending" with scenarios {
  with_server(patience: 10s, () => {
    _ = start_with(["ann", "zed"])
    _ = pass_days(["ann", "zed"], 21)
    for name in ["zed", "ann"] { _ = send(name, "fine") }

    // He misses his move on day 22 and two signals, so he passes on day 24 as he's cut off.
    for typed in ["fine", "pass\nfine"] {
      _ = await_time_out("ann")
      _ = send("ann", typed)
    }

    heard = await_time_out("ann")
    goodbye = receive("zed").cut_text("You've been quiet").1 else panic("he wasn't cut off")
    expect send("zed again", return_line(goodbye)).ends_with(ending_in(heard) + play_again("zed"))
  })
}

test "keys that race with the next start get the whole ending before it, or nothing"
    with scenarios {
  with_server(() => {
    line = reach_the_last_move()
    close("bo")
    answer = ending_in(receive("ann")) + play_again("bo")
    sent: List<(Text, Text)> = [("bo", line), ("ann", "start"), ("bo again", line)]
    for name in ["bo", "bo again"] { _ = receive(name) }
    replies = simulate(only: [], () => tasks.map(sent, ((name, typed)) => send(name, typed)))
    for reply in [replies[0], replies[2]] { expect reply == answer or reply == no_seat_kept }
    expect replies[1].starts_with("ann starts the season.") and not replies[1].contains("bo")
    expect send("bo once more", line).ends_with(no_seat_kept)
  })
}
