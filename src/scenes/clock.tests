// Keepers who keep the others waiting.
import tasks
import server/scenarios { close, wait, write_bytes }
import ../main {
  PatienceInMinutes, await_time_out, cut_off, leave_refused, no_season, pass_days, quiet_goodbye,
  receive, return_line, send, signal_prompt, start_with, with_server,
}

// ## The clock

test "a keeper who keeps another waiting for two minutes is silent, or passes" with scenarios {
  with_server(() => {
    _ = start_with(["ann", "bo"])
    _ = send("bo", "fine")
    wait(100s)
    _ = send("bo", "look")  // This mustn't restart the clock.
    wait(15s)
    expect receive("bo") == ""
    wait(5s)
    expect receive("bo").starts_with("Time is up.\nSignals: ann silent, bo fine.\n")

    wait(110s)
    expect receive("bo") == ""
    wait(10s)
    expect receive("bo").starts_with("Time is up.\nann leaves the mound alone")
  })
}

test "--patience sets the wait for a signal, and for a move" with scenarios {
  patience = each(1s, 3s, 30s, 5m)
  with_server(patience, () => {
    _ = start_with(["ann", "bo"])
    _ = send("bo", "fine")

    // The server looks at the clock once a second, and a reply takes 100 ms to be seen.
    for wanted in ["Signals: ann silent, bo fine.", "ann leaves the mound alone"] {
      since = Clock.monotonic()
      reply = await_time_out("bo", patience + 5s)
      expect reply.starts_with("Time is up.\n{wanted}")
      expect patience - 100ms <= Clock.monotonic() - since <= patience + 1100ms
    }
  })
}

// The next test draws its patience, and doesn't look at all that the waiting keeper is sent.
test "a keeper isn't cut off for waiting out a long patience" with scenarios {
  with_server(patience: 20m, () => {
    _ = start_with(["ann", "bo"])
    _ = send("bo", "fine")
    wait(19m)
    _ = send("ann", "fine")
    wait(19m)
    expect receive("bo") == "Signals: ann fine, bo fine.\nWaiting for ann to tend the mound.\n"
  })
}

// Whoever goes next takes all but the last seconds of their time, through a day and the next
// signals. So bo is quiet for as long as the rules ever let a keeper be while a clock is running.
test "whatever the patience, a keeper who's in time is never cut off or passed over" (
  minutes: PatienceInMinutes,
) with scenarios {
  patience = minutes * 1m
  with_server(patience, () => {
    _ = start_with(["ann", "bo"])
    _ = send("bo", "fine")
    for line in ["fine", "pass\nfine"] {
      wait(patience - 2s)
      heard = send("ann", line)
      expect not heard.contains("cut off") and not heard.contains("Time is up.")
    }

    wait(patience - 2s)
    expect send("bo", "hot").contains("\nSignals: ann fine, bo hot.\n> Your move: ")
  })
}

test "a late keeper can't win time by looking, being refused, or coming back" with scenarios {
  with_server(() => {
    line = return_line(start_with(["ann", "bo", "cy"])[0])
    _ = send("bo", "fine")
    wait(100s)
    _ = send("ann", "look\npass\nstart")
    _ = send("ann again", line)
    close("ann again")
    _ = send("ann once more", line)
    expect not receive("bo").contains("Time is up.")
    wait(21s)
    expect receive("bo").starts_with("Time is up.\n")
  })
}

// Signals as bo on this connection, and returns when ann's time ran out.
fn time_ann_out(connection: Str) -> MonotonicTime {
  _ = send(connection, "fine")
  expect await_time_out(connection, 10s).starts_with("Time is up.\nSignals: ann silent, bo fine.\n")
  Clock.monotonic()
}

// At ridge, another ann is just as late, and types nothing.
test "a refused leave, or asking for a chart, doesn't stop or reset the clock" with scenarios {
  with_server(patience: 3s, () => {
    // There's nothing to chart until a day has ended.
    (line, answer, days) = each(("leave", leave_refused, 0), ("chart", "ann's egg, in layer 5", 1))
    names: List<Str> = ["ann", "bo"]
    _ = start_with(names)
    _ = pass_days(names, days)
    _ = send("quiet ann", "join ann ridge")
    _ = send("other bo", "join bo ridge\nstart")
    (at_gully, at_ridge, _) = tasks.all(
      () => time_ann_out("bo"),
      () => time_ann_out("other bo"),
      () => for _ in 0..10 {
        expect send("ann", line).count(answer) == 1  // Other news arrives too.
        _ = tasks.sleep(400ms)                       // A reply takes another 100 ms to be seen.
      },
    )
    expect at_gully == at_ridge
    expect send(names[days], "pass").contains("=== Day {days + 2}")
  })
}

test "the clock starts again for the move" with scenarios {
  with_server(() => {
    _ = start_with(["ann", "bo"])
    _ = send("bo", "fine")
    wait(110s)
    _ = send("ann", "fine")
    wait(110s)
    expect receive("ann") == ""
  })
}

test "the clock doesn't run while nobody is kept waiting" with scenarios {
  with_server(() => {
    _ = start_with(each(["ann"], ["ann", "bo"]))
    wait(10m)
    expect receive("ann") == ""
  })
}

// ## Walking away

// Zed types something that isn't accepted as a signal or a move, and is still connected.
fn fidget() {
  expect not write_bytes("zed", "look\nchart\nwater 9\nwhat\n", 1s).is_closed()
}

// Ann and zed start, and his time runs out for his signal on day 1. Returns his way back on day 2,
// once ann has signaled.
fn time_zed_out_once() -> Text {
  line = return_line(start_with(["ann", "zed"])[1])
  _ = send("ann", "fine")
  fidget()
  expect await_time_out("ann").contains("Signals: ann fine, zed silent.")
  expect send("ann", "pass\nfine").contains("=== Day 2")
  line
}

test "a keeper whose time runs out three times in a row is cut off, and can return" with scenarios {
  with_server(patience: 10s, () => {
    line = time_zed_out_once()
    fidget()
    expect await_time_out("ann").ends_with("zed silent.\nWaiting for zed to tend the mound.\n")
    fidget()
    heard = await_time_out("ann")
    expect heard.starts_with("Time is up.\nzed leaves the mound alone")
    expect heard.ends_with("{signal_prompt}{cut_off("zed")}")
    goodbye = write_bytes("zed", "", 1s)
    expect goodbye.bytes().ends_with("{signal_prompt}{quiet_goodbye(line)}") and goodbye.is_closed()

    expect send("ann", "bird zed").starts_with("A bird stands in for zed.\n")
    expect send("ann", "fine\npass\nfine\nfine\npass").contains("=== Day 6")
    wait(1m)
    expect receive("ann") == ""

    // The stand-in has signaled for day 6, which is zed's turn.
    expect send("zed", line).contains("zed is back.\n\n=== Day 6")
    _ = send("ann", "fine")
    expect await_time_out("ann").contains("=== Day 7")
    _ = send("ann", "fine")
    expect not await_time_out("ann").contains("cut off")
    fidget()
  })
}

test "an accepted signal starts the count of time-outs again" with scenarios {
  with_server(patience: 10s, () => {
    line = time_zed_out_once()
    wait(5s)
    expect send("zed", "hot").contains("Signals: ann fine, zed hot.")
    _ = receive("ann")
    expect await_time_out("ann").contains("=== Day 3")
    _ = send("ann", "fine")
    _ = await_time_out("ann")
    fidget()

    // Day 4 is zed's turn, so he passes as he's cut off.
    expect send("ann", "pass\nfine").contains("=== Day 4")
    expect await_time_out("ann").contains("{cut_off("zed")}zed leaves the mound alone")
    expect receive("zed").ends_with(quiet_goodbye(line))
  })
}

// Days 3 and 4 are ann's turn and the bird's, so yan and zed miss just their signals.
test "keepers who walk away together are cut off together" with scenarios {
  with_server(patience: 10s, () => {
    names: List<Str> = ["yan", "zed", "ann"]
    lines = start_with(names, birds: 1)[..2].map(morning => return_line(morning))
    _ = pass_days(names, 2, birds: 1)
    for typed in ["fine", "pass\nfine"] {
      _ = send("ann", typed)
      expect not await_time_out("ann").contains("cut off")
    }

    _ = send("ann", "fine")
    expect await_time_out("ann")
      .contains("Type bird yan for a stand-in.\n{cut_off("zed")}yan leaves the mound alone")
    for seat, line in lines { expect receive(names[seat]).ends_with(quiet_goodbye(line)) }
  })
}

test "a third time-out that ends the season cuts nobody off, and isn't carried over"
    with scenarios {
  with_server(patience: 10s, () => {
    _ = start_with(["ann", "zed"])
    _ = pass_days(["ann", "zed"], 22)
    for typed in ["fine", "pass\nfine"] {
      _ = send("ann", typed)
      _ = await_time_out("ann")
    }

    expect await_time_out("ann")
      .ends_with("At gully: ann, zed.\n> Type start for another season.\n")
    _ = send("ann", "start\nfine")
    expect not await_time_out("ann").contains("cut off")
    fidget()
  })
}

// ## A late word

const word_too_late = "! Time ran out for that word. Read the new morning, and signal again.\n"

// Day 3 is the bird's turn, so day 4 begins as soon as bo's time runs out. Returns his way back.
fn time_bo_out_on_a_birds_turn() -> Text {
  line = return_line(start_with(["ann", "bo"], birds: 1)[1])
  _ = pass_days(["ann", "bo"], 2, birds: 1)
  _ = send("ann", "fine")
  expect await_time_out("ann").contains("=== Day 4")
  _ = receive("bo")
  line
}

test "a word that's just too late isn't taken for the next day's" with scenarios {
  with_server(patience: 10s, () => {
    _ = time_bo_out_on_a_birds_turn()
    wait(800ms)
    expect send("bo", "hot") == word_too_late
    expect receive("ann") == ""
    expect send("ann", "fine") == "ann signals fine.\n"
    wait(1700ms)
    expect send("bo", "cold").contains("\nSignals: ann fine, bo cold, bird1 ")
  })
}

test "a word is late even on a new connection" with scenarios {
  with_server(patience: 10s, () => {
    line = time_bo_out_on_a_birds_turn()
    expect send("bo again", line).contains("bo is back.\n\n=== Day 4")
    expect send("bo again", "hot") == word_too_late
    wait(4s)
    expect send("bo again", "hot") == "bo signals hot.\n"
  })
}

test "a late word on the same day is refused as a second word is" with scenarios {
  with_server(patience: 10s, () => {
    _ = start_with(["ann", "bo"])
    _ = send("ann", "fine")
    _ = await_time_out("ann")
    _ = receive("bo")
    expect send("bo", "hot") == "! You've had your one word for today.\n"

    // The next day can also come at once on a person's turn.
    _ = send("ann", "pass")
    expect send("bo", "hot").ends_with(word_too_late)
  })
}

test "a word for a new season isn't late for the last one" with scenarios {
  with_server(patience: 10s, () => {
    _ = start_with(["ann", "bo"], birds: 1)
    _ = pass_days(["ann", "bo"], 23, birds: 1)
    _ = send("ann", "fine")
    expect await_time_out("ann").contains("\nHatched: ")
    expect send("bo", "hot").ends_with(no_season)
    expect send("bo", "start\nhot").ends_with("bo signals hot.\n")
  })
}

type PatienceInSeconds = Int where 1 <= it <= 10

// A reply takes 100 ms to be seen, so bo's two words are sent 100 ms either side of the limit.
test "whatever the patience, a word is late for three seconds or half of it, and no longer" (
  seconds: PatienceInSeconds,
) with scenarios {
  with_server(patience: seconds * 1s, () => {
    _ = time_bo_out_on_a_birds_turn()
    wait(min(3s, seconds * 500ms) - 300ms)
    expect send("bo", "hot") == word_too_late
    wait(100ms)
    expect send("bo", "cold") == "bo signals cold.\n"
  })
}
