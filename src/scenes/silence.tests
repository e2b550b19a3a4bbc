// How long a client may send nothing, and when that is counted afresh.
import server/scenarios { close, send_sigterm, wait, write_bytes }
import ../main {
  PatienceInMinutes, await_time_out, cut_off, join, pass_days, plain_quiet_goodbye, quiet_goodbye,
  receive, return_line, send, start_with, with_server,
}

// ## The limits

test "a client may be silent for almost 5 minutes, or 30 with a seat" with scenarios {
  with_server(() => {
    _ = join("ann")
    _ = send("bo", each("help", "leave"))
    since = Clock.monotonic()
    for (name, limit) in [("bo", 5m), ("ann", 30m)] {
      wait(limit - 5s - (Clock.monotonic() - since))
      expect receive(name) == ""
      wait(5s)
      expect receive(name) == plain_quiet_goodbye
    }
  })
}

test "a client may be silent for just as long, wherever its input stopped" with scenarios {
  with_server(() => {
    (line, limit) = each(("help", 5m), ("join ann gully", 30m))
    _ = send("ann", line)
    typing = "look\r\n \nwhat\n"
    _ = write_bytes("ann", typing[..each(1..=typing.size)], 1s)

    // Being sent something neither shortens the time nor adds to it.
    wait(1m)
    _ = send("bo", "join bo gully\nquit")
    wait(limit - 1m - 5s)
    expect not write_bytes("ann", "", 1s).is_closed()
    wait(5s)
    expect receive("ann") == plain_quiet_goodbye
  })
}

test "a seated client may be silent for four times a long patience, and no more" with scenarios {
  with_server(patience: 1h, () => {
    _ = join("ann")
    wait(4h - 5s)
    expect receive("ann") == ""
    wait(5s)
    expect receive("ann") == plain_quiet_goodbye
  })
}

test "a keeper who stops to think in the middle of a word keeps their seat" with scenarios {
  with_server(() => {
    _ = start_with(["ann", "bo"])
    _ = write_bytes("bo", "fi", 1s)
    wait(6m)
    expect send("bo", "ne") == "bo signals fine.\n"
  })
}

// ## Waiting for friends

test "a keeper who waited for a friend has all of their time to signal" with scenarios {
  with_server(() => {
    _ = join("ann")
    wait(29m + 40s)
    _ = send("bo", "join bo gully\nstart")
    wait(each(0m, 5m))
    _ = send("bo", "fine")
    wait(1m)
    expect send("ann", "cool").contains("\nSignals: ann cool, bo fine.\n> Your move: ")
  })
}

test "after a long pause, a keeper has all of their time to signal" with scenarios {
  with_server(() => {
    _ = start_with(["ann", "bo"])
    _ = pass_days(["ann", "bo"], 2)
    wait(29m + 40s)
    _ = send("bo", "fine")
    wait(1m)
    expect send("ann", "cool").contains("\nSignals: ann cool, bo fine.\n> Your move: ")
  })
}

// The ways that the clock can start on ann, who has typed nothing for a long time.
type ClockStart = season_begins | friend_signals | return_to_signal | return_to_move
type SecondsToSpare = Int where 3 <= it <= 300

// Starts it when her silence is `to_spare` short of `limit`. Returns a line that she then owes.
fn start_clock_on_ann(how: ClockStart, limit: Duration, to_spare: Duration) -> Text {
  if how is :season_begins {
    _ = join("ann")
    wait(limit - to_spare)
    _ = send("bo", "join bo gully\nstart\nfine")
    return "cool"
  }

  line = return_line(start_with(["ann", "bo"])[1])
  if how is :friend_signals {
    wait(limit - to_spare)
    _ = send("bo", "fine")
    return "cool"
  }

  // With bo away, there's nobody for ann to keep waiting.
  _ = send("bo", "fine")
  close("bo")
  _ = send("ann", if how is :return_to_move { "cool" } else { "look" })
  wait(limit - to_spare)
  _ = send("bo", line)
  if how is :return_to_move { "pass" } else { "cool" }
}

test "however long they've been quiet, a keeper has all the time that the clock gives" (
  how: ClockStart,
  minutes: PatienceInMinutes,
  seconds: SecondsToSpare,
) with scenarios {
  patience = minutes * 1m
  with_server(patience, () => {
    owed = start_clock_on_ann(how, max(30m, 4 * patience), seconds * 1s)
    wait(patience - 2s)
    heard = send("ann", owed)
    expect not heard.contains("Goodbye.") and not heard.contains("Time is up.")
    expect heard.contains(if owed == "pass" { "=== Day 2" } else { "Signals: ann cool, bo fine." })
  })
}

test "silence that's counted afresh has the same limit, wherever the input stopped" with scenarios {
  with_server(() => {
    _ = join("ann")
    _ = write_bytes("ann", each("", "lo"), 1s)
    wait(20m)
    _ = send("bo", "join bo gully\nstart")
    line = return_line(receive("ann"))

    // Her first 30 minutes are up. Part of a line starts them again, but being sent news doesn't.
    wait(15m)
    (typing, left) = each(("", 15m), ("o", 30m), ("ok\n", 30m))
    _ = write_bytes("ann", typing, 1s)
    wait(1m)
    _ = send("bo", "quit")
    wait(left - 1m - 5s)
    expect not write_bytes("ann", "", 1s).is_closed()
    wait(5s)
    expect receive("ann") == quiet_goodbye(line)
  })
}

test "silence isn't counted afresh for a move that only a cut-off keeper would wait for"
    with scenarios {
  with_server(patience: 10s, () => {
    line = return_line(start_with(["zed", "ann"])[1])
    _ = send("ann", "fine")
    for _ in 0..2 { _ = await_time_out("ann") }

    // Day 2 is ann's turn, but zed is cut off before the clock can start on her move.
    _ = send("ann", "fine")
    since = Clock.monotonic()
    expect await_time_out("ann").ends_with(cut_off("zed"))
    wait(30m + 1s - (Clock.monotonic() - since))
    expect receive("ann") == quiet_goodbye(line)
  })
}

test "a shutdown says goodbye to a keeper whose silence was counted afresh" with scenarios {
  with_server(() => {
    _ = join("ann")
    wait(20m)
    _ = send("bo", "join bo gully\nstart")
    _ = write_bytes("ann", "", 1s)
    wait(15m)
    send_sigterm()
    expect receive("ann") == "The server is shutting down. Goodbye.\n"
  })
}
