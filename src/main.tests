// These tests run the real main on a simulated network and clock.
import server/scenarios { checkpoint, close, send_sigterm, wait, write_bytes }

pub type PatienceInMinutes = Int where 1 <= it <= 180

// Without a patience, the server has its own.
pub fn with_server(patience: Duration? = none, scenario: fn()) {
  var settings: List<Text> = ["--listen", "127.0.0.1:8090"]
  if patience is some(given) { settings += ["--patience", "{given}"] }
  scenarios.run(main, settings: settings.map(setting => setting[..]), scenario)
}

test "a patience of under a second is refused" with scenarios {
  scenarios.run(main, autostart: false, () => {
    expect scenarios.run_command("--listen 127.0.0.1:8090 --patience 999ms").exit_code == 2
  })
}

// ## Talking to the server

// Sends a line on the named connection, which stays open, and returns what has arrived.
pub fn send(connection: Str, line: Str) -> Text {
  write_bytes(connection, "{line}\n", 1s).bytes().utf8_lossy()
}

pub fn receive(connection: Str) -> Text { write_bytes(connection, "", 1s).bytes().utf8_lossy() }

// Waits for the next news on a connection, which has to be a time-out.
pub fn await_time_out(connection: Str, limit: Duration = 12s) -> Text {
  heard = write_bytes(connection, "", limit).bytes().utf8_lossy()
  expect heard.starts_with("Time is up.\n")
  heard
}

// ## Playing

// Joins the mound called gully, on a connection that's named after its keeper.
pub fn join(name: Str) -> Text { send(name, "join {name} gully") }

// Seats the keepers in this order and then any birds, starts a season, and returns each keeper's
// first morning.
pub fn start_with(names: [Str], birds: Size = 0) -> List<Text> {
  for name in names { _ = join(name) }
  first = send(names[0], "bird\n".repeat(birds) + "start")
  [first] + names[1..].map(name => receive(name))
}

// The keepers, who are the only people there, all signal, and the one on duty passes. Returns what
// the first of them was sent.
pub fn pass_days(names: [Str], days: Int, birds: Size = 0) -> Text {
  var heard = ""
  for day in 0..days {
    on_duty = names.get(day % (names.size + birds))
    for name in names {
      reply = send(name, "fine")
      if name == names[0] { heard.add(reply) }
    }

    if on_duty is some(name) {
      reply = send(name, "pass")
      if name == names[0] { heard.add(reply) }
    }
  }

  for name in names[1..] { _ = receive(name) }
  heard + receive(names[0])
}

// ## Reading what was sent

// The rest of the first line that has `start` in it.
pub fn after(text: Str, start: Str) -> Text {
  (text.cut_text(start).1 else panic("nothing says {start}")).cut('\n').0
}

// The command that a keeper was given at the start.
pub fn return_line(first_morning: Str) -> Text {
  first_morning.lines().first_where(line => line.starts_with("  return ")) else panic("no key")
}

pub fn hand_in(morning: Str) -> List<Text> {
  after(morning, "Your hand: ").trim_suffix(".").split_text(", ").map(card => "{card}")
}

// The forecast, in the marks that the ending uses.
pub fn forecast_in(morning: Str) -> List<Text> {
  days = "Today: {after(morning, "Today: ")}".split_text("  ").map(day => after(day, ": "))
  days.map(day => if day.starts_with("scorcher") { "SC" } else { "{day[..2]}" })
}

// ## What the server says
// These are spelled out again on purpose, so that a change of wording is noticed.

pub const start_prompt = "> Type start once everyone is here.\n"
pub const signal_prompt = "> Signal one word: cold, cool, fine, warm, hot, rising, falling\n"
pub const plain_quiet_goodbye = "You've been quiet for too long. Goodbye.\n"

pub const not_a_command = "! That isn't a command. Type help for the list.\n"
pub const not_seated = "! Join a mound first, as in: join ann gully\n"
pub const already_seated = "! You're already at a mound. Type leave first.\n"
pub const name_taken = "! Someone at that mound has that name.\n"
pub const mound_full = "! That mound already has four keepers.\n"
pub const no_season = "! No season is under way. Type start to begin one.\n"
pub const under_way = "! A season is under way at that mound.\n"
pub const leave_refused = "! To play the card, type leaves. To give up your seat, type leave now.\n"
pub const no_seat_kept = "! No seat is being kept for that key. Goodbye.\n"

pub fn cut_off(name: Str) -> Text {
  "{name} was cut off, and may come back. The season goes on.\nType bird {name} for a stand-in.\n"
}

// What a quiet keeper is told during a season, given the line that they were shown at its start.
pub fn quiet_goodbye(way_back: Str) -> Text {
  "You've been quiet for too long. To come back, connect again and type:\n{way_back}\nGoodbye.\n"
}

// ## Waiting for friends

test "a keeper who waited for a friend has all of their time to signal" with scenarios {
  with_server(() => {
    _ = join("ann")
    wait(29m + 40s)
    _ = send("bo", "join bo gully\nstart")
    wait(each(0m, 5m))
    _ = send("bo", "fine")
    wait(1m)
    expect send("ann", "cool").contains("\nSignals: ann cool, bo fine.\n> Your move: ")
  })
}

test "after a long pause, a keeper has all of their time to signal" with scenarios {
  with_server(() => {
    _ = start_with(["ann", "bo"])
    _ = pass_days(["ann", "bo"], 2)
    wait(29m + 40s)
    _ = send("bo", "fine")
    wait(1m)
    expect send("ann", "cool").contains("\nSignals: ann cool, bo fine.\n> Your move: ")
  })
}

// The ways that the clock can start on ann, who has typed nothing for a long time.
type ClockStart = season_begins | friend_signals | return_to_signal | return_to_move
type SecondsToSpare = Int where 3 <= it <= 300

// Starts it when her silence is `to_spare` short of `limit`. Returns a line that she then owes.
fn start_clock_on_ann(how: ClockStart, limit: Duration, to_spare: Duration) -> Text {
  if how is :season_begins {
    _ = join("ann")
    wait(limit - to_spare)
    _ = send("bo", "join bo gully\nstart\nfine")
    return "cool"
  }

  line = return_line(start_with(["ann", "bo"])[1])
  if how is :friend_signals {
    wait(limit - to_spare)
    _ = send("bo", "fine")
    return "cool"
  }

  // With bo away, there's nobody for ann to keep waiting.
  _ = send("bo", "fine")
  close("bo")
  _ = send("ann", if how is :return_to_move { "cool" } else { "look" })
  wait(limit - to_spare)
  _ = send("bo", line)
  if how is :return_to_move { "pass" } else { "cool" }
}

test "however long they've been quiet, a keeper has all the time that the clock gives" (
  how: ClockStart,
  minutes: PatienceInMinutes,
  seconds: SecondsToSpare,
) with scenarios {
  patience = minutes * 1m
  with_server(patience, () => {
    owed = start_clock_on_ann(how, max(30m, 4 * patience), seconds * 1s)
    wait(patience - 2s)
    heard = send("ann", owed)
    expect not heard.contains("Goodbye.") and not heard.contains("Time is up.")
    expect heard.contains(if owed == "pass" { "=== Day 2" } else { "Signals: ann cool, bo fine." })
  })
}

test "silence that's counted afresh has the same limit, wherever the input stopped" with scenarios {
  with_server(() => {
    _ = join("ann")
    _ = write_bytes("ann", each("", "lo"), 1s)
    wait(20m)
    _ = send("bo", "join bo gully\nstart")
    line = return_line(receive("ann"))

    // Her first 30 minutes are up. Part of a line starts them again, but being sent news doesn't.
    wait(15m)
    (typing, left) = each(("", 15m), ("o", 30m), ("ok\n", 30m))
    _ = write_bytes("ann", typing, 1s)
    wait(1m)
    _ = send("bo", "quit")
    wait(left - 1m - 5s)
    expect not write_bytes("ann", "", 1s).is_closed()
    wait(5s)
    expect receive("ann") == quiet_goodbye(line)
  })
}

test "silence isn't counted afresh for a move that only a cut-off keeper would wait for"
    with scenarios {
  with_server(patience: 10s, () => {
    line = return_line(start_with(["zed", "ann"])[1])
    _ = send("ann", "fine")
    for _ in 0..2 { _ = await_time_out("ann") }

    // Day 2 is ann's turn, but zed is cut off before the clock can start on her move.
    _ = send("ann", "fine")
    since = Clock.monotonic()
    expect await_time_out("ann").ends_with(cut_off("zed"))
    wait(30m + 1s - (Clock.monotonic() - since))
    expect receive("ann") == quiet_goodbye(line)
  })
}

test "a shutdown says goodbye to a keeper whose silence was counted afresh" with scenarios {
  with_server(() => {
    _ = join("ann")
    wait(20m)
    _ = send("bo", "join bo gully\nstart")
    _ = write_bytes("ann", "", 1s)
    wait(15m)
    send_sigterm()
    expect receive("ann") == "The server is shutting down. Goodbye.\n"
  })
}

// ## Connections

test "typos are forgiven, but not ten in a row" with scenarios {
  with_server(() => {
    expect send("ann", "what\n".repeat(9)).count("! That isn't a command.") == 9
    expect join("ann").starts_with("ann joins.")
    expect send("ann", "what\n".repeat(9)).count("! That isn't a command.") == 9
    reply = write_bytes("ann", "what\n", 1s)
    expect reply.bytes() == "! Too many mistakes. Goodbye.\n" and reply.is_closed()
  })
}

test "an empty line doesn't start the count of typos again, but a refused command does"
    with scenarios {
  with_server(() => {
    _ = receive("ann")
    (line, answer, last_answer, is_closed) = each(
      ("", "", "! Too many mistakes. Goodbye.\n", true),
      ("look", not_seated, not_a_command, false),
    )
    expect send("ann", "what\n".repeat(8) + "what").count("! That isn't a command.") == 9
    expect send("ann", line) == answer
    reply = write_bytes("ann", "what\n", 1s)
    expect reply.bytes() == last_answer and reply.is_closed() == is_closed
  })
}

test "during a season, ten typos or an overlong line cut a keeper off, who can return"
    with scenarios {
  with_server(() => {
    line = return_line(start_with(["ann", "bo"])[1])
    morning = send("bo", "look")
    (typed, goodbye) = each(
      ("what\n".repeat(10), "! Too many mistakes. Goodbye.\n"),
      ("x".repeat(257) + "\n", "! That line is too long. Goodbye.\n"),
    )
    reply = write_bytes("bo", typed, 1s)
    expect reply.bytes().ends_with(goodbye) and reply.is_closed()
    expect receive("ann") == cut_off("bo")
    expect send("bo again", line).ends_with("bo is back.\n{morning}")
  })
}

test "quitting or an overlong line closes the connection and frees the seat" with scenarios {
  with_server(() => {
    _ = join("ann")
    expect write_bytes("ann", each("quit\n", "x".repeat(300) + "\n"), 1s).is_closed()
    expect join("bo").contains("At gully: bo.")
  })
}

test "a line may have 256 bytes, and no more" with scenarios {
  with_server(() => {
    _ = receive("ann")
    expect send("ann", "help".pad_end(256)).starts_with("join NAME MOUND")
    expect send("ann", "help".pad_end(257)) == "! That line is too long. Goodbye.\n"
  })
}

test "a client may be silent for almost 5 minutes, or 30 with a seat" with scenarios {
  with_server(() => {
    _ = join("ann")
    _ = send("bo", each("help", "leave"))
    since = Clock.monotonic()
    for (name, limit) in [("bo", 5m), ("ann", 30m)] {
      wait(limit - 5s - (Clock.monotonic() - since))
      expect receive(name) == ""
      wait(5s)
      expect receive(name) == plain_quiet_goodbye
    }
  })
}

test "a client may be silent for just as long, wherever its input stopped" with scenarios {
  with_server(() => {
    (line, limit) = each(("help", 5m), ("join ann gully", 30m))
    _ = send("ann", line)
    typing = "look\r\n \nwhat\n"
    _ = write_bytes("ann", typing[..each(1..=typing.size)], 1s)

    // Being sent something neither shortens the time nor adds to it.
    wait(1m)
    _ = send("bo", "join bo gully\nquit")
    wait(limit - 1m - 5s)
    expect not write_bytes("ann", "", 1s).is_closed()
    wait(5s)
    expect receive("ann") == plain_quiet_goodbye
  })
}

test "a seated client may be silent for four times a long patience, and no more" with scenarios {
  with_server(patience: 1h, () => {
    _ = join("ann")
    wait(4h - 5s)
    expect receive("ann") == ""
    wait(5s)
    expect receive("ann") == plain_quiet_goodbye
  })
}

test "a keeper who stops to think in the middle of a word keeps their seat" with scenarios {
  with_server(() => {
    _ = start_with(["ann", "bo"])
    _ = write_bytes("bo", "fi", 1s)
    wait(6m)
    expect send("bo", "ne") == "bo signals fine.\n"
  })
}

test "a keeper who stops reading holds nobody up, and is cut off" with scenarios {
  with_server(() => {
    _ = start_with(["ann", "bo"])
    _ = write_bytes("ann", "look\n".repeat(500), 0s)
    expect send("bo", "fine") == "bo signals fine.\n"
    wait(90s)
    heard = receive("bo")
    expect heard.starts_with("ann was cut off") and heard.contains("=== Day 2")
  })
}

test "a shutdown says goodbye and doesn't wait for players" with scenarios {
  with_server(() => {
    _ = join("ann")
    since = checkpoint()
    send_sigterm()
    expect since.exit_codes() == [0]
    expect checkpoint().at - since.at < 1000
    expect receive("ann") == "The server is shutting down. Goodbye.\n"
  })
}
