// Starts the real main on a simulated network and clock, and has what the tests in scenes/ share.
import server/scenarios { write_bytes }

pub type PatienceInMinutes = Int where 1 <= it <= 180

// Runs a scenario against a new server, which has its default patience unless one is given.
pub fn with_server(patience: Duration? = none, scenario: fn()) {
  var settings: List<Text> = ["--listen", "127.0.0.1:8090"]
  if patience is some(given) { settings += ["--patience", "{given}"] }
  scenarios.run(main, settings: settings.map(setting => setting[..]), scenario)
}

test "a patience of under a second is refused" with scenarios {
  scenarios.run(main, autostart: false, () => {
    expect scenarios.run_command("--listen 127.0.0.1:8090 --patience 999ms").exit_code == 2
  })
}

// ## Talking to the server

// Sends a line on the named connection, which stays open, and returns what has arrived.
pub fn send(connection: Str, line: Str) -> Text {
  write_bytes(connection, "{line}\n", 1s).bytes().utf8_lossy()
}

pub fn receive(connection: Str) -> Text { write_bytes(connection, "", 1s).bytes().utf8_lossy() }

// Waits for the next news on a connection, which has to be a time-out.
pub fn await_time_out(connection: Str, limit: Duration = 12s) -> Text {
  heard = write_bytes(connection, "", limit).bytes().utf8_lossy()
  expect heard.starts_with("Time is up.\n")
  heard
}

// ## Playing

// Joins the mound called gully, on a connection that's named after its keeper.
pub fn join(name: Str) -> Text { send(name, "join {name} gully") }

// Seats the keepers in this order and then any birds, starts a season, and returns each keeper's
// first morning.
pub fn start_with(names: [Str], birds: Size = 0) -> List<Text> {
  for name in names { _ = join(name) }
  first = send(names[0], "bird\n".repeat(birds) + "start")
  [first] + names[1..].map(name => receive(name))
}

// The keepers, who are the only people there, all signal, and the one on duty passes. Returns what
// the first of them was sent.
pub fn pass_days(names: [Str], days: Int, birds: Size = 0) -> Text {
  var heard = ""
  for day in 0..days {
    on_duty = names.get(day % (names.size + birds))
    for name in names {
      reply = send(name, "fine")
      if name == names[0] { heard.add(reply) }
    }

    if on_duty is some(name) {
      reply = send(name, "pass")
      if name == names[0] { heard.add(reply) }
    }
  }

  for name in names[1..] { _ = receive(name) }
  heard + receive(names[0])
}

// ## Reading what was sent

// The rest of the first line that has `start` in it.
pub fn after(text: Str, start: Str) -> Text {
  (text.cut_text(start).1 else panic("nothing says {start}")).cut('\n').0
}

// The command that a keeper was given at the start.
pub fn return_line(first_morning: Str) -> Text {
  first_morning.lines().first_where(line => line.starts_with("  return ")) else panic("no key")
}

pub fn hand_in(morning: Str) -> List<Text> {
  after(morning, "Your hand: ").trim_suffix(".").split_text(", ").map(card => "{card}")
}

// The forecast, in the marks that the ending uses.
pub fn forecast_in(morning: Str) -> List<Text> {
  days = "Today: {after(morning, "Today: ")}".split_text("  ").map(day => after(day, ": "))
  days.map(day => if day.starts_with("scorcher") { "SC" } else { "{day[..2]}" })
}

// ## What the server says
// These are spelled out again on purpose, so that a change of wording is noticed.

pub const start_prompt = "> Type start once everyone is here.\n"
pub const signal_prompt = "> Signal one word: cold, cool, fine, warm, hot, rising, falling\n"
pub const plain_quiet_goodbye = "You've been quiet for too long. Goodbye.\n"

pub const not_a_command = "! That isn't a command. Type help for the list.\n"
pub const not_seated = "! Join a mound first, as in: join ann gully\n"
pub const already_seated = "! You're already at a mound. Type leave first.\n"
pub const name_taken = "! Someone at that mound has that name.\n"
pub const mound_full = "! That mound already has four keepers.\n"
pub const no_season = "! No season is under way. Type start to begin one.\n"
pub const under_way = "! A season is under way at that mound.\n"
pub const leave_refused = "! To play the card, type leaves. To give up your seat, type leave now.\n"
pub const no_seat_kept = "! No seat is being kept for that key. Goodbye.\n"

pub fn cut_off(name: Str) -> Text {
  "{name} was cut off, and may come back. The season goes on.\nType bird {name} for a stand-in.\n"
}

// What a quiet keeper is told during a season, given the line that they were shown at its start.
pub fn quiet_goodbye(way_back: Str) -> Text {
  "You've been quiet for too long. To come back, connect again and type:\n{way_back}\nGoodbye.\n"
}
