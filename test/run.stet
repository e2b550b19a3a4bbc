// Plays whole seasons against the built server, at many mounds at once, over real sockets. Then it
// has 5,000 players there at once, and last fills it with as many mounds as it holds. On a
// second server with little patience, keepers walk away and come back for the ending.
// The program's path is in PROGRAM, and a free port in PORT.
import exec
import net
import settings
import tasks

const mounds = 100
const keepers = 4
const crowd_size = 5_000
const max_mounds = 5_000

// Reads until `wanted` has arrived, and returns all that was read.
fn read_until(client: net.Conn, wanted: Str) -> Text {
  var heard = ""
  while not heard.contains(wanted) {
    heard.add((client.next() else panic("the server hung up")).utf8_lossy())
  }

  if heard.contains("\n! ") or heard.starts_with("! ") { panic("a command was refused") }
  heard
}

fn seat_keepers(port: net.Port, mound: Str) -> List<net.Conn> {
  var clients = List<net.Conn>()
  for seat in 0..keepers {
    clients.push(net.connect("127.0.0.1", port))
    clients[seat].add("join k{seat} {mound}\n".bytes)
    _ = read_until(clients[seat], "k{seat} joins.")
  }

  clients
}

// Starts a season, and plays its first days.
fn play_days(clients: [net.Conn], days: Int) {
  clients[0].add("start\n".bytes)
  for day in 0..days {
    for client in clients {
      _ = read_until(client, "=== Day {day + 1} of 24")
      client.add("fine\n".bytes)
    }

    // The keeper on duty makes the first move that's offered.
    on_duty = clients[day % keepers]
    offer = read_until(on_duty, " pass\n").cut_text("> Your move: ").1 else panic("no offer")
    on_duty.add("{offer.cut(',').0.trim()}\n".bytes)
  }
}

// Returns the season's weather.
fn play_season(port: net.Port, mound: Int) -> Text {
  clients = seat_keepers(port, "m{mound}")
  play_days(clients, 24)

  var sky = ""
  for client in clients {
    ending = read_until(client, "another season")
    if ending.count("(O grew, x didn't)") != keepers { panic("an egg has no chart") }
    if not ending.contains("\nHatched: ") { panic("the hatchlings weren't counted") }
    sky = (ending.cut_text(" sky |").1 else panic("the weather isn't shown")).cut('\n').0
    for seat in 0..keepers {
      client.add("chart k{seat}\n".bytes)
      parts = read_until(client, "w1 water layer 1\n").split_text("\n\n").list()
      is_right = parts.size == 2 and parts[0].starts_with("k{seat}'s egg")
      if not (is_right and parts.all(part => ending.contains(part))) {
        panic("a chart isn't the ending's")
      }
    }
  }

  sky
}

// Nobody goes until everyone has been sent day 4 and a chart. Then they quit, so that no season is
// kept.
fn play_in_a_crowd(port: net.Port) {
  var crowd = List<List<net.Conn>>()
  for mound in 0..crowd_size / keepers { crowd.push(seat_keepers(port, "c{mound}")) }

  tasks.each(edit crowd, (_, clients) => {
    play_days(clients, 3)
    for seat, client in clients {
      _ = read_until(client, "=== Day 4 of 24")
      client.add("chart\n".bytes)
      drawn = read_until(client, "w1 water layer 1\n")
      if not drawn.contains("k{seat}'s egg, in layer") or drawn.count(" day |  1  2  3\n") != 2 {
        panic("a chart isn't of its keeper's three days")
      }
    }
  })

  for clients in crowd {
    for client in clients {
      client.add("quit\n".bytes)
      _ = read_until(client, "Goodbye.")
    }
  }
}

// Starts a season alone and hangs up. Returns the command for coming back.
fn desert_season(port: net.Port, mound: Int) -> Text {
  client = net.connect("127.0.0.1", port)
  client.add("join ann d{mound}\nstart\n".bytes)
  morning = read_until(client, "> Your move: ")
  morning.lines().first_where(line => line.starts_with("  return ")) else panic("no key")
}

// With one season too many, just the first is dropped.
fn fill_server(port: net.Port) {
  var returns = List<Text>()
  for mound in 0..=max_mounds { returns.push(desert_season(port, mound)) }

  for (line, answer) in [(returns[0], "No seat is being kept"), (returns[1], "ann is back.")] {
    client = net.connect("127.0.0.1", port)
    client.add("{line}\nquit\n".bytes)
    var heard = ""
    while client.next() is some(bytes) { heard.add(bytes.utf8_lossy()) }
    if not heard.contains(answer) { panic("the wrong season made way") }
  }
}

// Zed types nothing after he has joined, and is cut off on day 2. Ann plays on without him.
fn walk_away(port: net.Port, mound: Int) {
  (zed, ann) = (net.connect("127.0.0.1", port), net.connect("127.0.0.1", port))
  zed.add("join zed w{mound}\n".bytes)
  _ = read_until(zed, "zed joins.")
  ann.add("join ann w{mound}\nstart\nfine\n".bytes)
  _ = read_until(ann, "=== Day 2")
  ann.add("fine\n".bytes)
  _ = read_until(ann, "Type bird zed for a stand-in.")
  goodbye = read_until(zed, "\nGoodbye.\n").cut_text("quiet for too long").1 else panic("no reason")
  if zed.next() is not none { panic("zed is still connected") }

  ann.add(("pass\n" + "fine\nfine\npass\n".repeat(11)).bytes)
  seen = read_until(ann, "another season")
  back = net.connect("127.0.0.1", port)
  back.add("{goodbye.lines()[1]}\n".bytes)
  answer = read_until(back, "> To play again, type: join zed w{mound}\n").cut_text("> To play").0
  ending = answer.cut_text("=== The season is over ===").1 else panic("there's no ending")
  if not seen.contains("{ending}\nAt w{mound}: ann.") { panic("the ending isn't the one ann saw") }
}

fn with_server<E>(port: net.Port, patience: Str, work: fn() fails E) {
  program = Env.get("PROGRAM") else panic("PROGRAM isn't set")
  command = exec.any_program(program, ["--listen", "127.0.0.1:{port}", "--patience", patience])
  :started(server) = exec.start(command, exec.Start { output: :pipe, error: :inherit })
    else panic("the server didn't start")
  if Exec.stream(server, :output)?.next() is none { panic("the server didn't start") }

  work()
  if exec.stop(server, :term, 10s) is not :exited(0) { panic("the server didn't stop cleanly") }
}

fn main() {
  port = settings.port("PORT") else panic("PORT isn't set")
  with_server(port, "2m", () => {
    skies = tasks.map_index(mounds, mound => play_season(port, mound))

    // One pair could be alike by chance.
    if Set.of(skies).size < mounds - 1 { panic("seasons have the same weather") }

    play_in_a_crowd(port)
    fill_server(port)
  })

  with_server(port, "1s", () => { _ = tasks.map_index(mounds, mound => walk_away(port, mound)) })
}
