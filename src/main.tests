// These tests run the real main on a simulated network and clock.
import tasks
import server/scenarios { checkpoint, close, send_sigterm, wait, write_bytes }

fn with_server(scenario: fn()) {
  scenarios.run(main, settings: ["--listen", "127.0.0.1:8090"], scenario)
}

// Sends a line on the named connection, which stays open, and returns what has arrived.
fn send(connection: Str, line: Str) -> Text {
  write_bytes(connection, "{line}\n", 1s).bytes().utf8_lossy()
}

fn receive(connection: Str) -> Text { write_bytes(connection, "", 1s).bytes().utf8_lossy() }

// Joins the mound called gully, on a connection that's named after its keeper.
fn join(name: Str) -> Text { send(name, "join {name} gully") }

// ## Gathering

test "keepers at one mound hear of each other, and not of other mounds" with scenarios {
  with_server(() => {
    expect receive("ann").starts_with("KEEPER OF THE MOUND\n")
    expect join("ann").starts_with("ann joins. At gully: ann.")
    expect send("cy", "join ann ridge").contains("ann joins. At ridge: ann.")
    expect join("bo").contains("bo joins. At gully: ann, bo.")
    expect receive("ann").starts_with("bo joins. At gully: ann, bo.")

    close("bo")
    expect receive("ann") == "bo leaves. At gully: ann.\n"
    expect receive("cy") == ""
  })
}

test "a client has one seat, and a name has one owner" with scenarios {
  with_server(() => {
    _ = join("ann")
    expect send("ann", "join ann ridge") == "! You're already at a mound. Type leave first.\n"
    expect send("bo", "join ann gully").ends_with("! Someone at that mound has that name.\n")
    expect send("bo", "leave") == "! Join a mound first, as in: join ann gully\n"
    expect send("ann", "leave") == "You leave the mound.\n"
    expect send("bo", "join ann gully").starts_with("ann joins. At gully: ann.")
  })
}

test "of six who join at once, four get a seat" with scenarios {
  with_server(() => {
    for i in 0..6 { _ = receive("k{i}") }
    replies = simulate(only: [], () => tasks.map_index(6, i => join("k{i}")))
    expect replies.count(reply => reply == "! That mound already has four keepers.\n") == 2
    expect replies.count(reply => reply.contains(" joins.")) == 4
  })
}

// ## Connections

test "typos are forgiven, but not ten in a row" with scenarios {
  with_server(() => {
    expect send("ann", "what\n".repeat(9)).count("! That isn't a command.") == 9
    expect join("ann").starts_with("ann joins.")
    expect send("ann", "what\n".repeat(9)).count("! That isn't a command.") == 9
    reply = write_bytes("ann", "what\n", 1s)
    expect reply.bytes() == "! Too many mistakes. Goodbye.\n" and reply.is_closed()
  })
}

test "quitting or an overlong line closes the connection and frees the seat" with scenarios {
  with_server(() => {
    _ = join("ann")
    expect write_bytes("ann", each("quit\n", "x".repeat(300) + "\n"), 1s).is_closed()
    expect join("bo").contains("At gully: bo.")
  })
}

test "a silent client is dropped, but later if it has a seat" with scenarios {
  with_server(() => {
    _ = join("ann")
    _ = send("bo", "leave")
    wait(6m)
    expect receive("bo") == "You've been quiet for too long. Goodbye.\n"
    expect receive("ann") == ""
    wait(25m)
    expect receive("ann") == "You've been quiet for too long. Goodbye.\n"
  })
}

test "a shutdown says goodbye and doesn't wait for players" with scenarios {
  with_server(() => {
    _ = join("ann")
    since = checkpoint()
    send_sigterm()
    expect since.exit_codes() == [0]
    expect checkpoint().at - since.at < 1000
    expect receive("ann") == "The server is shutting down. Goodbye.\n"
  })
}
