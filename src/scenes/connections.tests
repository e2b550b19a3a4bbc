// Clients that misbehave, and shutting down.
import server/scenarios { checkpoint, send_sigterm, wait, write_bytes }
import ../main {
  cut_off, join, not_a_command, not_seated, receive, return_line, send, start_with, with_server,
}

test "typos are forgiven, but not ten in a row" with scenarios {
  with_server(() => {
    expect send("ann", "what\n".repeat(9)).count("! That isn't a command.") == 9
    expect join("ann").starts_with("ann joins.")
    expect send("ann", "what\n".repeat(9)).count("! That isn't a command.") == 9
    reply = write_bytes("ann", "what\n", 1s)
    expect reply.bytes() == "! Too many mistakes. Goodbye.\n" and reply.is_closed()
  })
}

test "an empty line doesn't start the count of typos again, but a refused command does"
    with scenarios {
  with_server(() => {
    _ = receive("ann")
    (line, answer, last_answer, is_closed) = each(
      ("", "", "! Too many mistakes. Goodbye.\n", true),
      ("look", not_seated, not_a_command, false),
    )
    expect send("ann", "what\n".repeat(8) + "what").count("! That isn't a command.") == 9
    expect send("ann", line) == answer
    reply = write_bytes("ann", "what\n", 1s)
    expect reply.bytes() == last_answer and reply.is_closed() == is_closed
  })
}

test "during a season, ten typos or an overlong line cut a keeper off, who can return"
    with scenarios {
  with_server(() => {
    line = return_line(start_with(["ann", "bo"])[1])
    morning = send("bo", "look")
    (typed, goodbye) = each(
      ("what\n".repeat(10), "! Too many mistakes. Goodbye.\n"),
      ("x".repeat(257) + "\n", "! That line is too long. Goodbye.\n"),
    )
    reply = write_bytes("bo", typed, 1s)
    expect reply.bytes().ends_with(goodbye) and reply.is_closed()
    expect receive("ann") == cut_off("bo")
    expect send("bo again", line).ends_with("bo is back.\n{morning}")
  })
}

test "quitting or an overlong line closes the connection and frees the seat" with scenarios {
  with_server(() => {
    _ = join("ann")
    expect write_bytes("ann", each("quit\n", "x".repeat(300) + "\n"), 1s).is_closed()
    expect join("bo").contains("At gully: bo.")
  })
}

test "a line may have 256 bytes, and no more" with scenarios {
  with_server(() => {
    _ = receive("ann")
    expect send("ann", "help".pad_end(256)).starts_with("join NAME MOUND")
    expect send("ann", "help".pad_end(257)) == "! That line is too long. Goodbye.\n"
  })
}

test "a keeper who stops reading holds nobody up, and is cut off" with scenarios {
  with_server(() => {
    _ = start_with(["ann", "bo"])
    _ = write_bytes("ann", "look\n".repeat(500), 0s)
    expect send("bo", "fine") == "bo signals fine.\n"
    wait(90s)
    heard = receive("bo")
    expect heard.starts_with("ann was cut off") and heard.contains("=== Day 2")
  })
}

test "a shutdown says goodbye and doesn't wait for players" with scenarios {
  with_server(() => {
    _ = join("ann")
    since = checkpoint()
    send_sigterm()
    expect since.exit_codes() == [0]
    expect checkpoint().at - since.at < 1000
    expect receive("ann") == "The server is shutting down. Goodbye.\n"
  })
}
