// Sitting down at a mound, and giving a seat up.
import tasks
import server/scenarios { close, write_bytes }
import ../main {
  already_seated, hand_in, join, leave_refused, mound_full, name_taken, no_seat_kept, not_a_command,
  not_seated, receive, return_line, send, start_with, with_server,
}

// ## Gathering

test "keepers at one mound hear of each other, and not of other mounds" with scenarios {
  with_server(() => {
    expect receive("ann").starts_with("KEEPER OF THE MOUND\n")
    expect join("ann").starts_with("ann joins. At gully: ann.")
    expect send("cy", "join ann ridge").contains("ann joins. At ridge: ann.")
    expect join("bo").contains("bo joins. At gully: ann, bo.")
    expect receive("ann").starts_with("bo joins. At gully: ann, bo.")

    close("bo")
    expect receive("ann") == "bo leaves. At gully: ann.\n"
    expect receive("cy") == ""
  })
}

test "a newcomer can read the rules and the commands" with scenarios {
  with_server(() => {
    rules = send("ann", "rules")
    expect rules.contains("at 32 to 36 C, and hatches if it grew on 16 of the 24 days.")
    expect rules.contains("cold under 32.0 C, cool from 32.0\nto 32.9, warm from 35.1 to 36.0")
    commands = send("ann", "help")
    expect commands.starts_with("join NAME MOUND") and commands.contains("\nleave now")
    expect commands.contains("\nbird, shoo ") and commands.contains("\nbird NAME ")
    expect commands.contains("\nchart, chart NAME ")
  })
}

test "a client has one seat, and a name has one owner" with scenarios {
  with_server(() => {
    _ = join("ann")
    expect send("ann", "join ann ridge") == already_seated
    expect send("bo", "join ann gully").ends_with(name_taken)
    expect send("bo", "leave") == not_seated
    expect send("ann", "leave") == "You leave the mound.\n"
    expect send("bo", "join ann gully").starts_with("ann joins. At gully: ann.")
  })
}

test "of six who join at once, four get a seat" with scenarios {
  with_server(() => {
    for i in 0..6 { _ = receive("k{i}") }
    replies = simulate(only: [], () => tasks.map_index(6, i => join("k{i}")))
    expect replies.count(reply => reply == mound_full) == 2
    expect replies.count(reply => reply.contains(" joins.")) == 4
  })
}

// ## Leaving

// Starts a season for ann and bo, who both signal, so that it's ann's move. Returns her way back.
fn reach_anns_move() -> Text {
  line = return_line(start_with(["ann", "bo"])[0])
  for name in ["bo", "ann"] { _ = send(name, "fine") }
  _ = receive("bo")
  line
}

test "a keeper who types leave for leaves is refused, and plays on" with scenarios {
  with_server(() => {
    _ = reach_anns_move()
    before = send("ann", "look")
    expect send("ann", "leave") == leave_refused
    expect receive("bo") == ""
    expect send("ann", "look") == before
    expect send("ann", "pass").contains("=== Day 2") and receive("bo").contains("=== Day 2")
  })
}

test "leave is refused off duty too, and before the signals" with scenarios {
  with_server(() => {
    _ = start_with(["ann", "bo"])
    for name in ["bo", "ann"] {
      expect send(name, "leave") == leave_refused
      expect receive("ann") == "" and receive("bo") == ""
    }
  })
}

test "a refused leave isn't a mistake, however often it's typed" with scenarios {
  with_server(() => {
    morning = start_with(["ann"])[0]
    for _ in 0..12 { expect send("ann", "leave") == leave_refused }
    expect not write_bytes("ann", "", 1s).is_closed()

    close("ann")
    back = send("ann", return_line(morning))
    expect back.contains("=== Day 1 of 24") and hand_in(back) == hand_in(morning)
  })
}

test "leave now gives up a seat for good" with scenarios {
  with_server(() => {
    line = reach_anns_move()
    expect send("ann", "  LEAVE   Now ") == "You leave the mound.\n"
    expect receive("bo").starts_with(
      "ann leaves, and the season goes on.\nType bird ann for a stand-in.\n"
        + "ann leaves the mound alone, and draws a new hand.\n\n=== Day 2"
    )
    expect send("ann", line) == no_seat_kept
  })
}

test "before a season, leave and leave now are alike" with scenarios {
  with_server(() => {
    for name in ["ann", "bo", "cy"] { _ = join(name) }
    for name in ["ann", "bo"] { _ = receive(name) }
    expect send("ann", "leave") == "You leave the mound.\n"
    expect send("bo", "leave now") == "ann leaves. At gully: bo, cy.\nYou leave the mound.\n"
    expect receive("cy") == "ann leaves. At gully: bo, cy.\nbo leaves. At gully: cy.\n"
    for line in ["leave", "leave now"] { expect send("ann", line) == not_seated }
  })
}

test "near misses of leave now aren't commands, and leave is enough after a season" with scenarios {
  with_server(() => {
    _ = start_with(["ann"])
    for line in ["leaves now", "leave no", "leave now please"] {
      expect send("ann", line) == not_a_command
    }

    expect send("ann", "pass\n".repeat(24)).ends_with("> Type start for another season.\n")
    expect send("ann", "leave") == "You leave the mound.\n"
  })
}
