// Asking for an egg's chart, during a season and after it.
import tasks
import server/scenarios { close, wait }
import ../chart
import ../main {
  after, forecast_in, join, not_seated, pass_days, receive, return_line, send, start_with,
  with_server,
}

const nothing_to_chart = "! There's nothing to chart yet.\n"
const no_such_egg = "! Nobody of that name has an egg to chart.\n"
const not_your_egg = "! Until the season ends, you can only chart your own egg.\n"

test "a chart needs a seat, and a day that has ended" with scenarios {
  with_server(() => {
    _ = receive("ann")
    for line in ["chart", "chart bo"] { expect send("ann", line) == not_seated }
    for step in ["join ann gully", "start"] {
      _ = send("ann", step)
      for line in ["chart", "chart zed"] { expect send("ann", line) == nothing_to_chart }
    }

    expect send("ann", "chart b-o") == "! A name is 1 to 12 letters or digits.\n"
  })
}

test "a lone keeper's chart has the days that have ended, and no prompt" with scenarios {
  with_server(() => {
    while forecast_in(start_with(["ann"])[0])[..2] != ["cl", "ra"] { _ = send("ann", "leave now") }

    _ = send("ann", "pass\npass")
    for line in ["chart", "CHART Ann"] {
      expect send("ann", line) == """
        ann's egg, in layer 4 (O grew, x didn't)
        36 C |  .  .
        35 C |  .  .
        34 C |  .  .
        33 C |  .  .
        32 C |  O  O
         day |  1  2

         sky | cl ra
        move |
         day |  1  2
        fr frost, ra rain, cl cloud, su sun, SC scorcher
        +s sand, +l leaves, - dig, w1 water layer 1

        """
    }
  })
}

test "a chart goes to the asker alone, costs no word, and outlasts a connection" with scenarios {
  with_server(() => {
    line = return_line(start_with(["ann", "bo"])[1])
    _ = pass_days(["ann", "bo"], 4)
    drawn = send("bo", "chart")
    expect drawn.starts_with("bo's egg, in layer 2 (O grew, x didn't)\n")
    expect drawn.contains("\n32 C |  O  O  O  O\n")
    expect after(drawn, " sky |").words().count() == 4
    expect receive("ann") == ""
    expect send("bo", "hot") == "bo signals hot.\n"

    close("bo")
    _ = send("bo again", line)
    expect send("bo again", "chart") == drawn
  })
}

test "during a season, nobody can chart another's egg, whoever is playing it" with scenarios {
  with_server(() => {
    _ = start_with(["ann", "bo"], birds: 1)
    expect send("ann", "chart bo") == nothing_to_chart
    _ = pass_days(["ann", "bo"], each(1, 23), birds: 1)
    expect send("bo", "chart ann") == not_your_egg
    expect send("ann", "chart bird1") == not_your_egg
    expect send("ann", "chart zed") == no_such_egg
    expect send("ann", "chart bo") == not_your_egg and receive("bo") == ""

    if each(true, false) { close("bo") } else { _ = send("bo", "leave now") }
    _ = receive("ann")
    expect send("ann", "chart bo") == not_your_egg
    _ = send("ann", "bird bo")
    expect send("ann", "chart bo") == not_your_egg
  })
}

// Ann, bo and bird1 play a season to its end. Returns the answer to `chart` for each of their eggs,
// as the ending has it.
fn play_for_charts() -> List<Text> {
  _ = start_with(["ann", "bo"], birds: 1)
  ending = pass_days(["ann", "bo"], 24, birds: 1)
  ["ann", "bo", "bird1"].map(name => "{chart.cut_from(ending, name)}\n")
}

test "between seasons, charts are the last ending's, whoever has come or gone" with scenarios {
  with_server(() => {
    charts = play_for_charts()
    expect ["chart", "chart bo", "chart bird1"].map(line => send("ann", line)) == charts
    expect receive("bo") == ""

    _ = send("bo", "leave")
    _ = send("ann", "shoo")
    _ = join("cy")
    expect ["chart ann", "chart bo", "chart bird1"].map(line => send("cy", line)) == charts
    for line in ["chart", "chart zed"] { expect send("cy", line) == no_such_egg }

    // A chart goes by the name, and not by the connection or the seat.
    _ = send("di", "join bo gully")
    expect send("di", "chart") == charts[1]
  })
}

test "a keeper who left during the season has a chart once it's over" with scenarios {
  with_server(() => {
    _ = start_with(["ann", "bo"])
    _ = send("ann", "leave now")
    ending = send("bo", "fine\n" + "fine\npass\nfine\n".repeat(11) + "fine\npass")
    for name in ["ann", "bo"] {
      expect send("bo", "chart {name}") == "{chart.cut_from(ending, name)}\n"
    }
  })
}

test "charts are dropped when the next season starts" with scenarios {
  with_server(() => {
    _ = play_for_charts()
    _ = send("bo", "leave")
    _ = send("ann", "shoo")
    _ = join("cy")
    _ = send("ann", "start")
    for line in ["chart", "chart bo"] { expect send("ann", line) == nothing_to_chart }

    _ = pass_days(["ann", "cy"], 1)
    expect send("ann", "chart").count("\n day |  1\n") == 2
    expect send("ann", "chart bo") == no_such_egg

    for name in ["cy", "ann"] { _ = send(name, "leave now") }
    _ = join("di")
    expect send("di", "chart ann") == nothing_to_chart
  })
}

test "charts are dropped when the mound closes, and other mounds never have them" with scenarios {
  with_server(() => {
    _ = play_for_charts()
    _ = send("cy", "join cy ridge")
    expect send("cy", "chart ann") == nothing_to_chart

    for name in ["ann", "bo"] { _ = send(name, "leave") }
    _ = join("di")
    expect send("di", "chart ann") == nothing_to_chart
  })
}

test "keepers who all ask for charts as the day ends each get just their own" with scenarios {
  with_server(() => {
    names: List<Str> = ["ann", "bo", "cy", "di"]
    _ = start_with(names)
    _ = pass_days(names, 1)
    for name in names { _ = send(name, "fine") }
    heard = simulate(
      only: [],
      () => tasks.map(names, name => send(name, "chart\npass\nchart") + receive(name)),
    )
    for seat, text in heard {
      expect text.count("'s egg, in layer") == 2
        and text.count("{names[seat]}'s egg, in layer") == 2
      expect text.count("=== Day 3") == 1

      // Each chart is all of one day or all of the next, as the mornings that came before it say.
      (before, since) = text.cut_text("=== Day 3")
      expect before.count(" day |") == before.count(" day |  1\n")
      expect since is some(rest) and rest.count(" day |") == rest.count(" day |  1  2\n")
    }
  })
}

test "asking for a chart doesn't start the clock" with scenarios {
  with_server(() => {
    _ = start_with(["ann", "bo"])
    _ = pass_days(["ann", "bo"], 1)
    _ = send("bo", "chart")
    wait(10m)
    expect receive("ann") == "" and receive("bo") == ""
  })
}
