import random { Rng }
import tasks
import ./cards { Move, Signal }
import ./model { Luck, Model }
import ./season

pub fn empty_state() -> State { State {} }

// Connects a client, who joins a mound and starts a season alone.
fn State.play_alone(edit self, edit tx: Tx, mound: Name) -> ClientId {
  client = @connect()
  @run(edit tx, client, :join("ann", mound))
  @run(edit tx, client, :at_mound(:start))
  client
}

test "a full server makes room by dropping the game that's been deserted longest" {
  var state = State {}, tx = Tx.for_test()
  first = state.play_alone(edit tx, "first")
  second = state.play_alone(edit tx, "second")
  for i in 2..5_000 { state.run(edit tx, state.connect(), :join("ann", "m{i}")) }
  expect state.play_alone(edit tx, "extra") fails :no_room

  state.disconnect(edit tx, second)
  _ = tasks.sleep(1s)
  state.disconnect(edit tx, first)
  _ = state.play_alone(edit tx, "extra")
  expect state.games.has("first") and not state.games.has("second")
}

test "a season that's kept for a quiet keeper makes way like any other" {
  var state = State {}, tx = Tx.for_test()
  quiet = state.play_alone(edit tx, "first")
  _ = tasks.sleep(30m)
  expect state.judge_silence(edit tx, quiet, 30m) is :cut_off
  _ = tasks.sleep(1s)
  state.disconnect(edit tx, state.play_alone(edit tx, "second"))
  state.drop_longest_deserted()
  expect state.games.keys() == ["second"]
}

test "a deserted game makes way even if it has birds" {
  var state = State {}, tx = Tx.for_test()
  ann = state.connect()
  for command in [Command.join("ann", "gully"), :at_mound(:add_bird), :at_mound(:start)] {
    state.run(edit tx, ann, command)
  }

  state.disconnect(edit tx, ann)
  state.drop_longest_deserted()
  expect not state.games.has("gully")
}

test "a client that doesn't read is dismissed before its outbox grows large" {
  var state = State {}, tx = Tx.for_test()
  client = state.play_alone(edit tx, "gully")
  for _ in 0..100 { state.run(edit tx, client, :at_mound(:look)) }

  outbox = state.take_outbox(client)
  expect outbox.is_last and outbox.text.ends_with("You fell too far behind. Goodbye.\n")
  expect 31 << 10 < outbox.text.size < (32 << 10) + 100
}

// ## A crowd
// Six clients act at random at two mounds, for long enough to play whole seasons.

const patience = 3m
const silence_limit = 4m  // Shorter than the server's, so that the crowd often reaches it.

// How long a deserted season is kept. These are the rules' times, and not taken from the code.
const time_kept = 10m
const time_kept_after_quiet = 2h

// Most lulls are within the patience. The others just reach it, or the limit on silence, or they
// end on either side of the moment when a deserted season is dropped.
const lulls = [1m, 1m, 1m, 2m, 2m, patience, silence_limit, time_kept - 1m, time_kept]

// These are for a season that's kept for a quiet keeper. The first two leave it ten minutes or one,
// for a lull to use up or not, and the last just drops it.
const long_breaks = [
  time_kept_after_quiet - time_kept,
  time_kept_after_quiet - 1m,
  time_kept_after_quiet,
]

type Event = says(ClientId, Command) | drops(ClientId) | falls_quiet(ClientId) | passes(Duration)

// Does what the server would. The caller moves the clock, and is told of a refusal.
fn State.undergo(edit self, event: Event) -> Refusal? {
  var tx = Tx.for_test()
  match event {
    :says(client, command) => {
      var draft = copy self
      draft.run(edit tx, client, command) catch refusal { return refusal }
      self = draft
    }
    :drops(client) => @disconnect(edit tx, client)
    :falls_quiet(client) => _ = @judge_silence(edit tx, client, silence_limit)
    :passes(_) => for mound in @games.keys() { @check_clock(edit tx, mound, patience) }
  }

  none
}

type Crowd {
  rng: Rng,
  mishaps: Int,  // How many of a thousand events are someone leaving or being cut off.
  likes_birds: Bool,
  clients: List<ClientId>,
  returns: List<Command> = [],   // Each way of coming back that anyone has been told.
  to_retry: List<Command> = [],  // The latest of those, to be tried once a season has ended.
  lull_left: Duration = 0s,
  dawdlers: Size = 0,  // This many of the clients, from the first, mostly keep the rest waiting.
}

fn Crowd.new(edit state: State, seed: Int, mishaps: Int, likes_birds: Bool = false) -> Crowd {
  var clients = List<ClientId>()
  for _ in 0..6 { clients.push(state.connect()) }

  Crowd { rng: random.new(seed), mishaps, likes_birds, clients }
}

fn pick<T: Copy>(edit rng: Rng, choices: [T]) -> T { choices[rng.below(choices.size)] }

fn let_pass(time: Duration) -> Event {
  _ = tasks.sleep(time)
  :passes(time)
}

fn Crowd.one_in(edit self, odds: Int) -> Bool { @rng.below(odds) == 0 }

fn Crowd.next_event(edit self, state: State) -> Event {
  if @next_pause() is some(time) { return let_pass(time) }

  client = pick(edit @rng, @clients)
  if @is_dawdling(client, state) {
    return if @one_in(2) { let_pass(patience) } else { :says(client, :at_mound(:look)) }
  }

  if @rng.below(1000) < @mishaps { return @mishap(client) }
  :says(client, @command(state.is_seated(client)))
}

// How long nobody does anything, if this is such a time.
fn Crowd.next_pause(edit self) -> Duration? {
  if @one_in(100) { @lull_left = pick(edit @rng, lulls) }

  // A lull passes a minute at a time, so that each time-out in it comes when it's due.
  if @lull_left > 0s {
    @lull_left -= 1m
    return 1m
  }

  // Single seconds put words on both sides of the three seconds in which one is late.
  if @one_in(10) { return 1s }
  if @one_in(200) { pick(edit @rng, long_breaks) } else { none }
}

// A dawdler acts seldom enough to be timed out three times in a row, but sometimes breaks the run.
fn Crowd.is_dawdling(edit self, client: ClientId, state: State) -> Bool {
  @clients[..@dawdlers].has(client) and state.is_seated(client) and not @one_in(20)
}

// Each way of going. Hanging up is the commonest, since it leaves a seat to come back to.
fn Crowd.mishap(edit self, client: ClientId) -> Event {
  drop = Event.drops(client)
  leaving = Event.says(client, pick(edit @rng, [Command.leave, :leave_now]))
  pick(edit @rng, [drop, drop, :falls_quiet(client), leaving, :says(client, :quit)])
}

fn Crowd.command(edit self, is_seated: Bool) -> Command {
  if @one_in(20) {
    return :chart(if @one_in(3) { none } else { @name() })
  }

  // Now and then, a client says what's only meant for one who has a seat, or who has none.
  is_confused = @one_in(50)
  if is_seated != is_confused { :at_mound(@action()) } else { @entry() }
}

// Most go to gully, so that it fills up and is shared.
fn Crowd.entry(edit self) -> Command {
  if @to_retry.pop() is some(command) { return command }
  if not @returns.is_empty() and @one_in(20) { return pick(edit @rng, @returns.last_items(8)) }

  :join(@name(), if @one_in(20) { "ridge" } else { "gully" })
}

fn Crowd.name(edit self) -> Name {
  if @likes_birds and @one_in(4) { "bird{1 + @rng.below(3)}" } else { "k{@rng.below(5)}" }
}

fn Crowd.action(edit self) -> Action {
  if @likes_birds and @one_in(3) {
    name = @name()
    return pick(edit @rng, [Action.add_bird, :add_bird, :add_bird, :shoo, :stand_in(name)])
  }

  match @rng.below(20) {
    0 => :start
    1 => :look
    2..=9 => :signal(pick(edit @rng, Signal.all.filter(word => word is not :silent)))
    else =>
      :play(pick(edit @rng, [Move.sand, :leaves, :dig, :water(0), :water(@rng.below(9)), :pass]))
  }
}

// Returns what each client is sent after an event. A new connection replaces each one that ends.
fn Crowd.listen(edit self, edit state: State, event: Event) -> Map<ClientId, Outbox> {
  var sent = Map<ClientId, Outbox>()
  for at in 0..@clients.size {
    client = @clients[at]
    if event == :drops(client) {
      @clients[at] = state.connect()
      continue
    }

    outbox = state.take_outbox(client)
    if outbox.text == "" { continue }
    for line in outbox.text.lines() {
      if line.starts_with("  return ") { @returns.push(protocol.parse(line)) }
      if line == "> Type start for another season." { @to_retry = copy @returns.last_items(8) }
    }

    if outbox.is_last {
      _ = state.undergo(:drops(client))
      @clients[at] = state.connect()
    }

    sent[client] = outbox
  }

  sent
}

// ## A plain version

// Notes what the server draws, so that the plain version can have the same luck. A seed or a key
// that's short enough to guess doesn't count.
shared type Dice { rng: Rng, luck: Luck = Luck {} }

Dice is Random {
  fn below(edit self, n: Int) -> Int {
    number = @rng.below(n)
    if n >= 1 << 62 { @luck.seed = number }
    number
  }

  fn bytes(edit self, n: Int) -> List<u8> {
    bytes = List.filled_by(n, _ => u8(@rng.below(256)))
    if n >= 16 { @luck.key = codec.hex(bytes) }
    bytes
  }
}

fn Dice.take_luck(edit self) -> Luck { replace(edit @luck, Luck {}) }

fn follow(edit plain: Model, event: Event, luck: Luck) -> Refusal? {
  match event {
    :says(client, command) => plain.run(client, command, luck) catch Refusal(refusal) {
      return refusal
    }
    :drops(client) => plain.drop(client)
    :falls_quiet(client) => plain.fall_quiet(client, silence_limit)
    :passes(time) => plain.pass_time(time)
  }

  none
}

test "every client is sent exactly what a plain version of the server would send" (seed: Int)
    with Random = Dice { rng: random.new(seed) } {
  var state = State {}, plain = Model(patience)
  var crowd = Crowd(edit state, seed, mishaps: each(3, 40), likes_birds: each(false, true))
  crowd.dawdlers = each(0, 3)
  for _ in 0..2000 {
    event = crowd.next_event(state)
    refusal = state.undergo(event)
    expect refusal == follow(edit plain, event, Random.take_luck())

    sent = crowd.listen(edit state, event)
    expect Map.of_pairs(sent.map((client, outbox) => (client, (outbox.text, outbox.is_last))))
      == plain.take_sent()
    expect state.games.keys().map(mound => "{mound}").sorted() == plain.mounds()
    expect state.clients.size() == crowd.clients.size
  }
}

// ## Privacy

fn State.day_at(self, mound: Name) -> Size? { game.day_of(try @games.get(mound)) }

// Each event also happens in a second world, in which all that's hidden from one keeper is
// different. So this catches a leak in any words, and one by a refusal or by a silence.
test "nothing that a keeper is sent depends on what's hidden from them" (seed: Int) {
  var state = State {}
  var crowd = Crowd(edit state, seed, mishaps: 5), compared = 0
  for _ in 0..3000 {
    event = crowd.next_event(state)
    keeper = pick(edit crowd.rng, crowd.clients)
    var other_world = copy state
    refusal = state.undergo(event)

    // The end of a season tells everything.
    if other_world.clients.at(keeper).mound is some(mound)
        and other_world.day_at(mound) is some(day)
        and state.day_at(mound) is some(next_day)
        and state.is_seated(keeper) {
      ahead = season.Ahead { move: event is :says(_, :at_mound(:play(_))), night: next_day > day }
      game.scramble(edit other_world.games.at_to_edit(mound), edit crowd.rng, keeper, ahead)
      other_refusal = other_world.undergo(event)
      expect other_world.clients.at(keeper).outbox == state.clients.at(keeper).outbox
      if event is :says(sender, _) and sender == keeper { expect other_refusal == refusal }
      compared += 1
    }

    _ = crowd.listen(edit state, event)
  }

  expect compared > 0
}
