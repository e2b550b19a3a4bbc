// Six clients act at random at two mounds, for long enough to play whole seasons. comparison.tests
// and privacy.tests judge what they're sent.
import random { Rng }
import shared_state { Tx }
import tasks
import ./cards { Move, Signal }
import ./protocol { Action, Command, Name }
import ./refusal { Refusal }
import ./seat { ClientId }
import ./state { Outbox, State, check_clocks }

pub const patience = 3m
pub const silence_limit = 4m  // Shorter than the server's, so that the crowd often reaches it.

// How long a deserted season is kept. These are the rules' times, and not taken from the code.
const time_kept = 10m
const time_kept_after_quiet = 2h

// Most lulls are within the patience. The others just reach it, or the limit on silence, or they
// end on either side of the moment when a deserted season is dropped.
const lulls = [1m, 1m, 1m, 2m, 2m, patience, silence_limit, time_kept - 1m, time_kept]

// These are for a season that's kept for a quiet keeper. The first two leave it ten minutes or one,
// for a lull to use up or not, and the last just drops it.
const long_breaks = [
  time_kept_after_quiet - time_kept,
  time_kept_after_quiet - 1m,
  time_kept_after_quiet,
]

pub type Event =
  | says(ClientId, Command)
  | drops(ClientId)
  | falls_quiet(ClientId)
  | passes(Duration)

// Does what the server would. The caller moves the clock, and is told of a refusal.
pub fn undergo(edit state: State, event: Event) -> Refusal? {
  var tx = Tx.for_test()
  match event {
    :says(client, command) => {
      var draft = copy state
      draft.run(edit tx, client, command) catch refusal { return refusal }
      state = draft
    }
    :drops(client) => state.disconnect(edit tx, client)
    :falls_quiet(client) => _ = state.judge_silence(edit tx, client, silence_limit)
    :passes(_) => check_clocks(edit state, edit tx, patience)
  }

  none
}

pub type Crowd {
  pub rng: Rng,
  mishaps: Int,  // How many of a thousand events are someone leaving or being cut off.
  likes_birds: Bool,
  pub clients: List<ClientId>,
  returns: List<Command> = [],   // Each way of coming back that anyone has been told.
  to_retry: List<Command> = [],  // The latest of those, to be tried once a season has ended.
  lull_left: Duration = 0s,
  // This many of the clients, from the first, mostly keep the rest waiting.
  pub dawdlers: Size = 0,
}

pub fn Crowd.new(edit state: State, seed: Int, mishaps: Int, likes_birds: Bool = false) -> Crowd {
  var clients = List<ClientId>()
  for _ in 0..6 { clients.push(state.connect()) }

  Crowd { rng: random.new(seed), mishaps, likes_birds, clients }
}

pub fn pick<T: Copy>(edit rng: Rng, choices: [T]) -> T { choices[rng.below(choices.size)] }

fn let_pass(time: Duration) -> Event {
  _ = tasks.sleep(time)
  :passes(time)
}

fn Crowd.one_in(edit self, odds: Int) -> Bool { @rng.below(odds) == 0 }

pub fn Crowd.next_event(edit self, state: State) -> Event {
  if @next_pause() is some(time) { return let_pass(time) }

  client = pick(edit @rng, @clients)
  if @is_dawdling(client, state) {
    return if @one_in(2) { let_pass(patience) } else { :says(client, :at_mound(:look)) }
  }

  if @rng.below(1000) < @mishaps { return @mishap(client) }
  :says(client, @command(state.is_seated(client)))
}

// How long nobody does anything, if this is such a time.
fn Crowd.next_pause(edit self) -> Duration? {
  if @one_in(100) { @lull_left = pick(edit @rng, lulls) }

  // A lull passes a minute at a time, so that each time-out in it comes when it's due.
  if @lull_left > 0s {
    @lull_left -= 1m
    return 1m
  }

  // Single seconds put words on both sides of the three seconds in which one is late.
  if @one_in(10) { return 1s }
  if @one_in(200) { pick(edit @rng, long_breaks) } else { none }
}

// A dawdler acts seldom enough to be timed out three times in a row, but sometimes breaks the run.
fn Crowd.is_dawdling(edit self, client: ClientId, state: State) -> Bool {
  @clients[..@dawdlers].has(client) and state.is_seated(client) and not @one_in(20)
}

// Each way of going. Hanging up is the commonest, since it leaves a seat to come back to.
fn Crowd.mishap(edit self, client: ClientId) -> Event {
  drop = Event.drops(client)
  leaving = Event.says(client, pick(edit @rng, [Command.leave, :leave_now]))
  pick(edit @rng, [drop, drop, :falls_quiet(client), leaving, :says(client, :quit)])
}

fn Crowd.command(edit self, is_seated: Bool) -> Command {
  if @one_in(20) {
    return :chart(if @one_in(3) { none } else { @name() })
  }

  // Now and then, a client says what's only meant for one who has a seat, or who has none.
  is_confused = @one_in(50)
  if is_seated != is_confused { :at_mound(@action()) } else { @entry() }
}

// What a client without a seat says. Most join gully, so that it fills up.
fn Crowd.entry(edit self) -> Command {
  if @to_retry.pop() is some(command) { return command }
  if not @returns.is_empty() and @one_in(20) { return pick(edit @rng, @returns.last_items(8)) }

  :join(@name(), if @one_in(20) { "ridge" } else { "gully" })
}

fn Crowd.name(edit self) -> Name {
  if @likes_birds and @one_in(4) { "bird{1 + @rng.below(3)}" } else { "k{@rng.below(5)}" }
}

fn Crowd.action(edit self) -> Action {
  if @likes_birds and @one_in(3) {
    name = @name()
    return pick(edit @rng, [Action.add_bird, :add_bird, :add_bird, :shoo, :stand_in(name)])
  }

  match @rng.below(20) {
    0 => :start
    1 => :look
    2..=9 => :signal(pick(edit @rng, Signal.all.filter(word => word is not :silent)))
    else =>
      :play(pick(edit @rng, [Move.sand, :leaves, :dig, :water(0), :water(@rng.below(9)), :pass]))
  }
}

// Returns what each client is sent after an event. A new connection replaces each one that ends.
pub fn Crowd.listen(edit self, edit state: State, event: Event) -> Map<ClientId, Outbox> {
  var sent = Map<ClientId, Outbox>()
  for at in 0..@clients.size {
    client = @clients[at]
    if event == :drops(client) {
      @clients[at] = state.connect()
      continue
    }

    outbox = state.take_outbox(client)
    if outbox.text == "" { continue }
    for line in outbox.text.lines() {
      if line.starts_with("  return ") { @returns.push(protocol.parse(line)) }
      if line == "> Type start for another season." { @to_retry = copy @returns.last_items(8) }
    }

    if outbox.is_last {
      _ = undergo(edit state, :drops(client))
      @clients[at] = state.connect()
    }

    sent[client] = outbox
  }

  sent
}
