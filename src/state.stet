// The state that all connections share: who is connected, and the game at each mound. A change
// runs on a draft, so if it's refused or panics, the state stays as it was.
import codec
import shared_state { SharedState, Table, Tx, Visitor }
import tasks
import ./game { Game, Letter }
import ./help
import ./news
import ./protocol { Action, Command, Name }
import ./refusal { Refusal }
import ./seat { ClientId }

const max_games = 5_000
const max_outbox_size = 32 << 10  // A client that falls further behind is disconnected.
const output_added = tasks.Notify.new()

// What a client has yet to be sent. If `is_last` is set, its connection ends after that.
pub data Outbox { text: Text = "", is_last: Bool = false }

type Client { mound: Name? = none, outbox: Outbox = Outbox {} }

pub shared port Shared = SharedState<State>

pub type State {
  clients: Table<ClientId, Client> = Table(),
  games: Table<Name, Game> = Table(),
  connection_count: Int = 0,
}

fn State.visit_tables(edit self, edit visitor: Visitor) {
  @clients.visit(edit visitor)
  @games.visit(edit visitor)
}

pub fn new() -> SharedState<State> { shared_state.new(State {}, State.visit_tables) }

// ## Connections

pub fn State.connect(edit self) -> ClientId {
  @connection_count += 1
  client = ClientId(@connection_count)
  @clients.put(client, Client {})
  client
}

// It's safe to call this twice.
pub fn State.disconnect(edit self, edit tx: Tx, client: ClientId) {
  if @clients.get(client)?.mound is some(mound) {
    @games.at_to_edit(mound).depart(client, :disconnected)
    @settle(edit tx, mound)
  }

  @clients.remove(client)
}

// What comes of a client's silence.
pub type Silence = cut_off | time_left(Duration)

// Cuts off a client that has sent nothing for `limit`, unless its game has prompted it since.
pub fn State.judge_silence(edit self, edit tx: Tx, client: ClientId, limit: Duration) -> Silence {
  // **Silence never cuts off a keeper while the clock is giving them time.**
  claim before Game.depart(current, quiet, _) {
    last Game.silence_left(now: now) returned _ and not current.is_timing(quiet, now, limit)
  }

  mound = @clients.at(client).mound else {
    @dismiss(edit tx, client, "{news.plain_quiet_goodbye}\n")
    return :cut_off
  }

  if @games.at(mound).silence_left(client, Clock.monotonic(), limit) is some(left) {
    return :time_left(left)
  }

  goodbye = @games.at(mound).quiet_goodbye(client)
  @games.at_to_edit(mound).depart(client, :quiet)
  @settle(edit tx, mound)
  @unseat(edit tx, goodbye)
  :cut_off
}

pub fn State.is_seated(self, client: ClientId) -> Bool { @clients.get(client)?.mound is not none }

// ## Outboxes

// What a client's task waits on.
pub fn output_key(client: ClientId) -> tasks.Notify { output_added.derive(Int(client)) }

pub fn State.has_output(self, client: ClientId) -> Bool { @clients.at(client).outbox.text != "" }

pub fn State.take_outbox(edit self, client: ClientId) -> Outbox {
  replace(edit @clients.at_to_edit(client).outbox, Outbox {})
}

fn State.tell(edit self, edit tx: Tx, client: ClientId, text: Str) {
  edit outbox = @clients.at_to_edit(client).outbox
  if outbox.is_last { return }
  outbox.is_last = outbox.text.size + text.size > max_outbox_size
  outbox.text.add(if outbox.is_last { "You fell too far behind. Goodbye.\n" } else { text })
  tx.wake_all(output_key(client))
}

fn State.dismiss(edit self, edit tx: Tx, client: ClientId, text: Str) {
  @tell(edit tx, client, text)
  @clients.at_to_edit(client).outbox.is_last = true
}

// Dismisses a client whose game has already taken it out of its seat.
fn State.unseat(edit self, edit tx: Tx, goodbye: Letter) {
  @clients.at_to_edit(goodbye.to).mound = none
  @dismiss(edit tx, goodbye.to, goodbye.text)
}

fn State.is_dismissed(self, client: ClientId) -> Bool { @clients.at(client).outbox.is_last }

// ## Commands

spec fn State.is_playing_at(self, client: ClientId, mound: Name) -> Bool {
  @clients.get(client)?.mound == mound
    and @games.get(mound) is some(current)
    and current.is_played_by(client)
}

spec fn State.has_seat_at(self, client: ClientId, mound: Name) -> Bool {
  @clients.get(client)?.mound == mound
    and @games.get(mound) is some(current)
    and current.has_keeper(client)
}

// Whether nothing has changed since `before` but this client's outbox.
spec fn State.only_told(self, client: ClientId, before: State) -> Bool {
  identical(@games, before.games)
    and @clients.get(client)?.mound == before.clients.get(client)?.mound
    and every other: ClientId {
      other == client or @clients.get(other) == before.clients.get(other)
    }
}

pub fn State.run(edit self, edit tx: Tx, client: ClientId, command: Command) fails Refusal {
  // **Goodbye is final,** though more lines may have arrived before the connection closes.
  claim if (old self).is_dismissed(client) { succeeds and identical(self, old self) }

  // **During a season, only `leave now` and `quit` give up a seat.**
  claim every mound: Name {
    if (old self).is_playing_at(client, mound) and succeeds and command is not :leave_now | :quit {
      @has_seat_at(client, mound)
    }
  }

  // **`leave` alone is refused during a season, and changes nothing.**
  claim every mound: Name {
    if (old self).is_playing_at(client, mound) and command is :leave {
      identical(self, old self) and ((old self).is_dismissed(client) or fails :leave_or_leaves)
    }
  }

  // **Asking for a chart changes no game or clock,** and nobody else is sent anything.
  claim if command is :chart(_) { @only_told(client, old self) }

  if @is_dismissed(client) { return }
  match command {
    :join(keeper, mound) => @join(edit tx, client, keeper, mound)
    :come_back(mound, key) => @come_back(edit tx, client, mound, key)
    :leave | :leave_now => {
      mound = @clients.at(client).mound else fail Refusal.not_seated

      // `leave` is one letter from the card `leaves`.
      if command is :leave and @games.at(mound).is_under_way() { fail Refusal.leave_or_leaves }
      @leave(edit tx, client)
      @tell(edit tx, client, "You leave the mound.\n")
    }
    :quit => {
      if @is_seated(client) { @leave(edit tx, client) }
      @dismiss(edit tx, client, "Goodbye.\n")
    }
    :help => @tell(edit tx, client, help.commands)
    :rules => @tell(edit tx, client, help.rules())
    :chart(keeper) => @send_chart(edit tx, client, keeper)
    :at_mound(action) => @act(edit tx, client, action)
  }
}

// This only reads the game, so there's nothing to settle.
fn State.send_chart(edit self, edit tx: Tx, client: ClientId, keeper: Name?) fails Refusal {
  mound = @clients.at(client).mound else fail Refusal.not_seated
  @tell(edit tx, client, "{@games.at(mound).chart_for(client, keeper)}\n")
}

fn State.act(edit self, edit tx: Tx, client: ClientId, action: Action) fails Refusal {
  claim every at: Name {
    if succeeds and (old self).has_seat_at(client, at) { @has_seat_at(client, at) }
  }

  mound = @clients.at(client).mound else fail Refusal.not_seated
  edit current = @games.at_to_edit(mound)
  match action {
    :start => current.start(client, Random.below(Int.max_value()), Clock.monotonic())
    :look => current.look(client)
    :signal(word) => current.signal(client, word, Clock.monotonic())
    :play(move) => current.play(client, move)
    :add_bird => current.add_bird()
    :shoo => current.shoo()
    :stand_in(keeper) => current.stand_in(keeper)
  }

  @settle(edit tx, mound)
}

fn State.join(edit self, edit tx: Tx, client: ClientId, keeper: Name, mound: Name) fails Refusal {
  if @is_seated(client) { fail Refusal.already_seated }
  if not @games.has(mound) {
    if @games.size() >= max_games { @drop_longest_deserted() }
    @games.put(mound, Game.new(mound))
  }

  @games.at_to_edit(mound).join(client, keeper, codec.hex(Random.bytes(16)))
  @clients.at_to_edit(client).mound = mound
  @settle(edit tx, mound)
}

// Deserted games cost nothing to make, so they mustn't be able to keep new players out.
fn State.drop_longest_deserted(edit self) fails Refusal {
  deserted = @games.keys_where((_, each_game) => each_game.deserted_since is not none)
  longest = deserted.min_by(mound => @games.at(mound).deserted_since else panic("it's deserted"))
    else fail Refusal.no_room
  @games.remove(longest)
}

fn State.come_back(edit self, edit tx: Tx, client: ClientId, mound: Name, key: Str) fails Refusal {
  // **Being shown an ending gives no seat and changes no game,** and nobody else is sent anything.
  claim if (old @games).get(mound)?.missed_ending(key) is not none { @only_told(client, old self) }

  if @is_seated(client) { fail Refusal.already_seated }
  if @games.get(mound)?.missed_ending(key) is some(ending) { return @tell(edit tx, client, ending) }
  edit kept = @games.get_to_edit(mound) else fail Refusal.wrong_key
  if kept.come_back(client, key) is some(goodbye) { @unseat(edit tx, goodbye) }

  @clients.at_to_edit(client).mound = mound
  @settle(edit tx, mound)
}

fn State.leave(edit self, edit tx: Tx, client: ClientId) {
  mound = @clients.at_to_edit(client).mound.take() else panic("the client is seated")
  @games.at_to_edit(mound).depart(client, :left)
  @settle(edit tx, mound)
}

// Follows every change to a game. It sets the game's clock, posts what was said, and drops the
// game if it's closed.
fn State.settle(edit self, edit tx: Tx, mound: Name) {
  claim every client: ClientId {
    if (old self).has_seat_at(client, mound) { @has_seat_at(client, mound) }
  }

  @games.at_to_edit(mound).note_time(Clock.monotonic())
  letters = @games.at_to_edit(mound).take_letters()
  for letter in letters { @tell(edit tx, letter.to, letter.text) }
  if @games.at(mound).is_closed() { @games.remove(mound) }
}

// ## The clock

// Looks at every game's clock once a second, until the server stops.
pub fn keep_time(patience: Duration) {
  while tasks.sleep(1s) is :woke {
    now = Clock.monotonic()
    due = shared_state.read(Shared, state => state.games.keys_where((_, each_game) => {
      each_game.has_expired(now) or each_game.is_time_up(now, patience)
    }))

    for mound in due {
      // A bug in one game mustn't end the others.
      tasks.isolated(() => {
        shared_state.change(Shared, (state, tx) => state.check_clock(edit tx, mound, patience))
      }) catch why {
        Log.line("couldn't move a game on: {why}")
      }
    }
  }
}

// Drops a season that has been deserted for too long, or moves on one that a keeper is holding up.
// It asks the game again, since anyone may have answered, left or come back since it was found.
fn State.check_clock(edit self, edit tx: Tx, mound: Name, patience: Duration) {
  now = Clock.monotonic()
  current = @games.get(mound) else return
  if current.has_expired(now) {
    @games.remove(mound)
  } else if current.is_time_up(now, patience) {
    goodbyes = @games.at_to_edit(mound).time_out(now, patience)
    @settle(edit tx, mound)
    for goodbye in goodbyes { @unseat(edit tx, goodbye) }
  }
}
