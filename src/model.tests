// A plain version of the server's seats, turns and clock, written from NOTES.md and README.md, for
// comparison.tests to compare it with. It shares the season, the wording of its pages and a bird's
// choice of move, which have their own checks, but nothing of the game, its news or state.stet.
import ./bird
import ./cards { Move, Signal }
import ./chart
import ./help
import ./protocol { Action, Command, Name }
import ./refusal { Refusal }
import ./screen
import ./season { Past, Season }
import ./seat { ClientId }
import ./weather { Weather }

// The random values that the server drew for a command.
pub data Luck { seed: Int? = none, key: Text? = none }

type Keeper {
  name: Text,
  key: Text,
  client: ClientId?,
  has_left: Bool = false,
  is_bird: Bool = false,
  has_stand_in: Bool = false,
  missed: Int = 0,       // How many times in a row their time has run out.
  grace: Duration = 0s,  // How much longer a word may be one that they meant for `silent_day`.
  silent_day: Size = 0,
  since_fresh_start: Duration? = none,  // Since their silence was last counted afresh.
}

fn Keeper.is_computer(self) -> Bool { @is_bird or @has_stand_in }

type Room {
  name: Text,
  keepers: List<Keeper> = [],
  season: Season? = none,
  mornings: List<List<Int>> = [],  // Each egg's temperature, on each morning of this season.
  sky: List<Weather> = [],         // The weather of each day of this season that has ended.
  moves: List<Move> = [],
  charts: Map<Text, Text> = Map(),   // By name, as they were cut from the last ending.
  endings: Map<Text, Text> = Map(),  // By key, for those who were cut off when the season ended.
  waited: Duration = 0s,
  deserted: Duration = 0s,
  is_on_a_break: Bool = false,  // Whether a quiet keeper's goodbye left nobody here.
  said: List<(ClientId, Text)> = [],
}

pub type Model {
  patience: Duration,
  rooms: List<Room> = [],
  sent: Map<ClientId, Text> = Map(),
  dismissed: List<ClientId> = [],
}

pub fn Model.new(patience: Duration) -> Model { Model { patience } }

// What each client has been sent since the last call, and whether it was then disconnected.
pub fn Model.take_sent(edit self) -> Map<ClientId, (Text, Bool)> {
  var all = Map<ClientId, (Text, Bool)>()
  for client, text in @sent { all[client] = (text, @dismissed.has(client)) }

  @sent = Map()
  all
}

pub fn Model.mounds(self) -> List<Text> { @rooms.map(room => room.name).sorted() }

// ## Events

pub fn Model.run(edit self, client: ClientId, command: Command, luck: Luck) fails Refusal {
  place = @place_of(client)
  if command is :join(_, _) | :come_back(_, _) and place is not none { fail Refusal.already_seated }
  match command {
    :join(name, mound) => {
      if not @rooms.any(room => room.name == mound) { @rooms.push(Room { name: mound }) }
      edit room = @rooms.first_where(each_room => each_room.name == mound) else panic("it's there")
      room.join(client, name, luck)
    }
    :come_back(mound, key) => {
      edit room =
        @rooms.first_where(each_room => each_room.name == mound) else fail Refusal.wrong_key
      if room.endings.get(key) is some(ending) {
        room.said.push((client, ending))
      } else if room.come_back(client, key) is some(ousted) {
        @send(ousted, "Your seat was taken up on another connection. Goodbye.\n")
        @dismissed.push(ousted)
      }
    }
    :leave | :leave_now => {
      (at, seat) = place else fail Refusal.not_seated
      if command is :leave and @rooms[at].season is not none { fail Refusal.leave_or_leaves }
      @rooms[at].lose(seat, for_good: true)
      @send(client, "You leave the mound.\n")
    }
    :quit => {
      if place is some((at, seat)) { @rooms[at].lose(seat, for_good: true) }
      @send(client, "Goodbye.\n")
      @dismissed.push(client)
    }
    :help => @send(client, help.commands)
    :rules => @send(client, help.rules())
    :chart(name) => {
      (at, seat) = place else fail Refusal.not_seated
      @rooms[at].chart(seat, name)
    }
    :at_mound(action) => {
      (at, seat) = place else fail Refusal.not_seated
      @rooms[at].act(seat, action, luck)
      if action is :signal(_) | :play(_) {
        for edit keeper in @rooms[at].keepers {
          if keeper.client == client { keeper.missed = 0 }
        }
      }
    }
  }

  @catch_up()
}

pub fn Model.drop(edit self, client: ClientId) {
  if @place_of(client) is some((at, seat)) { @rooms[at].lose(seat, for_good: false) }
  @catch_up()
}

// The client has typed nothing for `limit`.
pub fn Model.fall_quiet(edit self, client: ClientId, limit: Duration) {
  var goodbye = "You've been quiet for too long. Goodbye.\n"
  if @place_of(client) is some((at, seat)) {
    edit room = @rooms[at]
    if room.keepers[seat].since_fresh_start is some(time) and time < limit { return }
    if room.season is not none { goodbye = room.goodbye(seat) }
    room.lose(seat, for_good: false)
    room.is_on_a_break = room.present().is_empty()
  }

  @catch_up()
  @send(client, goodbye)
  @dismissed.push(client)
}

pub fn Model.pass_time(edit self, time: Duration) {
  for edit room in @rooms {
    room.waited += time
    room.deserted += time
    for edit keeper in room.keepers {
      keeper.since_fresh_start = keeper.since_fresh_start.map(before => before + time)
      keeper.grace -= time
    }

    if room.is_someone_kept_waiting() and room.waited >= @patience {
      @dismissed.append(room.time_out(@patience))
    }
  }

  @catch_up()
}

fn Model.place_of(self, client: ClientId) -> (Size, Size)? {
  for at, room in @rooms {
    if room.keepers.find_where(keeper => keeper.client == client) is some(seat) {
      return (at, seat)
    }
  }

  none
}

fn Model.send(edit self, client: ClientId, text: Str) { @sent.get_or_insert(client, "").add(text) }

fn Model.catch_up(edit self) {
  for at in 0..@rooms.size {
    @rooms[at].catch_up()
    for (client, text) in replace(edit @rooms[at].said, []) { @send(client, "{text}\n") }
  }

  @rooms.retain(
    room => room.deserted < (if room.is_on_a_break { 120m } else { 10m })
      and room.keepers.any(keeper => not keeper.has_left and not keeper.is_bird)
  )
}

// ## One mound

fn Room.join(edit self, client: ClientId, name: Str, luck: Luck) fails Refusal {
  if @season is not none { fail Refusal.under_way }
  if @names().has(name) { fail Refusal.name_taken }
  if @keepers.count(keeper => not keeper.is_bird) == 4 { fail Refusal.mound_full }
  if @keepers.size == 4 { @shoo() }
  was_empty = @keepers.is_empty()
  @keepers.push(Keeper { name, key: luck.key else panic("no key was drawn"), client })
  @say("{name} joins. {@roll()}")
  if was_empty { @say("Type bird to add a computer keeper.") }
  @say("> Type start once everyone is here.")
}

fn Room.add_bird(edit self) fails Refusal {
  if @season is not none { fail Refusal.under_way }
  if @keepers.size == 4 { fail Refusal.mound_full }
  name = ["bird1", "bird2", "bird3", "bird4"].filter(choice => not @names().has(choice))[0]
  @keepers.push(Keeper { name, key: "", client: none, is_bird: true })
  @say("{name} flies in. {@roll()}")
}

fn Room.shoo(edit self) fails Refusal {
  if @season is not none { fail Refusal.under_way }
  name = (@keepers.filter(keeper => keeper.is_bird).pop() else fail Refusal.no_bird).name
  @keepers.retain(keeper => keeper.name != name)
  @say("{name} flies off. {@roll()}")
}

fn Room.stand_in(edit self, name: Str) fails Refusal {
  view = (@season else fail Refusal.no_season).view(0)
  seat = @names().find(name) else fail Refusal.needs_no_bird
  if @present().has(seat) or @keepers[seat].is_computer() { fail Refusal.needs_no_bird }
  @keepers[seat].has_stand_in = true
  @say("A bird stands in for {name}.")
  if view.signals[seat] is none { @signal(seat, true_word(@mornings, seat)) }
}

fn Room.come_back(edit self, client: ClientId, key: Str) -> ClientId? fails Refusal {
  seat = @keepers.find_where(
    keeper => keeper.key == key and not keeper.has_left and not keeper.is_bird
  ) else fail Refusal.wrong_key
  ousted = replace(edit @keepers[seat].client, client)
  @keepers[seat].has_stand_in = false
  @keepers[seat].missed = 0
  @say("{@keepers[seat].name} is back.")
  @show(seat, :morning)
  ousted
}

fn Room.lose(edit self, seat: Size, for_good: Bool) {
  name = @keepers[seat].name
  if @season is none {
    _ = @keepers.remove(seat)
    return @say("{name} leaves. {@roll()}")
  }

  @keepers[seat].client = none
  @keepers[seat].has_left = for_good
  @say(
    if for_good {
      "{name} leaves, and the season goes on."
    } else {
      "{name} was cut off, and may come back. The season goes on."
    }
  )
  @say("Type bird {name} for a stand-in.")
}

fn Room.act(edit self, seat: Size, action: Action, luck: Luck) fails Refusal {
  match action {
    :start => {
      if @season is not none { fail Refusal.under_way }
      @season = Season(@keepers.size, luck.seed else panic("no seed was drawn"))
      @mornings = []
      @sky = []
      @moves = []
      @endings = Map()
      for edit keeper in @keepers {
        keeper.missed = 0
        keeper.since_fresh_start = 0s
        keeper.grace = 0s
      }

      @say("{@keepers[seat].name} starts the season.")
      for each_seat, keeper in copy @keepers {
        @whisper(
          each_seat,
          "If you're cut off, connect again and type:\n  return {@name} {keeper.key}",
        )
      }

      @dawn()
    }
    :look => @show(seat, :morning)
    :signal(word) => {
      if @season is not none and @keepers.size == 1 { fail Refusal.alone }
      keeper = @keepers[seat]
      if @season is not none and keeper.grace > 0s and @moves.size > keeper.silent_day {
        fail Refusal.word_too_late
      }

      @signal(seat, word)
    }
    :play(move) => @play(seat, move)
    :add_bird => @add_bird()
    :shoo => @shoo()
    :stand_in(name) => @stand_in(name)
  }
}

fn Room.dawn(edit self) fails Refusal {
  edit current = @season else panic("there's a season")
  @mornings.push(List.filled_by(@keepers.size, seat => Int(current.view(seat).temperature)))
  if @keepers.size == 1 { current.signal(0, :silent) }
  for seat, keeper in @keepers {
    if keeper.is_computer() { current.signal(seat, true_word(@mornings, seat)) }
  }

  for seat in 0..@keepers.size { @show(seat, :morning) }
}

fn true_word(mornings: [List<Int>], seat: Size) -> Signal {
  readings = mornings.last_items(2).map(morning => morning[seat])
  now = readings[readings.size - 1]
  match now {
    0..=319 => :cold
    320..=329 => :cool
    330..=350 if now >= readings[0] + 5 => :rising
    330..=350 if now <= readings[0] - 5 => :falling
    330..=350 => :fine
    351..=360 => :warm
    else => :hot
  }
}

fn Room.signal(edit self, seat: Size, word: Signal) fails Refusal {
  edit current = @season else fail Refusal.no_season
  current.signal(seat, word)
  name = @keepers[seat].name
  if current.view(0).signals.has(none) {
    return @say(if word is :silent { "{name} is silent." } else { "{name} signals {word}." })
  }

  @waited = 0s
  view = current.view(current.on_duty())
  for each_seat in 0..@keepers.size { @show(each_seat, :signals) }
  if @keepers[view.seat].is_computer() { @play(view.seat, bird.move(view)) }
}

fn Room.play(edit self, seat: Size, move: Move) fails Refusal {
  edit current = @season else fail Refusal.no_season
  today = current.view(seat).forecast[0]
  current.play(seat, move)
  outcome = current.report()
  @sky.push(today)
  @moves.push(move)
  @waited = 0s
  @say(screen.deed(@keepers[seat].name, move))
  report = outcome else return @dawn()
  ending = chart.ending(report, @names())
  @say(ending)
  @charts = Map.of(@names(), name => (name, chart.cut_from(ending, name)))
  for keeper in @keepers {
    if keeper.client is none and not keeper.has_left and not keeper.is_bird {
      @endings[keeper.key] = "{ending}\n> To play again, type: join {keeper.name} {@name}"
    }
  }

  @season = none
  @keepers.retain(keeper => keeper.client is not none or keeper.is_bird)
  @say("\n{@roll()}\n> Type start for another season.")
}

fn Room.chart(edit self, seat: Size, asked: Name?) fails Refusal {
  name = if asked is some(given) { "{given}" } else { @keepers[seat].name }
  if @moves.is_empty() { fail Refusal.nothing_to_chart }
  current = @season else return @whisper(seat, @charts.get(name) else fail Refusal.no_such_egg)
  owner = @names().find(name) else fail Refusal.no_such_egg
  if owner != seat { fail Refusal.not_your_egg }
  @whisper(seat, chart.draw(Past { egg: current.view(seat).egg, sky: @sky, moves: @moves }, name))
}

// ## Waiting

fn Room.owes(self, seat: Size) -> Bool {
  view = (@season else return false).view(seat)
  if view.signals.has(none) { view.signals[seat] is none } else { view.on_duty == seat }
}

fn Room.present(self) -> List<Size> {
  List
    .filled_by(@keepers.size, seat => Size(seat))
    .filter(seat => @keepers[seat].client is not none)
}

fn Room.is_someone_kept_waiting(self) -> Bool {
  @season is not none and @present().any(seat => not @owes(seat))
}

// Returns the clients that it cuts off.
fn Room.time_out(edit self, patience: Duration) -> List<ClientId> {
  for seat, signal in (@season else panic("there's a season")).view(0).signals {
    if signal is none {
      @keepers[seat].grace = if patience < 6s { patience / 2 } else { 3s }
      @keepers[seat].silent_day = @moves.size
    }
  }

  for seat in @present().filter(seat => @owes(seat)) { @keepers[seat].missed += 1 }

  @say("Time is up.")
  @stop_waiting()
  @skip_the_absent()
  if @season is none { return [] }

  var clients = List<ClientId>()
  for seat in @present().filter(seat => @keepers[seat].missed == 3) {
    clients.push(@keepers[seat].client else panic("they're present"))
    @whisper(seat, @goodbye(seat).trim_end())
    @lose(seat, for_good: false)
  }

  clients
}

fn Room.stop_waiting(edit self) {
  view = (@season else panic("there's a season")).view(0)
  if not view.signals.has(none) { return @play(view.on_duty, :pass) }
  for seat, signal in view.signals {
    if signal is none { @signal(seat, :silent) }
  }
}

fn Room.skip_the_absent(edit self) {
  while @is_someone_kept_waiting() and not @present().any(seat => @owes(seat)) { @stop_waiting() }
}

fn Room.catch_up(edit self) {
  @skip_the_absent()
  if not @is_someone_kept_waiting() { @waited = 0s }
  for seat in 0..@keepers.size {
    if @is_someone_kept_waiting() and @owes(seat) { @keepers[seat].since_fresh_start = @waited }
  }

  if not @present().is_empty() {
    @deserted = 0s
    @is_on_a_break = false
  }
}

// ## Telling

fn Room.names(self) -> List<Text> { @keepers.map(keeper => keeper.name) }

fn Room.roll(self) -> Text { "At {@name}: {@names().join(", ")}." }

fn Room.goodbye(self, seat: Size) -> Text {
  """
    You've been quiet for too long. To come back, connect again and type:
      return {@name} {@keepers[seat].key}
    Goodbye.

    """
}

fn Room.show(edit self, seat: Size, page: screen.Page) {
  current = @season else return @whisper(seat, "{@roll()}\n> Type start once everyone is here.")
  @whisper(seat, screen.draw(page, current.view(seat), @names()))
}

fn Room.whisper(edit self, seat: Size, text: Str) {
  if @keepers[seat].client is some(client) { @said.push((client, text)) }
}

fn Room.say(edit self, text: Str) {
  for seat in 0..@keepers.size { @whisper(seat, text) }
}
