// The keepers at one mound, and what each is told. Nothing here waits or reaches a connection.
// A method that fails may have made edits, so its caller has to work on a draft.
part game/seating, game/birds, game/charts

import ./bird
import ./cards { Move, Signal }
import ./chart
import ./news
import ./protocol { Name }
import ./refusal { Refusal }
import ./screen
import ./season { Report, Season, max_keepers }
import ./seat { ClientId, Departure, Keeper, LateWord, Presence, Seat, Timing }

const max_time_outs_in_a_row = 3
const max_word_delay = 3s  // A word that comes later than this after a time-out is a new one.

// Whole lines for one client.
pub data Letter { to: ClientId, text: Text }

// A season that has ended. It has its own list of names, since the seats may have changed hands.
type LastSeason {
  report: Report,
  names: List<Text>,
  missed_by: List<Keeper>,  // Those who were away when it ended.
}

pub type Game {
  name: Name,
  seats: List<Seat> = [],
  season: Season? = none,
  last_season: Frozen<LastSeason>? = none,  // Frozen, since each change copies the game.
  letters: List<Letter> = [],
  waiting_since: MonotonicTime? = none,  // When a keeper began to wait for the others.
  pub readonly deserted_since: MonotonicTime? = none,
  last_departure: Departure = :left,  // Set whenever a person goes during a season.
}
  // No old season is kept while another is under way.
  claim @season is none or @last_season is none

  // **The clock prompts each keeper that it waits for,** as it starts.
  claim if @waiting_since is some(since) {
    @season is some(current) and every at, seat in @seats {
      if current.waits_for(at) { seat.timing.prompted_at == since }
    }
  }

  // **Going away holds nobody up.**
  claim every pub method {
    if succeeds and not (old self).is_stuck() { not @is_stuck() }
  }

  // **Play unseats nobody.** A person only loses their seat by departing or running out of time,
  // which both vacate it, or when their key is used on another connection.
  claim every method except [depart, time_out, vacate, come_back] {
    every client: ClientId {
      if (old self).has_keeper(client) { @has_keeper(client) }
    }
  }

  // **A seat is kept for one who's cut off,** while the season lasts.
  claim every method {
    if old @season is not none and @season is not none { @keeps_seats_of(old self) }
  }

  // **The last season's charts are kept until the next starts,** whoever comes or goes.
  claim every pub method except [start] {
    if succeeds and old @season is none { @last_season == old @last_season }
  }

// Whether someone is here, and the season only waits for keepers who aren't.
spec fn Game.is_stuck(self) -> Bool {
  @season is some(current)
    and (any seat in @seats { seat.presence is :here(_) })
    and every at, seat in @seats { not (seat.presence is :here(_) and current.waits_for(at)) }
}

// Whether someone who's here has done their part, and has to wait for another.
spec fn Game.keeps_someone_waiting(self) -> Bool {
  @season is some(current)
    and any at, seat in @seats { seat.presence is :here(_) and not current.waits_for(at) }
}

spec fn Game.is_same_day_as(self, before: Game) -> Bool {
  @seats == before.seats
    and if before.season is some(was) { @season is some(current) and current.day() == was.day() }
}

// Whether it's the same day as before, and everyone owes a signal as they did then, except these
// seats, which owe none.
spec fn Game.only_signaled(self, seats: [Size], before: Game) -> Bool {
  before.season is some(was)
    and @season is some(current)
    and current.day() == was.day()
    and every at: Int {
      current.owes_signal(at) == (was.owes_signal(at) and not seats.has(at))
    }
}

// Whether each person who's here owes a signal just if they did before.
spec fn Game.people_owe_as_in(self, before: Game) -> Bool {
  if before.season is some(was) {
    @season is some(current) and every at, seat in @seats {
      if seat.presence is :here(_) { current.owes_signal(at) == was.owes_signal(at) }
    }
  }
}

// Whether each seat still has its keeper, and none that was being kept has been given up.
spec fn Game.keeps_seats_of(self, before: Game) -> Bool {
  @seats.size == before.seats.size and every at, was in before.seats {
    @seats[at].keeper == was.keeper
      and if was.presence is :away(_) { @seats[at].presence is :away(_) | :here(_) }
  }
}

pub spec fn Game.has_keeper(self, client: ClientId) -> Bool {
  any seat in @seats { seat.presence == :here(client) }
}

pub spec fn Game.is_played_by(self, client: ClientId) -> Bool {
  @season is not none and @has_keeper(client)
}

// Whether the clock is waiting for this client, and has run for less than `limit`.
pub spec fn Game.is_timing(self, client: ClientId, now: MonotonicTime, limit: Duration) -> Bool {
  @waiting_since is some(since)
    and now - since < limit
    and @season is some(current)
    and @seats.find_where(seat => seat.presence == :here(client)) is some(at)
    and current.waits_for(at)
}

// How far the season has come, counting its end.
spec fn Game.stage(self) -> Int {
  if @season is some(current) { current.stage() } else { season.stage_after_ending }
}

pub fn Game.new(name: Name) -> Game {
  claim not result.is_stuck()

  Game { name }
}

// Returns what has been said since the last call, in order.
pub fn Game.take_letters(edit self) -> List<Letter> { replace(edit @letters, []) }

pub fn Game.is_under_way(self) -> Bool { @season is not none }

pub fn Game.is_closed(self) -> Bool {
  // **Only a person who's here, or may come back, keeps a mound open.**
  claim result == not any seat in @seats { seat.presence is :here(_) | :away(_) }

  @seats.all(seat => seat.presence is :gone(_) | :bird)
}

// ## Finding seats

fn Game.seat_of(self, client: ClientId) -> Size {
  @seats.find_where(seat => seat.presence == :here(client)) else panic("the client is seated here")
}

fn Game.client_in(self, seat: Size) -> ClientId {
  :here(client) = @seats[seat].presence else panic("the seat's keeper is here")
  client
}

fn Game.is_here(self, seat: Size) -> Bool { @seats[seat].presence is :here(_) }

fn Game.here_count(self) -> Size { @seats.count(seat => seat.presence is :here(_)) }

fn Game.has_name(self, name: Str) -> Bool { @seats.any(seat => seat.keeper.name == name) }

// ## A keeper's commands

pub fn Game.start(edit self, client: ClientId, seed: Int, now: MonotonicTime) fails Refusal {
  if @season is not none { fail Refusal.under_way }
  for edit seat in @seats { seat.timing = Timing { prompted_at: now } }
  @season = Season(@seats.size, seed)
  @last_season = none
  @tell_everyone(news.starts_season(@seats[@seat_of(client)].keeper.name))
  for seat in 0..@seats.size {
    @tell(seat, news.how_to_return(@name, @seats[seat].keeper.key))
  }

  prove @season is some(fresh)
    and fresh.day() == 0
    and every at: Int { fresh.owes_signal(at) == (0 <= at < @seats.size) }

  @begin_day()

  // Every person owes a signal, or else a lone keeper owes a move.
  prove @season is some(current) and every at, seat in @seats {
    if seat.presence is :here(_) { current.waits_for(at) }
  }
}

pub fn Game.look(edit self, client: ClientId) {
  seat = @seat_of(client)
  if @season is none { return @tell(seat, news.waiting_to_start(@roll_call())) }
  @show(seat, :morning)
}

pub fn Game.signal(edit self, client: ClientId, word: Signal, now: MonotonicTime) fails Refusal {
  // **A refused word changes nothing,** whether it's late or a second one.
  claim if fails { identical(self, old self) }

  if @season is not none and @seats.size == 1 { fail Refusal.alone }
  seat = @seat_of(client)
  if @is_word_late(seat, now) { fail Refusal.word_too_late }
  @record_signal(seat, word)
  @forgive_time_outs(client)
  @play_on()
}

// Whether a word from this seat was probably meant for a day that has since ended.
fn Game.is_word_late(self, seat: Size, now: MonotonicTime) -> Bool {
  @season is some(current)
    and @seats[seat].timing.late_word is some(late)
    and current.day() > late.day
    and now < late.until
}

pub fn Game.play(edit self, client: ClientId, move: Move) fails Refusal {
  // **A refused move changes nothing.**
  claim if fails { identical(self, old self) }

  // **Nobody plays another's turn.**
  claim if succeeds {
    old @season is some(was) and (old @seats)[was.on_duty()].presence == :here(client)
  }

  @record_move(@seat_of(client), move)
  @forgive_time_outs(client)
  @play_on()
}

// ## The course of a day

fn Game.begin_day(edit self) {
  proved require @waiting_since is none
  claim @is_same_day_as(old self)

  // **No bird speaks for a person at dawn.**
  claim if @seats.size > 1 { @people_owe_as_in(old self) }
  claim if @seats.size == 1 and old @season is not none { @only_signaled([0], old self) }

  // A lone keeper has nobody to signal to, and goes straight to the move.
  if @seats.size == 1 { @signal_at_dawn(0, :silent) }
  for seat in 0..@seats.size {
    if @seats[seat].has_bird() { @signal_at_dawn(seat, @birds_word(seat)) }
  }

  for seat in 0..@seats.size { @show(seat, :morning) }
}

// This isn't announced, since the morning shows it.
fn Game.signal_at_dawn(edit self, seat: Size, word: Signal) {
  proved require @waiting_since is none
  claim @seats == old @seats
  claim @only_signaled([seat], old self)

  edit current = @season else panic("a season is under way")
  current.signal(seat, word) catch _ { panic("a day begins with no signals") }
}

fn Game.record_signal(edit self, seat: Size, word: Signal) fails Refusal {
  claim if fails { identical(self, old self) }
  claim if succeeds { @only_signaled([seat], old self) }

  edit current = @season else fail Refusal.no_season
  current.signal(seat, word)
  if not current.yet_to_signal().is_empty() {
    return @tell_everyone(screen.word(@seats[seat].keeper.name, word))
  }

  @waiting_since = none
  for each_seat in 0..@seats.size { @show(each_seat, :signals) }
}

fn Game.record_move(edit self, seat: Size, move: Move) fails Refusal {
  claim if succeeds { @stage() > (old self).stage() }

  // **What's kept for charts is what the ending was drawn from.**
  claim after chart.ending(report, names) returned _ {
    @last_season is some(last) and last.report == report and last.names == names
  }

  // **The ending is kept for just those who were cut off.**
  claim if succeeds and @last_season is some(last) {
    last.missed_by
      == (old @seats).filter(each_seat => each_seat.presence is :away(_)).map(away => away.keeper)
  }

  edit current = @season else fail Refusal.no_season
  current.play(seat, move)
  outcome = current.report()
  @waiting_since = none
  @tell_everyone(screen.deed(@seats[seat].keeper.name, move))

  report = outcome else return @begin_day()
  @tell_everyone(chart.ending(report, @names()))
  @season = none
  missed_by = @seats.filter(each_seat => each_seat.presence is :away(_)).map(away => away.keeper)
  @last_season = Frozen.of(LastSeason { report, names: @names(), missed_by })
  @seats.retain(each_seat => each_seat.presence is :here(_) | :bird)
  @tell_everyone(news.start_another(@roll_call()))
}

// The seats that the season is waiting for.
fn Game.awaited(self) -> List<Size> {
  claim if @season is some(current) {
    every seat: Size { result.has(seat) == current.waits_for(seat) }
  }

  current = @season else return []
  seats = current.yet_to_signal()
  if seats.is_empty() { [current.on_duty()] } else { seats }
}

// Stops waiting: those who owe a signal are silent, or else the keeper on duty passes, unless
// a bird has that seat.
fn Game.move_on(edit self) {
  claim if @season is not none { @seats == old @seats }
  claim @stage() > (old self).stage()

  // **No bird plays for a person who's here,** even once their time is up.
  claim before Game.record_signal(_, _, word) { word is :silent }
  claim before Game.record_move(game, seat, move) {
    move is :pass or game.seats[seat].presence is not :here(_)
  }

  current = @season else panic("a season is under way")
  (late, on_duty) = (current.yet_to_signal(), current.on_duty())
  {
    for done, seat in late {
      invariant @only_signaled(late[..done], old self)

      @record_signal(seat, :silent)
    }

    if late.is_empty() {
      @record_move(on_duty, if @seats[on_duty].has_bird() { @birds_move(on_duty) } else { :pass })
    }
  } catch refusal {
    panic("an awaited keeper can always be silent, pass or make a move on offer: {refusal}")
  }
}

// Plays for birds and the absent, until the season waits for someone who's here.
fn Game.play_on(edit self) {
  claim if @season is not none { @seats == old @seats }
  claim not @is_stuck()
  claim @stage() >= (old self).stage()

  // **Nothing is played without people, or while the season waits for one who's here.**
  claim before Game.move_on(game) { game.is_stuck() }
  claim if not (old self).is_stuck() { identical(self, old self) }

  while @season is not none and @here_count() > 0 and not @awaited().any(seat => @is_here(seat)) {
    @move_on()
  }
}

// ## The clock

// Call this after every change. The clock only runs while someone is kept waiting, so a lone keeper
// can take their time, and so can a whole table that has stopped for tea.
pub fn Game.note_time(edit self, now: MonotonicTime) {
  // **Going quiet starts the clock,** and one that's running isn't set back.
  claim @waiting_since
    == if @keeps_someone_waiting() { (old @waiting_since) else now } else { none }

  @deserted_since = if @here_count() == 0 { @deserted_since else now } else { none }
  if not @is_anyone_waiting() {
    @waiting_since = none
  } else if @waiting_since is none {
    for seat in @awaited() { @seats[seat].timing.prompted_at = now }
    @waiting_since = now
  }
}

// A keeper's silence is counted afresh when they're prompted. Returns how much of `limit` that
// leaves them, if any.
pub fn Game.silence_left(self, client: ClientId, now: MonotonicTime, limit: Duration) -> Duration? {
  claim if @is_timing(client, now, limit) { result is not none }

  silence = now - try @seats[@seat_of(client)].timing.prompted_at
  if silence < limit { limit - silence } else { none }
}

// **Birds never start the clock.** If it runs, one connected person is waiting for another.
pub proof fn only_people_are_timed(game: Game) {
  require game.keeps_someone_waiting(), not game.is_stuck()

  claim game.season is some(current) and any late, seat in game.seats {
    seat.presence is :here(_)
      and current.waits_for(late)
      and any other, waiter in game.seats { other != late and waiter.presence is :here(_) }
  }
}

fn Game.is_anyone_waiting(self) -> Bool {
  claim result == @keeps_someone_waiting()

  if @season is none { return false }
  awaited = @awaited()
  for seat in 0..@seats.size {
    if @is_here(seat) and not awaited.has(seat) { return true }
  }

  false
}

// Whether a season has been deserted for as long as it was to be kept.
pub fn Game.has_expired(self, now: MonotonicTime) -> Bool {
  claim result == (@deserted_since is some(left_at) and now - left_at >= @last_departure.time_kept)

  left_at = @deserted_since else return false
  now - left_at >= @last_departure.time_kept
}

// Whether a keeper has been kept waiting for all of the patience.
pub fn Game.is_time_up(self, now: MonotonicTime, patience: Duration) -> Bool {
  claim result == (@waiting_since is some(since) and now - since >= patience)

  since = @waiting_since else return false
  now - since >= patience
}

// Moves on without the keepers who are late. Returns a goodbye for each one that it cuts off.
pub fn Game.time_out(edit self, now: MonotonicTime, patience: Duration) -> List<Letter> {
  // **Going quiet holds nobody up** once the time is up.
  claim if (old self).keeps_someone_waiting() { @stage() > (old self).stage() }

  // **It unseats a keeper just if their time has now run out three times,** and keeps their seat.
  claim if (old self).keeps_someone_waiting() and old @season is some(was) {
    every at, seat in old @seats {
      if seat.presence is :here(client) {
        is_third = seat.timing.time_outs + (if was.waits_for(at) { 1 } else { 0 }) >= 3
        (is_third or @has_keeper(client))
          and if is_third and @season is not none { @seats[at].presence is :away(_) }
      }
    }
  }

  @note_late_keepers(now + min(max_word_delay, patience / 2))
  @tell_everyone(news.time_is_up)
  @move_on()
  @play_on()
  if @season is none { return [] }

  dawdlers = @dawdlers()
  goodbyes = dawdlers.map(seat => @quiet_goodbye(@client_in(seat)))
  @vacate(dawdlers, :quiet)
  @play_on()
  goodbyes
}

// Counts a time-out against each keeper who's awaited. A word that one owes may arrive `until`
// then.
fn Game.note_late_keepers(edit self, until: MonotonicTime) {
  claim identical(self, Game { ..old self, seats: @seats })
  claim @season is some(current) and every at, was in old @seats {
    @seats[at].presence == was.presence
      and @seats[at].timing.time_outs
        == was.timing.time_outs + if current.waits_for(at) { 1 } else { 0 }
  }

  current = @season else panic("a season is under way")
  late_word = LateWord { day: current.day(), until }
  (late, silent) = (@awaited(), current.yet_to_signal())
  for at, edit seat in @seats {
    if late.has(at) { seat.timing.time_outs += 1 }
    if silent.has(at) { seat.timing.late_word = late_word }
  }
}

// For a keeper whose signal or move has been accepted, or who has come back. It looks their seat
// up, since a move that ends the season may have renumbered it.
fn Game.forgive_time_outs(edit self, client: ClientId) {
  @seats[@seat_of(client)].timing.time_outs = 0
}

// The seats of the people whose time has run out too often.
fn Game.dawdlers(self) -> List<Size> {
  claim every at: Size {
    result.has(at)
      == (at < @seats.size and @seats[at].timing.time_outs >= 3 and @seats[at].presence is :here(_))
  }

  var dawdlers = List<Size>()
  for at, seat in @seats {
    if seat.timing.time_outs >= max_time_outs_in_a_row and @is_here(at) { dawdlers.push(at) }
  }

  dawdlers
}

// ## Telling

// This is the only code that may take a view for a person, as main.stet claims. It may not fail or
// use a port, since a refusal or a log line could carry the view elsewhere.
fn Game.show(edit self, seat: Size, page: screen.Page) fails nothing uses nothing {
  // **A keeper's view goes to that keeper,** and nowhere else.
  claim identical(self, Game { ..old self, letters: @letters })
  claim if @season is some(current) and @seats[seat].presence is :here(client) {
    @letters == old @letters + [letter(client, screen.draw(page, current.view(seat), @names()))]
  } else {
    @letters == old @letters
  }

  current = @season else panic("a season is under way")
  @tell(seat, screen.draw(page, current.view(seat), @names()))
}

fn Game.names(self) -> List<Text> { @seats.map(seat => "{seat.keeper.name}") }

fn Game.roll_call(self) -> Text { news.roll_call(@name, @names()) }

fn Game.tell(edit self, seat: Size, text: Str) {
  :here(client) = @seats[seat].presence else return
  @letters.push(letter(client, text))
}

fn letter(to: ClientId, text: Str) -> Letter {
  claim result.to == to

  Letter { to, text: "{text}\n" }
}

fn Game.tell_everyone(edit self, text: Str) {
  for seat in 0..@seats.size { @tell(seat, text) }
}
