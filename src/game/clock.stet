// How long a keeper may keep the others waiting or stay quiet, and how long a season is kept.
part of game

const max_time_outs_in_a_row = 3
const max_word_delay = 3s  // A word that comes later than this after a time-out is a new one.

// ## Running the clock

// Call this after every change. The clock only runs while someone is kept waiting, so a lone keeper
// can take their time, and so can a whole table that has stopped for tea.
pub fn Game.note_time(edit self, now: MonotonicTime) {
  // **Going quiet starts the clock,** and one that's running isn't set back.
  claim @waiting_since
    == if @keeps_someone_waiting() { (old @waiting_since) else now } else { none }

  @deserted_since = if @here_count() == 0 { @deserted_since else now } else { none }
  if not @is_anyone_waiting() {
    @waiting_since = none
  } else if @waiting_since is none {
    for seat in @awaited() { @seats[seat].timing.prompted_at = now }
    @waiting_since = now
  }
}

fn Game.is_anyone_waiting(self) -> Bool {
  claim result == @keeps_someone_waiting()

  if @season is none { return false }
  awaited = @awaited()
  for seat in 0..@seats.size {
    if @is_here(seat) and not awaited.has(seat) { return true }
  }

  false
}

// Whether someone who's here has done their part, and has to wait for another.
spec fn Game.keeps_someone_waiting(self) -> Bool {
  @season is some(current)
    and any at, seat in @seats { seat.presence is :here(_) and not current.waits_for(at) }
}

// **Birds never start the clock.** If it runs, one connected person is waiting for another.
pub proof fn only_people_are_timed(game: Game) {
  require game.keeps_someone_waiting(), not game.is_stuck()

  claim game.season is some(current) and any late, seat in game.seats {
    seat.presence is :here(_)
      and current.waits_for(late)
      and any other, waiter in game.seats { other != late and waiter.presence is :here(_) }
  }
}

// ## Time-outs

// Whether a keeper has been kept waiting for all of the patience.
pub fn Game.is_time_up(self, now: MonotonicTime, patience: Duration) -> Bool {
  claim result == (@waiting_since is some(since) and now - since >= patience)

  since = @waiting_since else return false
  now - since >= patience
}

// Moves on without the keepers who are late. Returns a goodbye for each one that it cuts off.
pub fn Game.time_out(edit self, now: MonotonicTime, patience: Duration) -> List<Letter> {
  // **Going quiet holds nobody up** once the time is up.
  claim if (old self).keeps_someone_waiting() { @stage() > (old self).stage() }

  // **It unseats a keeper just if their time has now run out three times,** and keeps their seat.
  claim if (old self).keeps_someone_waiting() and old @season is some(was) {
    every at, seat in old @seats {
      if seat.presence is :here(client) {
        is_third = seat.timing.time_outs + (if was.waits_for(at) { 1 } else { 0 }) >= 3
        (is_third or @has_keeper(client))
          and if is_third and @season is not none { @seats[at].presence is :away(_) }
      }
    }
  }

  @note_late_keepers(now + min(max_word_delay, patience / 2))
  @tell_everyone(news.time_is_up)
  @move_on()
  @play_on()
  if @season is none { return [] }

  dawdlers = @dawdlers()
  goodbyes = dawdlers.map(seat => @quiet_goodbye(@client_in(seat)))
  @vacate(dawdlers, :quiet)
  @play_on()
  goodbyes
}

// Counts a time-out against each keeper who's awaited. A word that one owes may arrive `until`
// then.
fn Game.note_late_keepers(edit self, until: MonotonicTime) {
  claim identical(self, Game { ..old self, seats: @seats })
  claim @season is some(current) and every at, was in old @seats {
    @seats[at].presence == was.presence
      and @seats[at].timing.time_outs
        == was.timing.time_outs + if current.waits_for(at) { 1 } else { 0 }
  }

  current = @season else panic("a season is under way")
  late_word = LateWord { day: current.day(), until }
  (late, silent) = (@awaited(), current.yet_to_signal())
  for at, edit seat in @seats {
    if late.has(at) { seat.timing.time_outs += 1 }
    if silent.has(at) { seat.timing.late_word = late_word }
  }
}

// The seats of the people whose time has run out too often.
fn Game.dawdlers(self) -> List<Size> {
  claim every at: Size {
    result.has(at)
      == (at < @seats.size and @seats[at].timing.time_outs >= 3 and @seats[at].presence is :here(_))
  }

  var dawdlers = List<Size>()
  for at, seat in @seats {
    if seat.timing.time_outs >= max_time_outs_in_a_row and @is_here(at) { dawdlers.push(at) }
  }

  dawdlers
}

// For a keeper whose signal or move has been accepted, or who has come back. It looks their seat
// up, since a move that ends the season may have renumbered it.
fn Game.forgive_time_outs(edit self, client: ClientId) {
  @seats[@seat_of(client)].timing.time_outs = 0
}

// Whether a word from this seat was probably meant for a day that has since ended.
fn Game.is_word_late(self, seat: Size, now: MonotonicTime) -> Bool {
  @season is some(current)
    and @seats[seat].timing.late_word is some(late)
    and current.day() > late.day
    and now < late.until
}

// ## Silence and desertion

// A keeper's silence is counted afresh when they're prompted. Returns how much of `limit` that
// leaves them, if any.
pub fn Game.silence_left(self, client: ClientId, now: MonotonicTime, limit: Duration) -> Duration? {
  claim if @is_timing(client, now, limit) { result is not none }

  silence = now - try @seats[@seat_of(client)].timing.prompted_at
  if silence < limit { limit - silence } else { none }
}

// Whether the clock is waiting for this client, and has run for less than `limit`.
pub spec fn Game.is_timing(self, client: ClientId, now: MonotonicTime, limit: Duration) -> Bool {
  @waiting_since is some(since)
    and now - since < limit
    and @season is some(current)
    and @seats.find_where(seat => seat.presence == :here(client)) is some(at)
    and current.waits_for(at)
}

// Whether a season has been deserted for as long as it was to be kept.
pub fn Game.has_expired(self, now: MonotonicTime) -> Bool {
  claim result == (@deserted_since is some(left_at) and now - left_at >= @last_departure.time_kept)

  left_at = @deserted_since else return false
  now - left_at >= @last_departure.time_kept
}
