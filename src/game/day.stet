// The course of a season: what keepers say and play, and playing on for those who can't.
part of game

// ## A keeper's commands

pub fn Game.start(edit self, client: ClientId, seed: Int, now: MonotonicTime) fails Refusal {
  if @season is not none { fail Refusal.under_way }
  for edit seat in @seats { seat.timing = Timing { prompted_at: now } }
  @season = Season(@seats.size, seed)
  @last_season = none
  @tell_everyone(news.starts_season(@seats[@seat_of(client)].keeper.name))
  for seat in 0..@seats.size {
    @tell(seat, news.how_to_return(@name, @seats[seat].keeper.key))
  }

  prove @season is some(fresh)
    and fresh.day() == 0
    and every at: Int { fresh.owes_signal(at) == (0 <= at < @seats.size) }

  @begin_day()

  // Every person owes a signal, or else a lone keeper owes a move.
  prove @season is some(current) and every at, seat in @seats {
    if seat.presence is :here(_) { current.waits_for(at) }
  }
}

pub fn Game.look(edit self, client: ClientId) {
  seat = @seat_of(client)
  if @season is none { return @tell(seat, news.waiting_to_start(@roll_call())) }
  @show(seat, :morning)
}

pub fn Game.signal(edit self, client: ClientId, word: Signal, now: MonotonicTime) fails Refusal {
  // **A refused word changes nothing,** whether it's late or a second one.
  claim if fails { identical(self, old self) }

  if @season is not none and @seats.size == 1 { fail Refusal.alone }
  seat = @seat_of(client)
  if @is_word_late(seat, now) { fail Refusal.word_too_late }
  @record_signal(seat, word)
  @forgive_time_outs(client)
  @play_on()
}

pub fn Game.play(edit self, client: ClientId, move: Move) fails Refusal {
  // **A refused move changes nothing.**
  claim if fails { identical(self, old self) }

  // **Nobody plays another's turn.**
  claim if succeeds {
    old @season is some(was) and (old @seats)[was.on_duty()].presence == :here(client)
  }

  @record_move(@seat_of(client), move)
  @forgive_time_outs(client)
  @play_on()
}

// ## The course of a day

fn Game.begin_day(edit self) {
  proved require @waiting_since is none
  claim @is_same_day_as(old self)

  // **No bird speaks for a person at dawn.**
  claim if @seats.size > 1 { @people_owe_as_in(old self) }
  claim if @seats.size == 1 and old @season is not none { @only_signaled([0], old self) }

  // A lone keeper has nobody to signal to, and goes straight to the move.
  if @seats.size == 1 { @signal_at_dawn(0, :silent) }
  for seat in 0..@seats.size {
    if @seats[seat].has_bird() { @signal_at_dawn(seat, @birds_word(seat)) }
  }

  for seat in 0..@seats.size { @show(seat, :morning) }
}

// This isn't announced, since the morning shows it.
fn Game.signal_at_dawn(edit self, seat: Size, word: Signal) {
  proved require @waiting_since is none
  claim @seats == old @seats
  claim @only_signaled([seat], old self)

  edit current = @season else panic("a season is under way")
  current.signal(seat, word) catch _ { panic("a day begins with no signals") }
}

fn Game.record_signal(edit self, seat: Size, word: Signal) fails Refusal {
  claim if fails { identical(self, old self) }
  claim if succeeds { @only_signaled([seat], old self) }

  edit current = @season else fail Refusal.no_season
  current.signal(seat, word)
  if not current.yet_to_signal().is_empty() {
    return @tell_everyone(screen.word(@seats[seat].keeper.name, word))
  }

  @waiting_since = none
  for each_seat in 0..@seats.size { @show(each_seat, :signals) }
}

fn Game.record_move(edit self, seat: Size, move: Move) fails Refusal {
  claim if succeeds { @stage() > (old self).stage() }

  // **What's kept for charts is what the ending was drawn from.**
  claim after chart.ending(report, names) returned _ {
    @last_season is some(last) and last.report == report and last.names == names
  }

  // **The ending is kept for just those who were cut off.**
  claim if succeeds and @last_season is some(last) {
    last.missed_by
      == (old @seats).filter(each_seat => each_seat.presence is :away(_)).map(away => away.keeper)
  }

  edit current = @season else fail Refusal.no_season
  current.play(seat, move)
  outcome = current.report()
  @waiting_since = none
  @tell_everyone(screen.deed(@seats[seat].keeper.name, move))

  report = outcome else return @begin_day()
  @tell_everyone(chart.ending(report, @names()))
  @season = none
  missed_by = @seats.filter(each_seat => each_seat.presence is :away(_)).map(away => away.keeper)
  @last_season = Frozen.of(LastSeason { report, names: @names(), missed_by })
  @seats.retain(each_seat => each_seat.presence is :here(_) | :bird)
  @tell_everyone(news.start_another(@roll_call()))
}

// The seats that the season is waiting for.
fn Game.awaited(self) -> List<Size> {
  claim if @season is some(current) {
    every seat: Size { result.has(seat) == current.waits_for(seat) }
  }

  current = @season else return []
  seats = current.yet_to_signal()
  if seats.is_empty() { [current.on_duty()] } else { seats }
}

// Stops waiting: those who owe a signal are silent, or else the keeper on duty passes, unless
// a bird has that seat.
fn Game.move_on(edit self) {
  claim if @season is not none { @seats == old @seats }
  claim @stage() > (old self).stage()

  // **No bird plays for a person who's here,** even once their time is up.
  claim before Game.record_signal(_, _, word) { word is :silent }
  claim before Game.record_move(game, seat, move) {
    move is :pass or game.seats[seat].presence is not :here(_)
  }

  current = @season else panic("a season is under way")
  (late, on_duty) = (current.yet_to_signal(), current.on_duty())
  {
    for done, seat in late {
      invariant @only_signaled(late[..done], old self)

      @record_signal(seat, :silent)
    }

    if late.is_empty() {
      @record_move(on_duty, if @seats[on_duty].has_bird() { @birds_move(on_duty) } else { :pass })
    }
  } catch refusal {
    panic("an awaited keeper can always be silent, pass or make a move on offer: {refusal}")
  }
}

// Plays for birds and the absent, until the season waits for someone who's here.
fn Game.play_on(edit self) {
  claim if @season is not none { @seats == old @seats }
  claim not @is_stuck()
  claim @stage() >= (old self).stage()

  // **Nothing is played without people, or while the season waits for one who's here.**
  claim before Game.move_on(game) { game.is_stuck() }
  claim if not (old self).is_stuck() { identical(self, old self) }

  while @season is not none and @here_count() > 0 and not @awaited().any(seat => @is_here(seat)) {
    @move_on()
  }
}

// ## Terms for claims

spec fn Game.is_same_day_as(self, before: Game) -> Bool {
  @seats == before.seats
    and if before.season is some(was) { @season is some(current) and current.day() == was.day() }
}

// Whether it's the same day as before, and everyone owes a signal as they did then, except these
// seats, which owe none.
spec fn Game.only_signaled(self, seats: [Size], before: Game) -> Bool {
  before.season is some(was)
    and @season is some(current)
    and current.day() == was.day()
    and every at: Int {
      current.owes_signal(at) == (was.owes_signal(at) and not seats.has(at))
    }
}

// Whether each person who's here owes a signal just if they did before.
spec fn Game.people_owe_as_in(self, before: Game) -> Bool {
  if before.season is some(was) {
    @season is some(current) and every at, seat in @seats {
      if seat.presence is :here(_) { current.owes_signal(at) == was.owes_signal(at) }
    }
  }
}

// How far the season has come, counting its end.
spec fn Game.stage(self) -> Int {
  if @season is some(current) { current.stage() } else { season.stage_after_ending }
}
