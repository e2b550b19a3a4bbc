// Seating computer keepers and stand-ins, and asking them for their words and moves.
part of game

pub fn Game.add_bird(edit self) fails Refusal {
  if @season is not none { fail Refusal.under_way }
  if @seats.size >= max_keepers { fail Refusal.mound_full }
  var number = 1
  while @has_name("bird{number}") { number += 1 }

  name: Name = "bird{number}"
  @seats.push(Seat { keeper: Keeper { name }, presence: :bird })
  @tell_everyone(news.flies_in(name, @roll_call()))
}

pub fn Game.shoo(edit self) fails Refusal {
  if @season is not none { fail Refusal.under_way }
  @fly_off(@last_bird() else fail Refusal.no_bird)
}

pub fn Game.stand_in(edit self, name: Str) fails Refusal {
  // **Calling a stand-in costs no person who's here their word or their move.**
  claim before Game.record_signal(game, seat, word) {
    word is :silent or game.seats[seat].presence is not :here(_)
  }

  claim if succeeds and not (old self).is_stuck() {
    @people_owe_as_in(old self) and @season?.day() == (old @season)?.day()
  }

  if @season is none { fail Refusal.no_season }
  seat =
    @seats.find_where(each_seat => each_seat.keeper.name == name) else fail Refusal.needs_no_bird
  @seats[seat].presence = match @seats[seat].presence {
    :away(false) => :away(true)
    :gone(false) => :gone(true)
    else => fail Refusal.needs_no_bird
  }

  @tell_everyone(news.has_stand_in(name))
  if @season is some(current) and current.yet_to_signal().has(seat) {
    @record_signal(seat, @birds_word(seat))
  }

  @play_on()
}

fn Game.last_bird(self) -> Size? { @seats.find_last_where(seat => seat.presence is :bird) }

fn Game.fly_off(edit self, seat: Size) {
  require @season is none, @seats[seat].presence is :bird

  name = @seats.remove(seat).keeper.name
  @tell_everyone(news.flies_off(name, @roll_call()))
}

// These two may take a view, as main.stet claims, but all that comes of it is a word or a move.
fn Game.birds_word(self, seat: Size) -> Signal fails nothing uses nothing {
  // **A bird never looks from the seat of a person who's connected.**
  proved require seat < @seats.size and @seats[seat].presence is not :here(_)
  claim if @season is some(current) { result == bird.word(current.view(seat)) }

  bird.word((@season else panic("a season is under way")).view(seat))
}

fn Game.birds_move(self, seat: Size) -> Move fails nothing uses nothing {
  proved require seat < @seats.size and @seats[seat].presence is not :here(_)
  claim if @season is some(current) { result == bird.move(current.view(seat)) }

  bird.move((@season else panic("a season is under way")).view(seat))
}
