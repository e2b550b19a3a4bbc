// People coming to a mound, going, and coming back.
part of game

pub fn Game.join(edit self, client: ClientId, name: Name, key: Str) fails Refusal {
  if @season is not none { fail Refusal.under_way }
  if @has_name(name) { fail Refusal.name_taken }
  if @seats.size >= max_keepers { @fly_off(@last_bird() else fail Refusal.mound_full) }
  @seats.push(Seat { keeper: Keeper { name, key }, presence: :here(client) })
  @tell_everyone(news.joins(name, @roll_call(), is_first: @seats.size == 1))
}

pub fn Game.depart(edit self, client: ClientId, departure: Departure) {
  // **Being quiet doesn't give a seat up,** and a season that it deserts is kept for two hours.
  claim if departure is :quiet and @season is not none {
    @seats[(old self).seat_of(client)].presence is :away(_) and @last_departure.time_kept == 2h
  }

  seat = @seat_of(client)
  if @season is none {
    name = @seats.remove(seat).keeper.name
    return @tell_everyone(news.leaves_mound(name, @roll_call()))
  }

  @vacate([seat], departure)
  @play_on()
}

// Takes people out of their seats during a season. It plays nothing, so that those who go together
// have all gone before the season moves on.
fn Game.vacate(edit self, seats: [Size], departure: Departure) {
  proved require every seat in seats { seat < @seats.size and @seats[seat].presence is :here(_) }

  spec vacant = if departure.can_return { Presence.away(false) } else { :gone(false) }
  claim identical(@season, old @season) and @seats.size == old @seats.size
  claim every at, was in old @seats {
    @seats[at].presence == if seats.has(at) { vacant } else { was.presence }
  }

  for seat in seats {
    name = @seats[seat].keeper.name
    @last_departure = departure
    if departure.can_return {
      @seats[seat].presence = :away(false)
      @tell_everyone(news.is_cut_off(name))
    } else {
      @seats[seat].presence = :gone(false)
      @tell_everyone(news.leaves_season(name))
    }
  }
}

// What a client is told as it's cut off for being quiet. Ask before it goes, since its going may
// end the season.
pub fn Game.quiet_goodbye(self, client: ClientId) -> Letter {
  if @season is none { return letter(client, news.plain_quiet_goodbye) }
  letter(client, news.quiet_goodbye(@name, @seats[@seat_of(client)].keeper.key))
}

// A connection can die unnoticed, so the key also takes a seat from a client that seems to be here.
// Returns the goodbye for that client.
pub fn Game.come_back(edit self, client: ClientId, key: Str) -> Letter? fails Refusal {
  // **A seat is only given back for a key,** and never if it was left or is a bird's.
  claim if succeeds {
    any kept in old @seats {
      kept.keeper.key == key and kept.presence is not :gone(_) | :bird
    }
  }

  // **The key of a seat that's being kept gets that seat.** Its keeper's return may end the season.
  claim if (old @seats).find_where(kept => kept.keeper.key == key) is some(at)
      and (old @seats)[at].presence is :away(_) {
    succeeds and if @season is not none { @seats[at].presence == :here(client) }
  }

  seat = @seats.find_where(each_seat => each_seat.keeper.has_key(key)) else fail Refusal.wrong_key
  if @seats[seat].presence is :gone(_) | :bird { fail Refusal.wrong_key }

  before = replace(edit @seats[seat].presence, :here(client))
  @forgive_time_outs(client)
  @tell_everyone(news.is_back(@seats[seat].keeper.name))
  @look(client)
  @play_on()
  if before is :here(ousted) { letter(ousted, news.seat_taken_up) } else { none }
}
