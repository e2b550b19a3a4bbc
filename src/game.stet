// The keepers at one mound, and what each is told. Nothing here waits or reaches a connection.
// This file has the game, the rules that every change keeps, and the helpers that its parts share.
// A method that fails may have made edits, so its caller has to work on a draft.
part game/seating, game/birds, game/charts, game/day, game/clock

import ./bird
import ./cards { Move, Signal }
import ./chart
import ./news
import ./protocol { Name }
import ./refusal { Refusal }
import ./screen
import ./season { Report, Season, max_keepers }
import ./seat { ClientId, Departure, Keeper, LateWord, Presence, Seat, Timing }

// Whole lines for one client.
pub data Letter { to: ClientId, text: Text }

// A season that has ended. It has its own list of names, since the seats may have changed hands.
type LastSeason {
  report: Report,
  names: List<Text>,
  missed_by: List<Keeper>,  // Those who were away when it ended.
}

pub type Game {
  name: Name,
  seats: List<Seat> = [],
  season: Season? = none,
  last_season: Frozen<LastSeason>? = none,  // Frozen, since each change copies the game.
  letters: List<Letter> = [],
  waiting_since: MonotonicTime? = none,  // When a keeper began to wait for the others.
  pub readonly deserted_since: MonotonicTime? = none,
  last_departure: Departure = :left,  // Set whenever a person goes during a season.
}
  // No old season is kept while another is under way.
  claim @season is none or @last_season is none

  // **The clock prompts each keeper that it waits for,** as it starts.
  claim if @waiting_since is some(since) {
    @season is some(current) and every at, seat in @seats {
      if current.waits_for(at) { seat.timing.prompted_at == since }
    }
  }

  // **Going away holds nobody up.**
  claim every pub method {
    if succeeds and not (old self).is_stuck() { not @is_stuck() }
  }

  // **Play unseats nobody.** A person only loses their seat by departing or running out of time,
  // which both vacate it, or when their key is used on another connection.
  claim every method except [depart, time_out, vacate, come_back] {
    every client: ClientId {
      if (old self).has_keeper(client) { @has_keeper(client) }
    }
  }

  // **A seat is kept for one who's cut off,** while the season lasts.
  claim every method {
    if old @season is not none and @season is not none { @keeps_seats_of(old self) }
  }

  // **The last season's charts are kept until the next starts,** whoever comes or goes.
  claim every pub method except [start] {
    if succeeds and old @season is none { @last_season == old @last_season }
  }

// Whether someone is here, and the season only waits for keepers who aren't.
spec fn Game.is_stuck(self) -> Bool {
  @season is some(current)
    and (any seat in @seats { seat.presence is :here(_) })
    and every at, seat in @seats { not (seat.presence is :here(_) and current.waits_for(at)) }
}

// Whether each seat still has its keeper, and none that was being kept has been given up.
spec fn Game.keeps_seats_of(self, before: Game) -> Bool {
  @seats.size == before.seats.size and every at, was in before.seats {
    @seats[at].keeper == was.keeper
      and if was.presence is :away(_) { @seats[at].presence is :away(_) | :here(_) }
  }
}

pub spec fn Game.has_keeper(self, client: ClientId) -> Bool {
  any seat in @seats { seat.presence == :here(client) }
}

pub spec fn Game.is_played_by(self, client: ClientId) -> Bool {
  @season is not none and @has_keeper(client)
}

pub fn Game.new(name: Name) -> Game {
  claim not result.is_stuck()

  Game { name }
}

pub fn Game.is_under_way(self) -> Bool { @season is not none }

pub fn Game.is_closed(self) -> Bool {
  // **Only a person who's here, or may come back, keeps a mound open.**
  claim result == not any seat in @seats { seat.presence is :here(_) | :away(_) }

  @seats.all(seat => seat.presence is :gone(_) | :bird)
}

// ## Finding seats

fn Game.seat_of(self, client: ClientId) -> Size {
  @seats.find_where(seat => seat.presence == :here(client)) else panic("the client is seated here")
}

fn Game.client_in(self, seat: Size) -> ClientId {
  :here(client) = @seats[seat].presence else panic("the seat's keeper is here")
  client
}

fn Game.is_here(self, seat: Size) -> Bool { @seats[seat].presence is :here(_) }

fn Game.here_count(self) -> Size { @seats.count(seat => seat.presence is :here(_)) }

fn Game.has_name(self, name: Str) -> Bool { @seats.any(seat => seat.keeper.name == name) }

// ## Telling

// Returns what has been said since the last call, in order.
pub fn Game.take_letters(edit self) -> List<Letter> { replace(edit @letters, []) }

// This is the only code that may take a view for a person, as main.stet claims. It may not fail or
// use a port, since a refusal or a log line could carry the view elsewhere.
fn Game.show(edit self, seat: Size, page: screen.Page) fails nothing uses nothing {
  // **A keeper's view goes to that keeper,** and nowhere else.
  claim identical(self, Game { ..old self, letters: @letters })
  claim if @season is some(current) and @seats[seat].presence is :here(client) {
    @letters == old @letters + [letter(client, screen.draw(page, current.view(seat), @names()))]
  } else {
    @letters == old @letters
  }

  current = @season else panic("a season is under way")
  @tell(seat, screen.draw(page, current.view(seat), @names()))
}

fn Game.names(self) -> List<Text> { @seats.map(seat => "{seat.keeper.name}") }

fn Game.roll_call(self) -> Text { news.roll_call(@name, @names()) }

fn Game.tell(edit self, seat: Size, text: Str) {
  :here(client) = @seats[seat].presence else return
  @letters.push(letter(client, text))
}

fn letter(to: ClientId, text: Str) -> Letter {
  claim result.to == to

  Letter { to, text: "{text}\n" }
}

fn Game.tell_everyone(edit self, text: Str) {
  for seat in 0..@seats.size { @tell(seat, text) }
}
