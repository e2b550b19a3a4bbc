// The people at one mound, and what each is told. Nothing here waits or reaches a connection.
import ./protocol { Name }
import ./refusal { Refusal }
import ./season { max_keepers }

pub type ClientId = distinct Int

// Whole lines for one client.
pub data Letter { to: ClientId, text: Text }

type Seat { name: Name, client: ClientId }

pub type Game { name: Name, seats: List<Seat> = [], letters: List<Letter> = [] }

pub fn Game.new(name: Name) -> Game { Game { name } }

// Returns what has been said since the last call, in order.
pub fn Game.take_letters(edit self) -> List<Letter> { replace(edit @letters, []) }

pub fn Game.is_closed(self) -> Bool { @seats.is_empty() }

// ## Coming and going

pub fn Game.join(edit self, client: ClientId, name: Name) fails Refusal {
  if @seats.any(seat => seat.name == name) { fail Refusal.name_taken }
  if @seats.size >= max_keepers { fail Refusal.mound_full }
  @seats.push(Seat { name, client })
  @tell_everyone("{name} joins. {@roll_call()}")
}

pub fn Game.leave(edit self, client: ClientId) {
  seat = @seats.remove(@seat_of(client))
  @tell_everyone("{seat.name} leaves. {@roll_call()}")
}

fn Game.seat_of(self, client: ClientId) -> Size {
  @seats.find_where(seat => seat.client == client) else panic("the client is at this mound")
}

// ## Telling

fn Game.names(self) -> List<Text> { @seats.map(seat => "{seat.name}") }

fn Game.roll_call(self) -> Text { "At {@name}: {@names().join(", ")}." }

fn Game.tell(edit self, seat: Size, text: Str) {
  @letters.push(Letter { to: @seats[seat].client, text: "{text}\n" })
}

fn Game.tell_everyone(edit self, text: Str) {
  for seat in 0..@seats.size { @tell(seat, text) }
}
