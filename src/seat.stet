// One place at a mound: whose it is, whether they're there, and what the clock has noted of them.
import sha256
import ./protocol { Name }

pub type ClientId = distinct Int

// Who a keeper is. A bird's key is empty.
pub data Keeper { name: Name, key: Text = "" }

pub fn Keeper.has_key(self, key: Str) -> Bool { sha256.constant_time_eq(@key.bytes, key.bytes) }

// A keeper who goes during a season leaves a seat behind, since the egg is still there. One who's
// away was cut off, and can come back with their key. Only a connected person is here, so a bird
// neither keeps a game going nor runs its clock.
pub type Presence = here(ClientId) | away(has_stand_in: Bool) | gone(has_stand_in: Bool) | bird

// How a person goes. During a season, it decides whether they can come back, and how long the
// season is kept if they were the last.
pub table Departure | can_return: Bool | time_kept: Duration {
  left              | false            | 10m
  disconnected      | true             | 10m
  quiet             | true             | 2h
}

// A time-out made a keeper silent on this day, and their word for it may arrive until this time.
pub data LateWord { day: Size, until: MonotonicTime }

// What the clock has noted of a keeper. Each season starts with a new one.
pub data Timing {
  time_outs: Size = 0,                 // Since the keeper last signaled, moved or came back.
  prompted_at: MonotonicTime? = none,  // When a season, or the clock, last started on the keeper.
  late_word: LateWord? = none,
}

pub data Seat { keeper: Keeper, presence: Presence, timing: Timing = Timing {} }

pub fn Seat.has_bird(self) -> Bool { @presence is :bird | :away(true) | :gone(true) }
