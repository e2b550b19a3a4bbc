// Why a command is turned down, and what its player is told.
pub table Refusal | message: Str {
  not_seated      | "Join a mound first, as in: join ann gully"
  already_seated  | "You're already at a mound. Type leave first."
  name_taken      | "Someone at that mound has that name."
  mound_full      | "That mound already has four keepers."
  no_room         | "There's no room for another mound. Try again later."
}
