// Words what happens at a mound around the play: who comes and goes, and how to come back. Each
// text lacks its last newline. `roll` is always the mound's roll call.

const start_prompt = "> Type start once everyone is here."

pub fn roll_call(mound: Str, names: [Text]) -> Text { "At {mound}: {names.join(", ")}." }

// ## Between seasons

pub fn waiting_to_start(roll: Str) -> Text { "{roll}\n{start_prompt}" }

pub fn joins(name: Str, roll: Str, is_first: Bool) -> Text {
  hint = if is_first { "Type bird to add a computer keeper.\n" } else { "" }
  "{name} joins. {roll}\n{hint}{start_prompt}"
}

pub fn leaves_mound(name: Str, roll: Str) -> Text { "{name} leaves. {roll}" }

pub fn flies_in(name: Str, roll: Str) -> Text { "{name} flies in. {roll}" }

pub fn flies_off(name: Str, roll: Str) -> Text { "{name} flies off. {roll}" }

// ## During a season

pub const time_is_up = "Time is up."

pub fn starts_season(name: Str) -> Text { "{name} starts the season." }

pub fn how_to_return(mound: Str, key: Str) -> Text { "If you're cut off, {way_back(mound, key)}" }

pub fn leaves_season(name: Str) -> Text {
  "{name} leaves, and the season goes on.\n{stand_in_hint(name)}"
}

pub fn is_cut_off(name: Str) -> Text {
  "{name} was cut off, and may come back. The season goes on.\n{stand_in_hint(name)}"
}

pub fn has_stand_in(name: Str) -> Text { "A bird stands in for {name}." }

pub fn is_back(name: Str) -> Text { "{name} is back." }

fn stand_in_hint(name: Str) -> Text { "Type bird {name} for a stand-in." }

fn way_back(mound: Str, key: Str) -> Text { "connect again and type:\n  return {mound} {key}" }

// ## After an ending

pub fn start_another(roll: Str) -> Text { "\n{roll}\n> Type start for another season." }

pub fn join_again(name: Str, mound: Str) -> Text { "> To play again, type: join {name} {mound}" }

// ## Goodbyes

pub const seat_taken_up = "Your seat was taken up on another connection. Goodbye."

// For a quiet client that has no season to come back to.
pub const plain_quiet_goodbye = "You've been quiet for too long. Goodbye."

pub fn quiet_goodbye(mound: Str, key: Str) -> Text {
  "You've been quiet for too long. To come back, {way_back(mound, key)}\nGoodbye."
}
