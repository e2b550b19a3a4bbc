// What a player can type.
import ./cards { Move, Signal }

// Other players see a name, so it can't hold anything that would pass for a message.
pub type Name = Text
  where 1 <= it.size <= 12 and it.bytes.all(byte => byte is 'a'..='z' | '0'..='9')

pub type Command =
  | join(keeper: Name, mound: Name)
  | come_back(mound: Name, key: Text)
  | leave
  | leave_now
  | quit
  | help
  | rules
  | chart(keeper: Name?)
  | at_mound(Action)

// What a seated keeper can do in their game.
pub type Action = start | look | signal(Signal) | play(Move) | add_bird | shoo | stand_in(Name)

// Says what to type instead.
pub data NotACommand { hint: Text }

// Ignores case and spare spaces.
pub fn parse(line: [u8]) -> Command fails NotACommand {
  text = line.utf8_lossy().lower_ascii()
  words = text.words().list()
  match words {
    ["join", keeper, mound] => :join(parse_name(keeper), parse_name(mound))
    ["join", ..] => fail NotACommand { hint: "Give your name and a mound's, as in: join ann gully" }
    ["return", mound, key] => :come_back(parse_name(mound), key)
    ["return", ..] => fail NotACommand { hint: "Give the mound's name and your key." }
    ["leave"] => :leave
    ["leave", "now"] => :leave_now
    ["quit"] => :quit
    ["help"] => :help
    ["rules"] => :rules
    ["chart"] => :chart(none)
    ["chart", keeper] => :chart(parse_name(keeper))
    else => :at_mound(parse_action(words))
  }
}

fn parse_action(words: [Str]) -> Action fails NotACommand {
  match words {
    ["start"] => :start
    ["look"] => :look
    ["bird"] => :add_bird
    ["bird", keeper] => :stand_in(parse_name(keeper))
    ["shoo"] => :shoo
    ["sand"] => :play(:sand)
    ["leaves"] => :play(:leaves)
    ["dig"] => :play(:dig)
    ["pass"] => :play(:pass)
    ["water", number] if number.to_int() is some(layer) and layer >= 1 => :play(:water(layer - 1))
    ["water", ..] => fail NotACommand { hint: "Give the layer's number, as in: water 1" }
    [word] if Signal.from_name(word) is some(signal) and signal is not :silent => :signal(signal)
    else => fail NotACommand { hint: "That isn't a command. Type help for the list." }
  }
}

fn parse_name(word: Str) -> Name fails NotACommand {
  Name.of(word) else fail NotACommand { hint: "A name is 1 to 12 letters or digits." }
}
