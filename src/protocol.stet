// What a player can type.

// Other players see a name, so it can't hold anything that would pass for a message.
pub type Name = Text
  where 1 <= it.size <= 12 and it.bytes.all(byte => byte is 'a'..='z' | '0'..='9')

pub type Command = join(keeper: Name, mound: Name) | leave | quit

// Says what to type instead.
pub data NotACommand { hint: Text }

// Ignores case and spare spaces.
pub fn parse(line: [u8]) -> Command fails NotACommand {
  text = line.utf8_lossy().lower_ascii()
  match text.words().list() {
    ["join", keeper, mound] => :join(parse_name(keeper), parse_name(mound))
    ["join", ..] => fail NotACommand { hint: "Give your name and a mound's, as in: join ann gully" }
    ["leave"] => :leave
    ["quit"] => :quit
    else => fail NotACommand { hint: "That isn't a command. Type help for the list." }
  }
}

fn parse_name(word: Str) -> Name fails NotACommand {
  Name.of(word) else fail NotACommand { hint: "A name is 1 to 12 letters or digits." }
}
