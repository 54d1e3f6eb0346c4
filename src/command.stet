// Reads one line from the player.

pub type Command = say(Int) | menu | beliefs | why(Text) | help | quit

pub fn parse(line: Str) -> Command? {
  lowered = line.lower_ascii()
  match lowered.words().list() {
    [] | ["say" | "talk"] => :menu
    ["beliefs" | "b"] => :beliefs
    ["why" | "w"] => :why("")
    ["why" | "w", name] => :why(name)
    ["help" | "?"] => :help
    ["quit" | "q" | "exit"] => :quit
    [number] | ["say", number] => :say(try number.to_int())
    else => none
  }
}

expect parse("  WHY   Tape ") == :why("tape")
expect parse("3") == :say(3) and parse("say 3") == :say(3) and parse("") == :menu
expect parse("why oh why") is none
