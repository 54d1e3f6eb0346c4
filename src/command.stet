// Reads one line from the player.

pub type Command = beliefs | why(Text) | help | quit

pub fn parse(line: Str) -> Command? {
  lowered = line.lower_ascii()
  match lowered.words().list() {
    ["beliefs" | "b"] => :beliefs
    ["why" | "w"] => :why("")
    ["why" | "w", name] => :why(name)
    ["help" | "?"] => :help
    ["quit" | "q" | "exit"] => :quit
    else => none
  }
}

expect parse("  WHY   Tape ") == :why("tape")
expect parse("why oh why") is none
