// Reads one line from the player.

pub type Command =
  | say(Int)
  | menu
  | beliefs
  | why(Text)
  | look(Text)
  | praise(Text)
  | hint
  | goodnight
  | mark(Text)
  | back(Text)
  | restart
  | endings
  | clue(Int?)
  | help
  | quit

const stops_and_spaces = ascii_set_where(byte => byte is '.' | '?' | '!' or byte.is_space())

pub fn parse(line: Str) -> Command? {
  // A line of nothing else keeps its stops, so that "?" is help and "." isn't an empty line.
  trimmed = line.trim_end_chars(stops_and_spaces)
  lowered = (if trimmed.is_empty() { line } else { trimmed }).lower_ascii()
  words = lowered.words().list()

  // The last word names the subject, so that "look at the door" works as "look door" does.
  subject = if words.size > 1 { words[words.size - 1] } else { "" }
  match words {
    [] | ["say" | "talk"] => :menu
    ["beliefs" | "b"] => :beliefs
    ["why" | "w" | "ask", ..] => :why(subject)
    ["look" | "l" | "examine" | "x", ..] => :look(subject)
    ["praise", ..] => :praise(subject)
    ["goodnight" | "leave"] | ["good", "night"] => :goodnight
    ["hint"] => :hint
    ["mark", name] => :mark(name)
    ["mark", ..] => :mark("")
    ["back", name] => :back(name)
    ["back", ..] => :back("")
    ["restart"] => :restart
    ["endings"] => :endings
    ["clue", number] => :clue(number.to_int())
    ["clue", ..] => :clue(none)
    ["help" | "?"] => :help
    ["quit" | "q" | "exit"] => :quit
    [number] | ["say", number] => :say(try number.to_int())
    else => none
  }
}

pub fn Command.needs_open_evening(self) -> Bool {
  match self {
    :say(_) | :menu | :look(_) | :praise(_) | :hint | :goodnight | :mark(_) => true
    :beliefs | :why(_) | :back(_) | :restart | :endings | :clue(_) | :help | :quit => false
  }
}

expect parse("  WHY   Tape ") == :why("tape")
expect parse("3") == :say(3) and parse("say 3") == :say(3) and parse("") == :menu
expect parse("look at the door") == :look("door") and parse("look") == :look("")
expect parse(" PRAISE the  Dance") == :praise("dance") and parse("praise") == :praise("")
expect parse("push boat") is none
