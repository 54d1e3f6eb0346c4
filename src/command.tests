// Every form of every command, and some lines that aren't one.
const lines: List<Str> = [
  "1", "say 2", "say", "talk", "beliefs", "b", "why", "why tape", "w tape", "ask about tape",
  "look", "look at the door", "l door", "x door", "examine door", "praise", "PRAISE the dance",
  "goodnight", "good night", "leave", "hint", "mark", "mark Quiz", "mark a b", "back", "back quiz",
  "restart", "endings", "clue", "clue 3", "help", "quit", "q", "exit", "push boat", "1.5",
  "why? tape", "? 1", "look café",
]

table Trailer | text: Str {
  full_stop   | "."
  question    | "?"
  exclamation | "!"
  space       | " "
  tab         | "\t"
}

fn spelled(trailers: [Trailer]) -> Text { trailers.map(trailer => trailer.text).join("") }

test "any line is read as it is without the stops and spaces at its end" (trailers: List<Trailer>) {
  for line in lines { expect parse("{line}{spelled(trailers)}") == parse(line) }
}

test "a line of only stops and spaces is the menu if it's blank, and help if it's one ?" (
  trailers: List<Trailer>,
) {
  expected: Command? = match trailers.filter(trailer => trailer is not :space | :tab) {
    [] => :menu
    [:question] => :help
    else => none
  }

  expect parse(spelled(trailers)) == expected
}

test "a stop counts anywhere but at the end of a line, and other punctuation counts everywhere" {
  expect parse(each(".1", "1.5", "1. 2", "why? tape", "hint. please", "1,", "help;")) is none
  expect parse("why tape,") == :why("tape,") and parse("mark a.b!") == :mark("a.b")
}
