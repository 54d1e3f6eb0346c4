// The page that `help` prints.
import ./page { Page }

const commands: List<(Text, Text)> = [
  ("1, 2, 3...", "say one of the numbered things"),
  ("say", "list them again, as an empty line also does"),
  ("beliefs", "list what he believes, and how dearly"),
  ("why NAME", "ask about one belief, as in: why tape"),
  ("look THING", "look at something, as in: look door"),
  (
    "praise NAME",
    "make a belief that he holds dearer by 10, once an evening, as in: praise house. Of two equal figures, the praised one counts as the dearer. He lets it go by if it would leave no way to get him to face the door",
  ),
  ("hint", "get advice from upstairs"),
  ("goodnight", "go home, and let him act on what he now believes"),
  ("mark NAME", "remember the evening as it stands, as in: mark quiz"),
  ("back NAME", "return to that mark. The mark door is set for you when he faces the door"),
  ("back", "list your marks"),
  ("restart", "begin a fresh evening"),
  ("endings", "list the endings that you have found"),
  ("clue NUMBER", "get a nudge toward that ending, as in: clue 3"),
  ("quit", "stop playing, with no ending"),
]

const labels: List<(Text, Text)> = [
  ("follow", "shows him a consequence of what he believes"),
  (
    "confront",
    "lays out a contradiction. He drops the cheapest belief that it rests on, and any conclusion that has no other support",
  ),
  ("strengthen", "makes a belief dearer to him"),
  ("ease", "makes one easier to give up. You'll have to look around first"),
  ("restore", "gives him a new reason for one that he has dropped"),
]

pub fn add(edit page: Page) {
  page.prose("Help Lyle face the door. You can type:")
  for (words, meaning) in commands { page.item("  {words.pad_end(12)}", meaning) }

  page.prose(
    "Full stops, question marks and exclamation marks at the end of a command are ignored."
  )
  page.prose("Each thing that you could say is labeled with what it does:")
  for (label, meaning) in labels { page.item("  {label.pad_end(12)}", meaning) }
}
