// Answers each line that the player types with a page of text. It uses no ports.
import ./basement { Thing }
import ./beliefs { Belief }
import ./clues
import ./command
import ./endings { Ending }
import ./evening { Evening }
import ./hints
import ./mind { forgets_nothing, gains_only_new_reasons }
import ./narration
import ./page { Page }
import ./record
import ./survey

const title = "IT WILL FIT SOMEHOW"

const introduction = """
  Dot from next door catches you at the mailbox. "He's put the last coat on," she says. "He wants to launch on Saturday. Would you go down and have a word? I'd do it, but I have to live here."
  So here you are in Lyle's basement, with Lyle, and a twenty-foot boat called the Eventually. She took him eleven years and she is beautiful. Behind her is a door, of the sort that you would use for a person.
  Lyle spent thirty-one years with County Weights and Measures, and he cannot abide a contradiction. Show him one and he will give up a belief on the spot. It will be whichever one he can best spare.
  "Come to see her off?" he says.
  """

const commands: List<(Text, Text)> = [
  ("1, 2, 3...", "say one of the numbered things"),
  ("say", "list them again, as an empty line also does"),
  ("beliefs", "list what he believes, and how dearly"),
  ("why NAME", "ask about one belief, as in: why tape"),
  ("look THING", "look at something, as in: look door"),
  (
    "praise NAME",
    "make a belief that he holds dearer by 10, once an evening, as in: praise house. Of two equal figures, the praised one counts as the dearer. He lets it go by if it would leave no way to get him to face the door",
  ),
  ("hint", "get advice from upstairs"),
  ("goodnight", "go home, and let him act on what he now believes"),
  ("mark NAME", "remember the evening as it stands, as in: mark quiz"),
  ("back NAME", "return to that mark. The mark door is set for you when he faces the door"),
  ("back", "list your marks"),
  ("restart", "begin a fresh evening"),
  ("endings", "list the endings that you have found"),
  ("clue NUMBER", "get a nudge toward that ending, as in: clue 3"),
  ("quit", "stop playing, with no ending"),
]

const labels: List<(Text, Text)> = [
  ("follow", "shows him a consequence of what he believes"),
  (
    "confront",
    "lays out a contradiction. He drops the cheapest belief that it rests on, and any conclusion that has no other support",
  ),
  ("strengthen", "makes a belief dearer to him"),
  ("ease", "makes one easier to give up. You'll have to look around first"),
  ("restore", "gives him a new reason for one that he has dropped"),
]

const evening_is_over = "The evening is over. (Type: restart, back NAME, endings, quit)"

// The one mark that the game sets, and that the player can't.
const door_mark = "door"

pub type Game {
  pub readonly evening: Evening,
  pub readonly marks: Map<Text, Evening> = Map(),
  pub readonly found: Set<Ending> = Set(),
  pub readonly has_quit: Bool = false,
}
  claim if @evening.ending is some(ending) { @found.has(ending) }
  claim every _, marked in @marks { marked.ending is none }

pub fn Game.new() -> Game { Game { evening: Evening() } }

// Puts a game back together. Returns none if no play could have left it with these parts.
pub fn Game.resume(
  take evening: Evening,
  take marks: Map<Text, Evening>,
  take found: Set<Ending>,
) -> Game? {
  if evening.ending is some(ending) and not found.has(ending) { return none }
  if marks.any((name, marked) => not is_mark_name(name) or marked.ending is not none) {
    return none
  }

  if marks.get(door_mark) is some(marked) {
    if not record.has_just_faced_door(marked) { return none }
  } else if evening.faces_door() or marks.any((_, marked) => marked.faces_door()) {
    return none
  }

  Game { evening, marks, found }
}

pub fn Game.is_evening_over(self) -> Bool { @evening.ending is not none }

pub fn Game.opening(self) -> Page {
  var page = Page()
  page.prose(title)
  page.prose(introduction)
  @add_menu(edit page)
  page
}

pub fn Game.welcome_back(self) -> Page {
  var page = Page()
  page.prose(title)
  page.prose("Lyle is right where you left him.")
  if @is_evening_over() { page.prose(evening_is_over) } else { @add_menu(edit page) }
  page
}

pub fn Game.respond(edit self, line: Str) -> Page {
  // For as long as it's the same evening, he keeps to his rules.
  claim if command.parse(line) is not some(:back(_) | :restart) {
    forgets_nothing((old @evening).mind, @evening.mind)
      and gains_only_new_reasons((old @evening).mind, @evening.mind)
  }

  // Only a number or a compliment changes his mind, so the player can ask and look as much as they
  // like.
  claim command.parse(line) is some(:say(_) | :praise(_) | :back(_) | :restart)
    or identical(@evening.mind, (old @evening).mind)

  // A compliment is taken just when he would take it, and one that isn't changes nothing.
  claim if command.parse(line) is some(:praise(name)) {
    if Belief.from_name(name) is some(belief) and (old @evening).takes_compliment(belief) {
      @evening.is_praised_from(old @evening, belief)
        and identical(self, Game { ..old self, evening: @evening })
    } else {
      identical(self, old self)
    }
  }

  // No other line spends the compliment, or gives it back in the same evening.
  claim command.parse(line) is some(:praise(_) | :back(_) | :restart)
    or @evening.compliment == (old @evening).compliment

  // Asking, looking and praising never end the game, or cost them something to say.
  claim if command.parse(line) is not some(:say(_) | :goodnight | :back(_) | :restart | :quit) {
    @has_quit == old @has_quit
      and @evening.ending == (old @evening).ending
      and @evening.allows_all_of(old @evening)
  }

  // No ending or mark is ever lost, and an ending is found only by coming to it.
  claim every name, _ in old @marks { @marks.has(name) }
  claim every ending: Ending {
    @found.has(ending) == ((old @found).has(ending) or @evening.ending == ending)
  }

  // A mark is the evening as it stands, and moves only when it's set again.
  claim if command.parse(line) is some(:mark(name)) and is_mark_name(name) and name != door_mark {
    @is_evening_over() or identical(@marks.get(name), some(old @evening))
  }

  claim if @evening.faces_door() and not (old @evening).faces_door() and not @is_evening_over() {
    command.parse(line) is some(:back(_) | :restart)
      or identical(@marks.get(door_mark), some(@evening))
  }

  claim every name, marked in @marks {
    identical((old @marks).get(name), some(marked))
      or if name == door_mark {
        command.parse(line) is some(:say(_))
          and marked.faces_door()
          and not (old @evening).faces_door()
      } else {
        command.parse(line) is some(:mark(typed)) and typed == name
      }
  }

  // Going back gives exactly the evening that was marked, or else changes nothing.
  claim if command.parse(line) is some(:back(name)) {
    identical(self, Game { ..old self, evening: (old @marks).get(name) else old @evening })
  }

  var page = Page()
  match command.parse(line) {
    some(typed) if typed.needs_open_evening() and @is_evening_over() => page.prose(evening_is_over)
    some(:say(number)) => @say(edit page, number)
    some(:menu) => @add_menu(edit page)
    some(:beliefs) => survey.list_beliefs(edit page, @evening.mind)
    some(:why(name)) => @ask_why(edit page, name)
    some(:look(name)) => @look(edit page, name)
    some(:praise(name)) => @praise(edit page, name)
    some(:goodnight) => {
      page.prose("You say that it's getting late. \"Mind the third step,\" says Lyle.")
      @evening.end()
      note_ending(edit @found, @evening)
      @add_what_follows(edit page)
    }
    some(:hint) => {
      advice = hints.next(@evening).words(@evening.offers())
      page.prose("Dot's voice comes down the stairs. {advice}")
    }
    some(:mark(name)) => if is_mark_name(name) and name != door_mark {
      @set_mark(edit page, name)
    } else {
      page.prose("A mark needs one name of 1 to 20 letters or digits, other than door.")
    }
    some(:back(name)) => @go_back(edit page, name)
    some(:restart) => {
      @evening = Evening()
      page = @opening()
    }
    some(:endings) => @list_endings(edit page)
    some(:clue(number)) => add_clue(edit page, number)
    some(:help) => add_help(edit page)
    some(:quit) => {
      page.prose("You remember something in the oven.")
      @has_quit = true
    }
    none => page.prose("Lyle waits politely for that to turn into something. (Try: help)")
  }

  page
}

fn Game.say(edit self, edit page: Page, number: Int) {
  offers = @evening.offers()
  if 1 <= number <= offers.size {
    remark = offers[number - 1]
    had_faced_door = @evening.faces_door()

    // allow(slow-guard): it runs once for each line typed, over a few dozen reasons.
    sacrifices = @evening.say(remark)
    note_ending(edit @found, @evening)
    narration.tell(edit page, remark, sacrifices, @evening)
    if @evening.faces_door() and not had_faced_door and not @is_evening_over() {
      @set_mark(edit page, door_mark)
    }
  } else {
    page.prose("That isn't one of the things on the tip of your tongue.")
  }

  @add_what_follows(edit page)
}

fn note_ending(edit found: Set<Ending>, evening: Evening) {
  if evening.ending is some(ending) { found.add(ending) }
}

// After a remark or a goodnight comes either the menu or an ending.
fn Game.add_what_follows(self, edit page: Page) {
  ending = @evening.ending else return @add_menu(edit page)
  narration.tell_ending(edit page, ending)
  page.prose(evening_is_over)
}

fn Game.add_menu(self, edit page: Page) {
  offers = @evening.offers()
  page.prose(
    if offers.is_empty() { "You can't think of anything to say." } else { "You could say:" }
  )
  for at, remark in offers {
    number = "{at + 1}.".pad_start(4)
    page.item("{number} {remark.move.label().pad_end(17)}", remark.line)
  }

  page.prose("(Type a number, or: beliefs, why NAME, look, hint, goodnight, help)")
}

fn Game.look(edit self, edit page: Page, name: Str) {
  thing = Thing.from_name(name) else {
    things = Thing.all.map(each => each.name).join(", ")
    page.prose("The basement is mostly boat. You could look at: {things}.")
    return
  }

  offered = @evening.offers().size
  @evening.look(thing)
  page.prose(thing.sight)
  if @evening.offers().size > offered {
    page.prose("That gives you something to say.")
    @add_menu(edit page)
  }
}

fn Game.ask_why(self, edit page: Page, name: Str) {
  if Belief.from_name(name) is some(belief) and @evening.mind.has_ever_held(belief) {
    survey.explain(edit page, @evening.mind, belief)
  } else {
    page.prose("\"Why what?\" (Use a name from the list of beliefs, as in: why tape)")
  }
}

fn Game.praise(edit self, edit page: Page, name: Str) {
  if @evening.compliment is not none {
    page.prose("You've paid your compliment. Another would make him suspicious.")
  } else if Belief.from_name(name) is some(belief) and @evening.takes_compliment(belief) {
    @evening.praise(belief)
    narration.tell_compliment(edit page, belief, @evening)
  } else {
    page.prose("Lyle lets that one go by. You still have your compliment.")
  }
}

fn is_mark_name(name: Str) -> Bool {
  1 <= name.size <= 20 and name.bytes.all(byte => byte is 'a'..='z' | '0'..='9')
}

fn Game.set_mark(edit self, edit page: Page, name: Str) {
  proved require @evening.ending is none

  @marks[name] = @evening
  page.prose("Marked: {name}. (To return, type: back {name})")
}

fn Game.go_back(edit self, edit page: Page, name: Str) {
  if @marks.get(name) is some(marked) {
    @evening = marked
    page.prose("Back at {name}. Lyle hasn't heard the rest.")
    @add_menu(edit page)
  } else if @marks.is_empty() {
    page.prose("You have no marks to go back to.")
  } else {
    page.prose("You could go back to: {@marks.keys().sorted().join(", ")}.")
  }
}

fn Game.list_endings(self, edit page: Page) {
  page.prose("Endings found: {@found.size} of {Ending.all.size}. (For a nudge, type: clue NUMBER)")
  for at, ending in Ending.all {
    page.item("{at + 1}. ".pad_start(5), if @found.has(ending) { ending.title } else { "?" })
  }
}

fn add_clue(edit page: Page, asked_for: Int?) {
  if asked_for is some(number) and 1 <= number <= Ending.all.size {
    page.prose("Dot's voice comes down the stairs. \"{clues.clue(Ending.all[number - 1])}\"")
  } else {
    page.prose("Dot has clues for endings 1 to {Ending.all.size}.")
  }
}

fn add_help(edit page: Page) {
  page.prose("Help Lyle face the door. You can type:")
  for (words, meaning) in commands { page.item("  {words.pad_end(12)}", meaning) }

  page.prose(
    "Full stops, question marks and exclamation marks at the end of a command are ignored."
  )
  page.prose("Each thing that you could say is labeled with what it does:")
  for (label, meaning) in labels { page.item("  {label.pad_end(12)}", meaning) }
}
