// Does what each typed line asks, and has other modules word the answer. It uses no ports.
import ./basement { Thing }
import ./beliefs { Belief }
import ./clues
import ./command { Command }
import ./endings { Ending }
import ./evening { Evening }
import ./greeting
import ./help
import ./hints
import ./marks { Marks }
import ./menu
import ./mind { forgets_nothing, gains_only_new_reasons }
import ./narration
import ./page { Page }
import ./progress
import ./survey

part promises

pub type Game {
  pub readonly evening: Evening,
  pub readonly marks: Marks = Marks(),
  pub readonly found: Set<Ending> = Set(),
  pub readonly has_quit: Bool = false,
}
  claim if @evening.ending is some(ending) { @found.has(ending) }

pub fn Game.new() -> Game { Game { evening: Evening() } }

// Puts a game back together. Returns none if no play could have left it with these parts.
pub fn Game.resume(
  take evening: Evening,
  take marked: Map<Text, Evening>,
  take found: Set<Ending>,
) -> Game? {
  if evening.ending is some(ending) and not found.has(ending) { return none }
  Game { marks: try Marks.resume(marked, evening), evening, found }
}

pub fn Game.is_evening_over(self) -> Bool { @evening.ending is not none }

pub fn Game.respond(edit self, line: Str) -> Page {
  // promises.stet says what each of these means.
  claim @keeps_lyles_rules(old self, command.parse(line))
  claim @changes_mind_only_by_talk(old self, command.parse(line))
  claim @charges_nothing_for_asking(old self, command.parse(line))
  claim @pays_compliment_if_taken(old self, command.parse(line))
  claim @leaves_compliment_otherwise(old self, command.parse(line))
  claim @adds_just_this_ending(old self)
  claim @loses_no_mark(old self)
  claim @sets_the_named_mark(old self, command.parse(line))
  claim @sets_the_door_mark(old self, command.parse(line))
  claim @moves_no_other_mark(old self, command.parse(line))
  claim @goes_back_exactly(old self, command.parse(line))

  var page = Page()
  match command.parse(line) {
    some(typed) if typed.needs_open_evening() and @is_evening_over() =>
      page.prose(menu.evening_is_over)
    some(:say(number)) => @say(edit page, number)
    some(:menu) => menu.add(edit page, @evening)
    some(:beliefs) => survey.list_beliefs(edit page, @evening.mind)
    some(:why(name)) => survey.answer_why(edit page, @evening.mind, name)
    some(:look(name)) => @look(edit page, name)
    some(:praise(name)) => @praise(edit page, name)
    some(:goodnight) => @say_goodnight(edit page)
    some(:hint) => hints.tell(edit page, @evening)
    some(:mark(name)) => @mark(edit page, name)
    some(:back(name)) => @go_back(edit page, name)
    some(:restart) => @restart(edit page)
    some(:endings) => progress.list_endings(edit page, @found)
    some(:clue(number)) => clues.tell(edit page, number)
    some(:help) => help.add(edit page)
    some(:quit) => @quit(edit page)
    none => page.prose(narration.not_a_command)
  }

  page
}

fn Game.say(edit self, edit page: Page, number: Int) {
  offers = @evening.offers()
  if 1 <= number <= offers.size {
    remark = offers[number - 1]
    had_faced_door = @evening.faces_door()

    // allow(slow-guard): it runs once for each line typed, over a few dozen reasons.
    sacrifices = @evening.say(remark)
    note_ending(edit @found, @evening)
    narration.tell(edit page, remark, sacrifices, @evening)
    if @marks.set_door_if_due(had_faced_door, @evening) {
      progress.tell_marked(edit page, marks.door)
    }
  } else {
    page.prose(narration.not_on_offer)
  }

  narration.tell_what_follows(edit page, @evening)
}

fn Game.say_goodnight(edit self, edit page: Page) {
  @evening.end()
  note_ending(edit @found, @evening)
  page.prose(narration.goodnight)
  narration.tell_what_follows(edit page, @evening)
}

fn note_ending(edit found: Set<Ending>, evening: Evening) {
  if evening.ending is some(ending) { found.add(ending) }
}

fn Game.look(edit self, edit page: Page, name: Str) {
  thing = Thing.from_name(name) else return narration.list_things(edit page)
  offered = @evening.offers().size
  @evening.look(thing)
  page.prose(thing.sight)
  if @evening.offers().size > offered {
    page.prose(narration.more_to_say)
    menu.add(edit page, @evening)
  }
}

fn Game.praise(edit self, edit page: Page, name: Str) {
  if Belief.from_name(name) is some(belief) and @evening.takes_compliment(belief) {
    @evening.praise(belief)
    narration.tell_compliment(edit page, belief, @evening)
  } else {
    narration.refuse_compliment(edit page, @evening)
  }
}

fn Game.mark(edit self, edit page: Page, name: Str) {
  proved require @evening.ending is none

  if @marks.set_by_player(name, @evening) {
    progress.tell_marked(edit page, name)
  } else {
    progress.refuse_mark_name(edit page)
  }
}

fn Game.go_back(edit self, edit page: Page, name: Str) {
  if @marks.by_name.get(name) is some(marked) {
    @evening = marked
    progress.tell_back_at(edit page, name)
    menu.add(edit page, @evening)
  } else {
    progress.list_marks(edit page, @marks.by_name.keys())
  }
}

fn Game.restart(edit self, edit page: Page) {
  @evening = Evening()
  page = greeting.opening(@evening)
}

fn Game.quit(edit self, edit page: Page) {
  @has_quit = true
  page.prose(narration.quitting)
}
