// Plays whole games by typing lines, and compares each page with what the model says happened.
import random
import ./basement { Thing }
import ./beliefs { Belief }
import ./endings { Ending }
import ./game { Game }
import ./greeting
import ./lyle
import ./model_evening { ModelEvening, Turn }
import ./page { Page }
import ./remark { Remark }
import ./script
import ./typing { squeezed }

// Returns each block of notes in the margin. Its notes are sorted, since no rule orders them.
fn margins(page: Page) -> List<List<Text>> {
  page.lines
    .split_where(line => line.is_empty())
    .filter(block => block.first() is some(line) and line.starts_with("  | "))
    .map(block => {
      squeezed(block).split('|').list()[1..].map(note => "{note.trim()}").sorted()
    })
}

fn note(model: ModelEvening, label: Str, belief: Belief) -> Text {
  "{label}: {belief.statement} ({belief.name} {model.worth(belief)})"
}

fn expected_margins(model: ModelEvening, remark: Remark, turns: [Turn]) -> List<List<Text>> {
  var blocks: List<List<Text>> = match remark.move {
    :consequence(reason) => [[note(model, "Concludes", reason.belief)]]
    :new_reason(reason, _) => [[note(model, "Takes back", reason.belief)]]
    :strengthen(belief, amount) => [[note(model, "Up by {amount}", belief)]]
    :ease(belief, amount) => [[note(model, "Down by {amount}", belief)]]
    :contradiction(_) | :agree => []
  }

  for turn in turns {
    drop = turn.drop
    scales = drop.involved.keys()
      .sorted_by(belief => model.mind.half_points(belief))
      .map(belief => "{belief.name} {model.worth(belief)}")

    var notes: List<Text> = ["Weighs: {scales.join(", ")}", note(model, "Drops", drop.dropped)]
    notes += drop.fallen.map(belief => note(model, "With it", belief))
    notes += drop.spared.map(kept => "Keeps: {kept.statement} ({kept.name} has other support)")
    if turn.theory is some(theory) { notes.push(note(model, "Takes up", theory)) }
    blocks.push(notes.sorted())
  }

  blocks
}

fn check_remark(page: Page, model: ModelEvening, remark: Remark, turns: [Turn]) {
  expect margins(page) == expected_margins(model, remark, turns)

  told = squeezed(page.lines)
  expect told.starts_with(squeezed(["You say, \"{remark.line}\"", remark.reply]))
  expect told.count("The contradiction is still there") == max(turns.size - 1, 0)
  expect told.contains("he doesn't need it laid out twice")
    == (remark.move is not :contradiction(_) and not turns.is_empty())

  expect told.count(lyle.second_farewell) == turns.count(turn => turn.is_repeat)
  for turn in turns {
    expect turn.is_repeat or told.contains(lyle.farewell(turn.drop.dropped))
  }
}

fn label(remark: Remark) -> Text {
  match remark.move {
    :consequence(reason) => "follow {reason.premises[0].name}"
    :contradiction(_) => "confront"
    :strengthen(belief, _) => "strengthen {belief.name}"
    :ease(belief, _) => "ease {belief.name}"
    :new_reason(reason, _) => "restore {reason.belief.name}"
    :agree => "end the evening"
  }
}

fn check_menu(page: Page, menu: [Remark]) {
  var lines: List<Text> = ["You could say:"]
  for at, remark in menu { lines.push("{at + 1}. {label(remark)} {remark.line}") }
  lines.push("(Type a number, or: beliefs, why NAME, look, hint, goodnight, help)")
  expect squeezed(page.lines).ends_with(squeezed(lines))
}

fn check_ending(page: Page, ending: Ending) {
  last_words = "THE END: {ending.title} (ending {Int(ending) + 1} of 13)"
  over = "The evening is over. (Type: restart, back NAME, endings, quit)"
  expect squeezed(page.lines).ends_with(squeezed(["* * *", ending.story(), last_words, over]))
}

fn expected_list(model: ModelEvening) -> Text {
  var lines: List<Text> = ["What Lyle believes, dearest first:"]
  lines += rows(model, model.mind.believed())
  if not model.lost().is_empty() {
    lines.push("What he has dropped:")
    lines += rows(model, model.lost())
  }

  squeezed(lines)
}

fn rows(model: ModelEvening, beliefs: Set<Belief>) -> List<Text> {
  beliefs.keys().sorted_by(belief => -model.mind.half_points(belief)).map(belief => {
    supports = model.mind.arguments
      .filter(reason => reason.belief == belief and reason.premises.size > 0)
      .map(reason => names(reason.premises, " + "))

    basis = if supports.is_empty() { "" } else { "(from {supports.join(", or ")})" }
    "{model.worth(belief)} {belief.name} {belief.statement} {basis}"
  })
}

fn names(beliefs: [Belief], separator: Str = ", ") -> Text {
  beliefs.map(belief => belief.name).join(separator)
}

fn expected_explanation(model: ModelEvening, belief: Belief) -> Text {
  if model.lost().has(belief) {
    return "He has dropped \"{belief.statement}\" It would take a new reason to bring it back."
  }

  if not model.mind.believed().has(belief) {
    return "\"Why what?\" (Use a name from the list of beliefs, as in: why tape)"
  }

  var lines: List<Text> = [
    lyle.defense(belief),
    "Belief: {belief.statement}",
    "Cherished: {model.worth(belief)}",
  ]

  var resting = List<Belief>()
  for reason in model.mind.arguments {
    if reason.premises.has(belief) { resting.push_unique(reason.belief) }
    if reason.belief != belief { continue }
    lines.push("Reason: {reason.grounds}")
    if reason.premises.size > 0 { lines.push("(needs {names(reason.premises)})") }
  }

  if resting.size > 0 { lines.push("Holds up: {names(resting)}") }
  for clash in model.mind.clashes {
    if clash.has(belief) {
      lines.push("Clash: he knows he can't keep all of {names(clash)}")
    }
  }

  squeezed(lines)
}

// One game, and the model beside it.
type Session { game: Game = Game(), model: ModelEvening = ModelEvening {} }

fn Session.say(edit self, at: Int) {
  remark = @model.menu()[at]
  page = @game.respond("{at + 1}")
  turns = @model.say(remark)
  check_remark(page, @model, remark, turns)
  expect @game.is_evening_over() == @model.is_over
  if @model.is_over { check_ending(page, @model.ending()) } else { check_menu(page, @model.menu()) }
}

fn Session.look(edit self, thing: Thing) {
  offered = @model.menu().size
  @model.seen.push(thing)
  page = @game.respond("look {thing.name}")
  if @model.menu().size > offered {
    expect squeezed(page.lines).starts_with(thing.sight)
    check_menu(page, @model.menu())
  } else {
    expect squeezed(page.lines) == thing.sight
  }
}

fn Session.praise(edit self, belief: Belief) {
  before = copy @game
  told = squeezed(@game.respond("praise {belief.name}").lines)
  if @model.mind.praised is not none {
    expect told == "You've paid your compliment. Another would make him suspicious."
    expect @game == before
  } else if not @model.takes_compliment(belief) {
    expect told == "Lyle lets that one go by. You still have your compliment."
    expect @game == before
  } else {
    @model.mind.praise(belief)
    expect told
      == "You say something nice about it. Lyle turns pink and finds a pencil. "
        + "| {note(@model, "Up by 10", belief)}"
  }
}

fn Session.ask_about_everything(edit self) {
  expect squeezed(@game.respond("beliefs").lines) == expected_list(@model)
  for belief in Belief.all {
    expect squeezed(@game.respond("why {belief.name}").lines)
      == expected_explanation(@model, belief)
  }
}

// She names something that can be typed and gets somewhere, unless he already has a plan.
fn Session.ask_for_hint(edit self) {
  told = squeezed(@game.respond("hint").lines)
  menu = @model.menu()
  var imagined = copy @model
  if told.cut_text("(Try: look ") is (_, some(rest)) {
    imagined.seen.push(Thing.from_name(rest.trim_suffix(")")) else panic("no such thing: {rest}"))
    expect imagined.menu().size > menu.size
  } else if told.cut_text("(Try ") is (_, some(rest)) {
    remark = menu[(rest.cut(':').0.to_int() else panic("no number: {rest}")) - 1]
    _ = imagined.say(remark)
    expect rest.ends_with("\"{remark.line}\")") and not imagined.is_over
  } else {
    expect told.contains("It's a plan")
    expect @model.lost().has(:fit) and menu.any(remark => remark.move is :agree)
  }
}

// What a random evening got as far as.
data Reached { lines: Set<Text> = Set(), endings: Set<Ending> = Set() }

// At each turn it also tries every way to end the evening, and then carries on without. After
// `plain_turns`, if that's given, it tries a compliment at each turn too.
fn play_at_random(seed: u32, blind_turns: Int, edit reached: Reached, plain_turns: Int? = none) {
  var session = Session {}, rng = random.new(seed), turn = 0
  check_menu(greeting.opening(session.game.evening), session.model.menu())
  loop {
    turn += 1
    if turn > blind_turns { session.look(Thing.all[rng.below(Thing.all.size)]) }
    if plain_turns is some(last) and turn > last {
      session.praise(Belief.all[rng.below(Belief.all.size)])
    }

    expect session.model.has_only_praised_ties()
    session.ask_about_everything()
    session.ask_for_hint()

    var leaving = copy session.game
    check_ending(leaving.respond("goodnight"), session.model.ending())
    expect leaving.is_evening_over()
    reached.endings.add(session.model.ending())

    var harmless = List<Int>()
    for at, remark in session.model.menu() {
      var imagined = copy session.model
      _ = imagined.say(remark)
      if imagined.is_over {
        var finished = copy session
        finished.say(at)
        reached.lines.add(remark.line)
        reached.endings.add(imagined.ending())
      } else {
        harmless.push(at)
      }
    }

    if rng.choice(harmless) is some(at) {
      reached.lines.add(session.model.menu()[at].line)
      session.say(at)
    } else if Set.of(session.model.seen).size == Thing.all.size {
      expect session.model.lost().has(:fit)
      return
    }
  }
}

// A player who doesn't look around finds no comfort to give, and so does the most damage.
type BlindTurns = Int where 0 <= it <= 50
type PlainTurns = Int where 0 <= it <= 30

test "every page tells what the model says happened, with or without a compliment" (
  seed: u32,
  blind_turns: BlindTurns,
  plain_turns: PlainTurns,
) {
  var reached = Reached {}
  play_at_random(seed, blind_turns, edit reached)
  play_at_random(seed, blind_turns, edit reached, plain_turns)
}

test "the random evenings that are compared with the model get to every remark and every ending" {
  var reached = Reached {}
  for seed in 0..100 { play_at_random(u32(seed), seed / 2, edit reached) }
  expect script.remarks.map(remark => remark.line).filter(line => not reached.lines.has(line)) == []
  expect Ending.all.filter(ending => not reached.endings.has(ending)) == []
}
