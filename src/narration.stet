// Tells the player what came of a line. Lyle's side is in prose, and the bookkeeping is in the
// margin.
import ./basement { Thing }
import ./beliefs { Belief }
import ./endings { Ending }
import ./evening { Evening, Sacrifice, compliment_worth }
import ./lyle
import ./menu
import ./mind { Mind }
import ./page { Page }
import ./remark { Move, Remark }

pub const not_a_command = "Lyle waits politely for that to turn into something. (Try: help)"
pub const not_on_offer = "That isn't one of the things on the tip of your tongue."
pub const more_to_say = "That gives you something to say."
pub const goodnight = "You say that it's getting late. \"Mind the third step,\" says Lyle."
pub const quitting = "You remember something in the oven."

pub fn tell(edit page: Page, remark: Remark, sacrifices: [Sacrifice], after: Evening) {
  page.prose("You say, \"{remark.line}\"")
  page.prose(remark.reply)
  tell_move(edit page, remark.move, after.mind)
  for at, sacrifice in sacrifices {
    if at > 0 {
      page.prose("He checks. The contradiction is still there. He rolls up his sleeves.")
    } else if remark.move is not :contradiction(_) {
      page.prose(
        "Then he stops. He has seen where this goes, and he doesn't need it laid out twice."
      )
    }

    tell_sacrifice(edit page, sacrifice, after.mind)
  }
}

pub fn tell_compliment(edit page: Page, belief: Belief, after: Evening) {
  page.prose("You say something nice about it. Lyle turns pink and finds a pencil.")
  tell_move(edit page, :strengthen(belief, compliment_worth), after.mind)
}

pub fn refuse_compliment(edit page: Page, evening: Evening) {
  if evening.compliment is none {
    page.prose("Lyle lets that one go by. You still have your compliment.")
  } else {
    page.prose("You've paid your compliment. Another would make him suspicious.")
  }
}

pub fn list_things(edit page: Page) {
  things = Thing.all.map(thing => thing.name).join(", ")
  page.prose("The basement is mostly boat. You could look at: {things}.")
}

// After a remark or a goodnight comes the ending, if there is one, and what can be typed next.
pub fn tell_what_follows(edit page: Page, evening: Evening) {
  if evening.ending is some(ending) { tell_ending(edit page, ending) }
  menu.add(edit page, evening)
}

fn tell_ending(edit page: Page, ending: Ending) {
  page.prose("* * *")
  page.prose(ending.story())
  page.prose("THE END: {ending.title} (ending {Int(ending) + 1} of {Ending.all.size})")
}

fn tell_move(edit page: Page, move: Move, mind: Mind) {
  (label, belief): (Text, Belief) = match move {
    :consequence(reason) => ("Concludes", reason.belief)
    :new_reason(reason, _) => ("Takes back", reason.belief)
    :strengthen(belief, amount) => ("Up by {amount}", belief)
    :ease(belief, amount) => ("Down by {amount}", belief)
    :contradiction(_) | :agree => return
  }

  page.gap()
  note(edit page, label, mind, belief)
}

fn tell_sacrifice(edit page: Page, sacrifice: Sacrifice, mind: Mind) {
  revision = sacrifice.revision
  scales = revision.weighed
    .sorted_by(belief => mind.rank(belief))
    .map(belief => "{belief.name} {mind.worth(belief)}")

  page.gap()
  page.item(margin("Weighs"), scales.join(", "))
  note(edit page, "Drops", mind, revision.dropped)
  for belief in revision.fallen { note(edit page, "With it", mind, belief) }
  for belief in revision.spared {
    page.item(margin("Keeps"), "{belief.statement} ({belief.name} has other support)")
  }

  if sacrifice.theory is some(theory) { note(edit page, "Takes up", mind, theory) }
  page.prose(
    if sacrifice.is_repeat { lyle.second_farewell } else { lyle.farewell(revision.dropped) }
  )
}

fn note(edit page: Page, label: Str, mind: Mind, belief: Belief) {
  page.item(margin(label), "{belief.statement} ({belief.name} {mind.worth(belief)})")
}

fn margin(label: Str) -> Text { "  | {label}:".pad_end(17) }
