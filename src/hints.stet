// Dot's advice, called down the stairs. She tries each step in her head before she suggests it.
import ./basement { Thing }
import ./evening { Evening }
import ./lyle
import ./page { Page }
import ./remark { Remark }

// `decide` means that there's a plan on the table, and the rest is a matter of taste. `accept`
// means that he can't be talked out of it.
pub type Hint = look(Thing) | say(Remark) | decide | accept

// Best first. A costly remark makes him drop something sensible, but some are needed to get on.
table Prospect {
  breakthrough
  groundwork
  argument
  costly
  unwise
}

pub fn next(evening: Evening) -> Hint {
  offers = evening.offers()
  best =
    offers.min_by(remark => Int(prospect(evening, remark))) else return look_or_judge_plan(evening)
  has_plan = evening.faces_door() and offers.any(remark => remark.move is :agree)
  match prospect(evening, best) {
    :breakthrough | :groundwork => :say(best)
    :unwise => look_or_judge_plan(evening)
    :costly if has_plan => look_or_judge_plan(evening)
    :argument | :costly => if telling_sight(evening) is some(thing) {
      :look(thing)
    } else {
      :say(best)
    }
  }
}

// With no remark to suggest, she points to a sight, or says whether his plan can still be changed.
fn look_or_judge_plan(evening: Evening) -> Hint {
  if telling_sight(evening) is some(thing) { return :look(thing) }
  if evening.offers().any(remark => wins_back(evening, remark)) { :decide } else { :accept }
}

// A belief that was eased may still be the cheapest after its new reason, and go again at once.
fn wins_back(evening: Evening, remark: Remark) -> Bool {
  :new_reason(reason, _) = remark.move else return false
  var imagined = copy evening

  // allow(slow-guard): it runs only when a hint is asked for, over a few dozen reasons.
  _ = imagined.say(remark)
  imagined.mind.holds(reason.belief)
}

// Returns a thing that would give the player something new to say.
fn telling_sight(evening: Evening) -> Thing? {
  Thing.all.first_where(thing => {
    var imagined = copy evening
    imagined.look(thing)
    imagined.offers().size > evening.offers().size
  })
}

fn prospect(evening: Evening, remark: Remark) -> Prospect {
  var imagined = copy evening

  // allow(slow-guard): it runs only when a hint is asked for, over a few dozen reasons.
  dropped = imagined.say(remark).map(sacrifice => sacrifice.revision.dropped)
  if imagined.ending is not none { return :unwise }
  if dropped.has(:fit) { return :breakthrough }
  if dropped.any(belief => not lyle.is_theory(belief)) { return :costly }
  match remark.move {
    :strengthen(:fit, _) | :agree => :unwise
    :consequence(reason) if evening.mind.holds(reason.belief) => :unwise
    :strengthen(_, _) | :ease(_, _) => :groundwork
    :consequence(_) | :contradiction(_) | :new_reason(_, _) => :argument
  }
}

pub fn tell(edit page: Page, evening: Evening) {
  page.prose("Dot's voice comes down the stairs. {next(evening).words(evening.offers())}")
}

// `offers` is the menu that the player has in front of them.
fn Hint.words(self, offers: [Remark]) -> Text {
  match self {
    :look(thing) =>
      "\"You might use your eyes, dear, since somebody should.\" (Try: look {thing.name})"
    :say(remark) => {
      at = offers.find(remark) else panic("she only suggests what's on offer")
      "\"{nudge(remark)}\" (Try {at + 1}: \"{remark.line}\")"
    }
    :decide => "\"It's a plan, I suppose. You can shake on it, or you can give him a reason not to, and he'll go on to the next thing he can spare.\""
    :accept => "\"It's a plan, I suppose, and there's no talking him out of it now. You may as well shake on it.\""
  }
}

fn nudge(remark: Remark) -> Str {
  match remark.move {
    :ease(_, _) => "It's never been about inches, you know."
    :strengthen(_, _) => "He only throws out what he doesn't care about. So make him care."
    :consequence(_) => "He'll follow anything, if you lay it down a step at a time."
    :contradiction(_) => "Put it to him. He can't leave a thing like that alone."
    :new_reason(_, _) => "He'd take it back if he had an excuse."
    :agree => "It's getting late."
  }
}
