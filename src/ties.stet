// Looks ahead from a compliment, for any way of going on that leaves two beliefs cherished equally.
// The script has no ties of its own, so one of the two would be the praised belief.
import ./basement { Thing }
import ./beliefs { Belief }
import ./evening { Evening }
import ./lyle
import ./mind { Mind }
import ./remark { Remark }
import ./script

// Whether there's a tie with `praised` now, or after any remarks that could still be made.
pub fn can_arise(evening: Evening, praised: Belief) -> Bool {
  claim if shares_its_worth(evening.mind, praised) { result }

  var imagined = copy evening, visited = Set<Position>()

  // Looking can be done at any time, and only adds to what's on offer.
  for thing in Thing.all { imagined.look(thing) }
  search(imagined, praised, Belief.all.filter(belief => belief != praised), edit visited)
}

// `candidates` has every belief that hasn't been ruled out on the way here.
fn search(
  evening: Evening,
  praised: Belief,
  candidates: [Belief],
  edit visited: Set<Position>,
) -> Bool {
  claim if shares_its_worth(evening.mind, praised) { result }

  if is_tied(evening.mind, praised) { return true }
  if not visited.add(Position.of(evening)) { return false }
  rivals = possible_rivals(evening, praised, candidates)
  if rivals.is_empty() { return false }

  for remark in evening.offers() {
    var next = copy evening

    // allow(slow-guard): it's small beside the copy.
    _ = next.say(remark)
    if search(next, praised, rivals, edit visited) { return true }
  }

  false
}

// A dropped belief counts, since the player is still shown its worth.
pub fn is_tied(mind: Mind, praised: Belief) -> Bool {
  claim result == shares_its_worth(mind, praised)

  worth = mind.worth(praised)
  Belief.all.any(other => {
    other != praised and mind.worth(other) == worth and mind.has_ever_held(other)
  })
}

spec fn shares_its_worth(mind: Mind, belief: Belief) -> Bool {
  any other in Belief.all {
    other != belief
      and mind.exact_worth(other) == mind.exact_worth(belief)
      and mind.has_ever_held(other)
  }
}

// Two evenings at the same position differ only in the order that things happened in.
data Position { said: List<Bool>, standing: List<Bool>, held: List<Bool> }

fn Position.of(evening: Evening) -> Position {
  mind = evening.mind
  Position {
    said: script.remarks.map(remark => evening.said.has(remark.line)),
    standing: script.remarks.map(remark => {
      remark.move is :consequence(reason) | :new_reason(reason, _) and mind.standing.has(reason)
    }),
    held: Belief.all.map(belief => mind.holds(belief)),
  }
}

// The rest only saves time, as there are hundreds of thousands of positions. It goes by the figures
// alone, and may keep a belief that can't really tie, but must never rule out one that can.
fn possible_rivals(evening: Evening, praised: Belief, candidates: [Belief]) -> List<Belief> {
  worths = possible_worths(evening, praised)
  candidates.filter(other => {
    possible_worths(evening, other).any(worth => worths.has(worth)) and may_come_up(evening, other)
  })
}

fn possible_worths(evening: Evening, belief: Belief) -> List<Int> {
  var worths: List<Int> = [evening.mind.worth(belief)]
  for remark in script.remarks {
    if remark.move.shift() is some((shifted, amount))
        and shifted == belief
        and may_be_said(evening, remark) {
      worths += worths.map(worth => worth + amount)
    }
  }

  worths
}

// Whether he has held the belief, or may yet.
fn may_come_up(evening: Evening, belief: Belief) -> Bool {
  evening.mind.has_ever_held(belief)
    or (lyle.is_theory(belief) and not evening.faces_door())
    or script.remarks.any(remark => {
      remark.move is :consequence(reason)
        and reason.belief == belief
        and may_be_said(evening, remark)
        and reason.premises.all(premise => may_come_up(evening, premise))
    })
}

fn may_be_said(evening: Evening, remark: Remark) -> Bool {
  if evening.said.has(remark.line) { return false }
  if not evening.faces_door() or remark.needs.has(:believes(:stuck)) { return true }

  // Past the door, he drops only plans and theories, so nothing else can come to need a new reason.
  not remark.needs.has(:believes(:fit))
    and not (remark.move is :new_reason(reason, _) and evening.mind.holds(reason.belief))
}
