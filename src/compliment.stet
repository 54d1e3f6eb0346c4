// Which compliments he takes. He lets one go by if it could ever make him break his rules.
import ./beliefs { Belief }
import ./evening { Evening }
import ./script/dot
import ./ties

pub fn would_take(evening: Evening, belief: Belief) -> Bool {
  claim if result { evening.can_praise(belief) }

  // The cat is the only belief that he holds and may not be praised for.
  claim if evening.can_praise(belief) and belief != :cat { result }

  // What he takes never makes a tie there and then.
  claim if result {
    every other: Belief {
      other == belief
        or not evening.mind.has_ever_held(other)
        or evening.mind.exact_worth(other) != evening.mind.exact_worth(belief) + 10
    }
  }

  if not evening.can_praise(belief) or shuts_the_door(evening, belief) { return false }
  var imagined = copy evening
  imagined.praise(belief)
  not ties.can_arise(imagined, belief)
}

// A praised cat outweighs the soft boat, so he would never get oak back, and every argument about
// the door needs oak but Dot's. slow/every_compliment.stet shows that there's no other such trap.
pub fn shuts_the_door(evening: Evening, belief: Belief) -> Bool {
  belief == :cat and not evening.faces_door() and not evening.meets(dot.can_be_asked)
}
