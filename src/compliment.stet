// Which compliments he takes. He lets one go by only if it would keep him from facing the door.
import ./beliefs { Belief }
import ./evening { Evening }
import ./script/dot

pub fn would_take(evening: Evening, belief: Belief) -> Bool {
  claim if result { evening.can_praise(belief) }

  // The cat is the only belief that he holds and may not be praised for.
  claim if evening.can_praise(belief) and belief != :cat { result }

  evening.can_praise(belief) and not shuts_the_door(evening, belief)
}

// A praised cat outweighs the soft boat, so he would never get oak back, and every argument about
// the door needs oak but Dot's. slow/every_compliment.stet shows that there's no other such trap.
fn shuts_the_door(evening: Evening, belief: Belief) -> Bool {
  belief == :cat and not evening.faces_door() and not evening.meets(dot.can_be_asked)
}
