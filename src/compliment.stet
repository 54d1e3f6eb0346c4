// Which compliments he takes. He lets one go by if it could ever make him break his rules.
import ./beliefs { Belief }
import ./evening { Evening }
import ./script/dot
import ./ties

pub fn would_take(evening: Evening, belief: Belief) -> Bool {
  if not evening.can_praise(belief) or shuts_the_door(evening, belief) { return false }
  var imagined = copy evening
  imagined.praise(belief)
  not ties.can_arise(imagined, belief)
}

// A praised cat outweighs the soft boat, so he would never get oak back, and every argument about
// the door needs oak but Dot's. slow/every_compliment.stet shows that there's no other such trap.
pub fn shuts_the_door(evening: Evening, belief: Belief) -> Bool {
  belief == :cat and not evening.faces_door() and not evening.meets(dot.can_be_asked)
}
