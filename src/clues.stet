// Dot's nudge toward each ending. She never gives away its title.
import ./endings { Ending }
import ./page { Page }

pub fn tell(edit page: Page, asked_for: Int?) {
  if asked_for is some(number) and 1 <= number <= Ending.all.size {
    page.prose("Dot's voice comes down the stairs. \"{clue(Ending.all[number - 1])}\"")
  } else {
    page.prose("Dot has clues for endings 1 to {Ending.all.size}.")
  }
}

pub table clue(ending: Ending) -> Str {
  :somehow    => "You could always say goodnight before you've changed his mind about a thing. I do it most evenings."
  :consistent => "Let him give up his tape, his eyes and you, dear, and keep off the subject of cats. Go home while he still thinks she'll fit, and there's nothing left to put to him."
  :winch      => "If he thought more of his eyes than his oak, one good look might make him decide that she squeezes. You'd only have to go along with it."
  :cot        => "When even a second try has failed, call me to the stairs. Have him choose between us while getting her through that door is dearer to him than I am. I'd be interested to know."
  :thirty_two => "Get him to face that door, and then don't ask him what gives. Just say goodnight. I'll be up."
  :flood      => "Once he has faced the door, ask him what gives, and take the first thing he thinks of. I'll find my boots."
  :jacks      => "Once he has faced the door, ask him what gives. Put in a word for my peaches, and take the next thing he thinks of."
  :saw        => "When you've asked him what gives, speak up for my peaches and the wrens. Leave the beam and my cushion out of it, and it's the boat that gives next."
  :by_eye     => "Bring him to the door while he still doubts his tape or his arithmetic. Then ask what gives, and talk him out of things until he gets to the wall. Leave my cushion out of it."
  :blocks     => "Bring him to the door trusting his tape and his arithmetic. Ask what gives, and talk him out of things until he gets to the wall, with never a word about the beam or my cushion."
  :boat_door  => "Bring him to the door trusting his tape and his arithmetic. Have a good look at that wall, and ask about what's over it. Then ask what gives, and talk him out of things until he gets to it."
  :tarp       => "When you've asked him what gives, talk him out of everything, even the wall, until there's only the lake left to lose. Don't bring up the beam or my cushion."
  :best_room  => "Once he has faced the door, have a look at the stairs, and ask him who sits there. Then ask what gives, and talk him out of things until he gets to the lake."
}
