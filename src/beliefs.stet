// Everything that Lyle believes, or can be brought to believe. The player types a case's name.

// `worth` is how much he cherishes the belief before anyone has talked to him about it.
pub table Belief | worth: Int | statement: Str {
  dance          | 99         | "Dot was a vision the night we met."
  fit            | 90         | "It will fit somehow."
  float          | 87         | "She is going to float."
  craft          | 84         | "She is the best work I ever did."
  bass           | 77         | "My bass was bigger than Ray's."
  wall           | 74         | "Dad's wall stays up."
  dot            | 72         | "Dot is never wrong."
  whole          | 61         | "A boat should be in one piece."
  house          | 43         | "A house stays where you put it."
  moose          | 39         | "There was a moose at the Dairy Queen."
  height         | 38         | "I am five foot eleven."
  dry            | 36         | "Water belongs outdoors."
  oak            | 33         | "Oak does not squash."
  sums           | 24         | "Arithmetic works."
  eyes           | 18         | "I can trust my own eyes."
  neighbor       | 12         | "My neighbor talks sense."
  tape           | 7          | "Tape measures tell the truth."
  inches         | 69         | "The boat is 88 inches and the door is 32."
  wider          | 68         | "The boat is wider than the door."
  verdict        | 96         | "It won't fit, dear."

  // The theories that he takes up in place of a belief, each followed by its consequence.
  fibs           | 14         | "Tape measures make things up."
  crooked        | 22         | "Her planks are all the wrong size."
  opinion        | 16         | "Which number is bigger is a matter of opinion."
  tie            | 23         | "Ray's bass was as big as mine."
  gloom          | 17         | "Nothing in a basement is how it looks."
  plain          | 26         | "Dot may have been a trick of the light."
  cat            | 19         | "A boat will squeeze through, like a cat."
  soft           | 27         | "I have built a soft boat."

  // What he is left with when he faces the door.
  stuck          | 98         | "She is not going out that door."
}

// There are only so many beliefs, which is why each of his trains of thought comes to an end.
pub proof fn one_fewer(was: fn(Belief) -> Bool, now: fn(Belief) -> Bool, gone: Belief) {
  require was(gone) and not now(gone), every belief: Belief { was(belief) or not now(belief) }
  claim Belief.all.count(now) < Belief.all.count(was)

  prove Belief.all.has(gone)

  fewer_of(Belief.all, was, now)
}

proof fn fewer_of(beliefs: [Belief], was: fn(Belief) -> Bool, now: fn(Belief) -> Bool) {
  require every belief in beliefs { was(belief) or not now(belief) }
  claim beliefs.count(now) <= beliefs.count(was)
  claim if any belief in beliefs { was(belief) and not now(belief) } {
    beliefs.count(now) < beliefs.count(was)
  }

  if beliefs.size > 0 { fewer_of(beliefs[..beliefs.size - 1], was, now) }
}
