
IT WILL FIT SOMEHOW

Lyle is right where you left him.

You could say:
  1. restore neighbor I brought your ladder back, by the way. I oiled the
                      hinges.
  2. restore house    There are wrens nesting over your porch light. Who's
                      going to tell them?
  3. end the evening  How many jacks would we need?

(Type a number, or: beliefs, why NAME, look, hint, goodnight, help)

> praise whole

You've paid your compliment. Another would make him suspicious.

> why stuck

"I keep checking, and she keeps not going. It's almost restful."

  Belief:     She is not going out that door.
  Cherished:  108
  Reason:     it came to him when he dropped fit
  Clash:      he knows he can't keep all of stuck, float, wall, whole,
              house, dry

> back door

Back at door. Lyle hasn't heard the rest.

You could say:
  1. restore neighbor I brought your ladder back, by the way. I oiled the
                      hinges.
  2. confront         She can't use the door, and she's going to float. So
                      what gives?

(Type a number, or: beliefs, why NAME, look, hint, goodnight, help)

> why stuck

"I keep checking, and she keeps not going. It's almost restful."

  Belief:     She is not going out that door.
  Cherished:  98
  Reason:     it came to him when he dropped fit

> praise whole

You say something nice about it. Lyle turns pink and finds a pencil.

  | Up by 10:    A boat should be in one piece. (whole 71)

