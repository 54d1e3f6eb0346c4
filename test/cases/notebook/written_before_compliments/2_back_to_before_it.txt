
IT WILL FIT SOMEHOW

Lyle is right where you left him.

You could say:
  1. restore neighbor I brought your ladder back, by the way. I oiled the
                      hinges.
  2. restore wall     You don't have to lose that wall, Lyle. Nobody's
                      making you.
  3. end the evening  The wall, then.

(Type a number, or: beliefs, why NAME, look, hint, goodnight, help)

> why house

"It's what I've always liked about them."

  Belief:     A house stays where you put it.
  Cherished:  53
  Reason:     experience
  Clash:      he knows he can't keep all of stuck, float, wall, whole,
              house, dry

> praise dance

You've paid your compliment. Another would make him suspicious.

> back beam

Back at beam. Lyle hasn't heard the rest.

You could say:
  1. restore neighbor I brought your ladder back, by the way. I oiled the
                      hinges.
  2. confront         She can't use the door, and she's going to float. So
                      what gives?

(Type a number, or: beliefs, why NAME, look, hint, goodnight, help)

> 2

You say, "She can't use the door, and she's going to float. So what gives?"

You go through it with him. If the wall stays up and the house stays put and
she stays in one piece, then she stays here. And if she stays here, and the
water stays out there...

"Yes, yes," says Lyle. "I'm ahead of you." He takes both pencils from behind
his ears.

  | Weighs:      dry 36, house 43, wall 48, whole 61, float 87, stuck 98
  | Drops:       Water belongs outdoors. (dry 36)

"We've been looking at it backwards," says Lyle. "Why take the boat to the
water?" He is eyeing the hose. "She only draws two feet."

You could say:
  1. restore neighbor I brought your ladder back, by the way. I oiled the
                      hinges.
  2. restore dry      Aren't those Dot's peaches on the bottom shelf? All
                      sixty jars?
  3. end the evening  I'll get the hose.

(Type a number, or: beliefs, why NAME, look, hint, goodnight, help)

> 2

You say, "Aren't those Dot's peaches on the bottom shelf? All sixty jars?"

"They'd be sealed," he says. You point out that the labels wouldn't. He
pictures a winter of not knowing whether it's peaches or beets, and who
would be blamed.

  | Takes back:  Water belongs outdoors. (dry 89)

Then he stops. He has seen where this goes, and he doesn't need it laid out
twice.

  | Weighs:      house 43, wall 48, whole 61, float 87, dry 89, stuck 98
  | Drops:       A house stays where you put it. (house 43)

"It isn't the boat that's in the wrong place," says Lyle. "It's the house."
He has a catalog of jacks. He seems to have had it for some time.

You could say:
  1. restore neighbor I brought your ladder back, by the way. I oiled the
                      hinges.
  2. restore house    There are wrens nesting over your porch light. Who's
                      going to tell them?
  3. end the evening  How many jacks would we need?

(Type a number, or: beliefs, why NAME, look, hint, goodnight, help)

> praise house

Lyle lets that one go by. You still have your compliment.

> praise stuck

You say something nice about it. Lyle turns pink and finds a pencil.

  | Up by 10:    She is not going out that door. (stuck 108)

