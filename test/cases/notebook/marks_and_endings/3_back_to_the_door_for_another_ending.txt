
IT WILL FIT SOMEHOW

Lyle is right where you left him.

The evening is over. (Type: restart, back NAME, endings, quit)

> back

You could go back to: door.

> back door

Back at door. Lyle hasn't heard the rest.

You could say:
  1. restore neighbor I brought your ladder back, by the way. I oiled the
                      hinges.
  2. confront         She can't use the door, and she's going to float. So
                      what gives?

(Type a number, or: beliefs, why NAME, look, hint, goodnight, help)

> look wall

Concrete block, with the back yard sloping away on the other side. Every
joint is the same to a hair. Near the door, one block has two handprints in
it, a large and a small. Above them a steel beam runs along ten feet of
wall, for no reason that you can see.

That gives you something to say.

You could say:
  1. restore neighbor I brought your ladder back, by the way. I oiled the
                      hinges.
  2. confront         She can't use the door, and she's going to float. So
                      what gives?
  3. ease wall        Why would your dad put a ten-foot beam over a
                      three-foot door?

(Type a number, or: beliefs, why NAME, look, hint, goodnight, help)

> 3

You say, "Why would your dad put a ten-foot beam over a three-foot door?"

"He overbuilt. He..." Lyle gets the flashlight. The blocks under the beam
aren't toothed into the rest. They never have been. It's a doorway, ten feet
wide, filled in as neatly as a drawer.

There is carpenter's pencil on the steel, and he has to stand on a bucket to
read it. It says: FOR WHEN L. BUILDS SOMETHING.

"I was six," says Lyle, from the bucket. "I'd made one birdhouse. It
wouldn't go out the window."

  | Down by 26:  Dad's wall stays up. (wall 48)

You could say:
  1. restore neighbor I brought your ladder back, by the way. I oiled the
                      hinges.
  2. confront         She can't use the door, and she's going to float. So
                      what gives?

(Type a number, or: beliefs, why NAME, look, hint, goodnight, help)

> 2

You say, "She can't use the door, and she's going to float. So what gives?"

You go through it with him. If the wall stays up and the house stays put and
she stays in one piece, then she stays here. And if she stays here, and the
water stays out there...

"Yes, yes," says Lyle. "I'm ahead of you." He takes both pencils from behind
his ears.

  | Weighs:      dry 36, house 43, wall 48, whole 61, float 87, stuck 98
  | Drops:       Water belongs outdoors. (dry 36)

"We've been looking at it backwards," says Lyle. "Why take the boat to the
water?" He is eyeing the hose. "She only draws two feet."

You could say:
  1. restore neighbor I brought your ladder back, by the way. I oiled the
                      hinges.
  2. restore dry      Aren't those Dot's peaches on the bottom shelf? All
                      sixty jars?
  3. end the evening  I'll get the hose.

(Type a number, or: beliefs, why NAME, look, hint, goodnight, help)

> 2

You say, "Aren't those Dot's peaches on the bottom shelf? All sixty jars?"

"They'd be sealed," he says. You point out that the labels wouldn't. He
pictures a winter of not knowing whether it's peaches or beets, and who
would be blamed.

  | Takes back:  Water belongs outdoors. (dry 89)

Then he stops. He has seen where this goes, and he doesn't need it laid out
twice.

  | Weighs:      house 43, wall 48, whole 61, float 87, dry 89, stuck 98
  | Drops:       A house stays where you put it. (house 43)

"It isn't the boat that's in the wrong place," says Lyle. "It's the house."
He has a catalog of jacks. He seems to have had it for some time.

You could say:
  1. restore neighbor I brought your ladder back, by the way. I oiled the
                      hinges.
  2. restore house    There are wrens nesting over your porch light. Who's
                      going to tell them?
  3. end the evening  How many jacks would we need?

(Type a number, or: beliefs, why NAME, look, hint, goodnight, help)

> 2

You say, "There are wrens nesting over your porch light. Who's going to tell
them?"

"They'd come home and it would be nine feet higher." He puts down the jack
catalog. "No. You can't do that to a person."

  | Takes back:  A house stays where you put it. (house 91)

Then he stops. He has seen where this goes, and he doesn't need it laid out
twice.

  | Weighs:      wall 48, whole 61, float 87, dry 89, house 91, stuck 98
  | Drops:       Dad's wall stays up. (wall 48)

Lyle walks over and lays his hand on the wall, on top of the larger
handprint. It's about the same size now. "It'll have to be you, then," he
says.

You could say:
  1. restore neighbor I brought your ladder back, by the way. I oiled the
                      hinges.
  2. restore wall     You don't have to lose that wall, Lyle. Nobody's
                      making you.
  3. end the evening  The wall, then.

(Type a number, or: beliefs, why NAME, look, hint, goodnight, help)

> 3

You say, "The wall, then."

"The wall," says Lyle.

* * *

The blocks come out like books off a shelf. His father had mixed that mortar
weak, sixty-five years ago, and never said a word about it.

The whole street turns out on Saturday. Ray brings rollers, and says nothing
at all, which he must have practiced. The Eventually goes under the beam
with sixteen inches clear on either side. Lyle measures it twice.

She floats dead level. There are sandwiches, and Dot is radiantly seasick.
The block with the handprints goes along as ballast, and on Monday after
supper there's a knock, and it's Lyle, come to have a look at your porch.

THE END: For When L. Builds Something (ending 11 of 13)

The evening is over. (Type: restart, back NAME, endings, quit)

> endings

Endings found: 2 of 13. (For a nudge, type: clue NUMBER)
  1. ?
  2. ?
  3. ?
  4. ?
  5. ?
  6. Inland Waters
  7. ?
  8. ?
  9. ?
 10. ?
 11. For When L. Builds Something
 12. ?
 13. ?

> quit

You remember something in the oven.

