
IT WILL FIT SOMEHOW

Dot from next door catches you at the mailbox. "He's put the last coat on,"
she says. "He wants to launch on Saturday. Would you go down and have a
word? I'd do it, but I have to live here."

So here you are in Lyle's basement, with Lyle, and a twenty-foot boat called
the Eventually. She took him eleven years and she is beautiful. Behind her
is a door, of the sort that you would use for a person.

Lyle spent thirty-one years with County Weights and Measures, and he cannot
abide a contradiction. Show him one and he will give up a belief on the
spot. It will be whichever one he can best spare.

"Come to see her off?" he says.

You could say:
  1. follow tape      Let's put a tape on her, and then on the door.
  2. follow eyes      Come stand by the furnace, and look at them both at
                      once.
  3. follow neighbor  Take it from me. She's wider than that door.
  4. strengthen tape  Tell me again about the time you caught the carpet
                      warehouse.
  5. strengthen sums  Whatever became of Miss Halvorsen?
  6. strengthen eyes  They say you could spot a short pound of butter from
                      across the store.
  7. strengthen oak   Where did you find oak like this?
  8. strengthen fit   If anyone can get her through there, Lyle, it's you.

(Type a number, or: beliefs, why NAME, look, hint, goodnight, help)

> clue 1

Dot's voice comes down the stairs. "You could always say goodnight before
you've changed his mind about a thing. I do it most evenings."

> clue 2

Dot's voice comes down the stairs. "Let him give up his tape, his eyes and
you, dear, and keep off the subject of cats. Go home while he still thinks
she'll fit, and there's nothing left to put to him."

> clue 3

Dot's voice comes down the stairs. "If he thought more of his eyes than his
oak, one good look might make him decide that she squeezes. You'd only have
to go along with it."

> clue 4

Dot's voice comes down the stairs. "When even a second try has failed, call
me to the stairs. Have him choose between us while getting her through that
door is dearer to him than I am. I'd be interested to know."

> clue 5

Dot's voice comes down the stairs. "Get him to face that door, and then
don't ask him what gives. Just say goodnight. I'll be up."

> clue 6

Dot's voice comes down the stairs. "Once he has faced the door, ask him what
gives, and take the first thing he thinks of. I'll find my boots."

> clue 7

Dot's voice comes down the stairs. "Once he has faced the door, ask him what
gives. Put in a word for my peaches, and take the next thing he thinks of."

> clue 8

Dot's voice comes down the stairs. "When you've asked him what gives, speak
up for my peaches and the wrens. Leave the beam and my cushion out of it,
and it's the boat that gives next."

> clue 9

Dot's voice comes down the stairs. "Bring him to the door while he still
doubts his tape or his arithmetic. Then ask what gives, and talk him out of
things until he gets to the wall. Leave my cushion out of it."

> clue 10

Dot's voice comes down the stairs. "Bring him to the door trusting his tape
and his arithmetic. Ask what gives, and talk him out of things until he gets
to the wall, with never a word about the beam or my cushion."

> clue 11

Dot's voice comes down the stairs. "Bring him to the door trusting his tape
and his arithmetic. Have a good look at that wall, and ask about what's over
it. Then ask what gives, and talk him out of things until he gets to it."

> clue 12

Dot's voice comes down the stairs. "When you've asked him what gives, talk
him out of everything, even the wall, until there's only the lake left to
lose. Don't bring up the beam or my cushion."

> clue 13

Dot's voice comes down the stairs. "Once he has faced the door, have a look
at the stairs, and ask him who sits there. Then ask what gives, and talk him
out of things until he gets to the lake."

