
IT WILL FIT SOMEHOW

Dot from next door catches you at the mailbox. "He's put the last coat on,"
she says. "He wants to launch on Saturday. Would you go down and have a
word? I'd do it, but I have to live here."

So here you are in Lyle's basement, with Lyle, and a twenty-foot boat called
the Eventually. She took him eleven years and she is beautiful. Behind her
is a door, of the sort that you would use for a person.

Lyle spent thirty-one years with County Weights and Measures, and he cannot
abide a contradiction. Show him one and he will give up a belief on the
spot. It will be whichever one he can best spare.

"Come to see her off?" he says.

You could say:
  1. follow tape      Let's put a tape on her, and then on the door.
  2. follow eyes      Come stand by the furnace, and look at them both at
                      once.
  3. follow neighbor  Take it from me. She's wider than that door.
  4. strengthen tape  Tell me again about the time you caught the carpet
                      warehouse.
  5. strengthen sums  Whatever became of Miss Halvorsen?
  6. strengthen eyes  They say you could spot a short pound of butter from
                      across the store.
  7. strengthen oak   Where did you find oak like this?
  8. strengthen fit   If anyone can get her through there, Lyle, it's you.

(Type a number, or: beliefs, why NAME, look, hint, goodnight, help)

> praise house

You say something nice about it. Lyle turns pink and finds a pencil.

  | Up by 10:    A house stays where you put it. (house 53)

> beliefs

What Lyle believes, dearest first:
  99  dance     Dot was a vision the night we met.
  90  fit       It will fit somehow.
  87  float     She is going to float.
  84  craft     She is the best work I ever did.
  77  bass      My bass was bigger than Ray's.
  74  wall      Dad's wall stays up.
  72  dot       Dot is never wrong.
  61  whole     A boat should be in one piece.
  53  house     A house stays where you put it.
  39  moose     There was a moose at the Dairy Queen. (from eyes, or dot)
  38  height    I am five foot eleven. (from tape)
  36  dry       Water belongs outdoors.
  33  oak       Oak does not squash.
  24  sums      Arithmetic works.
  18  eyes      I can trust my own eyes.
  12  neighbor  My neighbor talks sense.
   7  tape      Tape measures tell the truth.

> why house

"It's what I've always liked about them."

  Belief:     A house stays where you put it.
  Cherished:  53
  Reason:     experience

> praise dance

You've paid your compliment. Another would make him suspicious.

> praise house

You've paid your compliment. Another would make him suspicious.

> praise

You've paid your compliment. Another would make him suspicious.

