
IT WILL FIT SOMEHOW

Dot from next door catches you at the mailbox. "He's put the last coat on,"
she says. "He wants to launch on Saturday. Would you go down and have a
word? I'd do it, but I have to live here."

So here you are in Lyle's basement, with Lyle, and a twenty-foot boat called
the Eventually. She took him eleven years and she is beautiful. Behind her
is a door, of the sort that you would use for a person.

Lyle spent thirty-one years with County Weights and Measures, and he cannot
abide a contradiction. Show him one and he will give up a belief on the
spot. It will be whichever one he can best spare.

"Come to see her off?" he says.

You could say:
  1. follow tape      Let's put a tape on her, and then on the door.
  2. follow eyes      Come stand by the furnace, and look at them both at
                      once.
  3. follow neighbor  Take it from me. She's wider than that door.
  4. strengthen tape  Tell me again about the time you caught the carpet
                      warehouse.
  5. strengthen sums  Whatever became of Miss Halvorsen?
  6. strengthen eyes  They say you could spot a short pound of butter from
                      across the store.
  7. strengthen oak   Where did you find oak like this?
  8. strengthen fit   If anyone can get her through there, Lyle, it's you.

(Type a number, or: beliefs, why NAME, look, hint, goodnight, help)

> praise

Lyle lets that one go by. You still have your compliment.

> praise boat

Lyle lets that one go by. You still have your compliment.

> praise wider

Lyle lets that one go by. You still have your compliment.

> 1

You say, "Let's put a tape on her, and then on the door."

You get the dumb end. "Eighty-eight inches," he says, with pride. "And
thirty-two." He writes both on his cuff, a good way apart.

  | Concludes:   The boat is 88 inches and the door is 32. (inches 69)

You could say:
  1. follow inches    Which is more, Lyle, eighty-eight or thirty-two?
  2. follow eyes      Come stand by the furnace, and look at them both at
                      once.
  3. follow neighbor  Take it from me. She's wider than that door.
  4. strengthen tape  Tell me again about the time you caught the carpet
                      warehouse.
  5. strengthen sums  Whatever became of Miss Halvorsen?
  6. strengthen eyes  They say you could spot a short pound of butter from
                      across the store.
  7. strengthen oak   Where did you find oak like this?
  8. strengthen fit   If anyone can get her through there, Lyle, it's you.

(Type a number, or: beliefs, why NAME, look, hint, goodnight, help)

> 1

You say, "Which is more, Lyle, eighty-eight or thirty-two?"

"Eighty-eight, by fifty-six. So she's wider than the door." He has always
enjoyed a quiz. "Ask me another."

  | Concludes:   The boat is wider than the door. (wider 68)

You could say:
  1. confront         She's wider than the door, she doesn't squash, and
                      she'll fit. Pick two.
  2. follow eyes      Come stand by the furnace, and look at them both at
                      once.
  3. follow neighbor  Take it from me. She's wider than that door.
  4. strengthen tape  Tell me again about the time you caught the carpet
                      warehouse.
  5. strengthen sums  Whatever became of Miss Halvorsen?
  6. strengthen eyes  They say you could spot a short pound of butter from
                      across the store.
  7. strengthen oak   Where did you find oak like this?
  8. strengthen fit   If anyone can get her through there, Lyle, it's you.

(Type a number, or: beliefs, why NAME, look, hint, goodnight, help)

> 1

You say, "She's wider than the door, she doesn't squash, and she'll fit.
Pick two."

"Say it again slower." You say it again slower. He counts it off on three
fingers, and looks at the fingers.

"No," he agrees. "That can't stand."

  | Weighs:      tape 7, sums 24, oak 33, wider 68, inches 69, fit 90
  | Drops:       Tape measures tell the truth. (tape 7)
  | With it:     I am five foot eleven. (height 38)
  | With it:     The boat is 88 inches and the door is 32. (inches 69)
  | With it:     The boat is wider than the door. (wider 68)
  | Takes up:    Tape measures make things up. (fibs 14)

"I never did trust these things," says the former Deputy Inspector of
Weights and Measures, and drops his tape in the scrap bin. He is no longer
any particular height.

You could say:
  1. follow eyes      Come stand by the furnace, and look at them both at
                      once.
  2. follow neighbor  Take it from me. She's wider than that door.
  3. follow fibs      If tapes make things up, what did you cut her planks
                      to?
  4. strengthen sums  Whatever became of Miss Halvorsen?
  5. strengthen eyes  They say you could spot a short pound of butter from
                      across the store.
  6. strengthen oak   Where did you find oak like this?
  7. strengthen fit   If anyone can get her through there, Lyle, it's you.

(Type a number, or: beliefs, why NAME, look, hint, goodnight, help)

> praise tape

Lyle lets that one go by. You still have your compliment.

> praise height

Lyle lets that one go by. You still have your compliment.

>   PRAISE the  Dance 

You say something nice about it. Lyle turns pink and finds a pencil.

  | Up by 10:    Dot was a vision the night we met. (dance 109)

> beliefs

What Lyle believes, dearest first:
 109  dance     Dot was a vision the night we met.
  90  fit       It will fit somehow.
  87  float     She is going to float.
  84  craft     She is the best work I ever did.
  77  bass      My bass was bigger than Ray's.
  74  wall      Dad's wall stays up.
  72  dot       Dot is never wrong.
  61  whole     A boat should be in one piece.
  43  house     A house stays where you put it.
  39  moose     There was a moose at the Dairy Queen. (from eyes, or dot)
  36  dry       Water belongs outdoors.
  33  oak       Oak does not squash.
  24  sums      Arithmetic works.
  18  eyes      I can trust my own eyes.
  14  fibs      Tape measures make things up.
  12  neighbor  My neighbor talks sense.

What he has dropped:
  69  inches    The boat is 88 inches and the door is 32.
  68  wider     The boat is wider than the door.
  38  height    I am five foot eleven.
   7  tape      Tape measures tell the truth.

