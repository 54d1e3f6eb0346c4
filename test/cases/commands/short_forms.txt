
IT WILL FIT SOMEHOW

Dot from next door catches you at the mailbox. "He's put the last coat on,"
she says. "He wants to launch on Saturday. Would you go down and have a
word? I'd do it, but I have to live here."

So here you are in Lyle's basement, with Lyle, and a twenty-foot boat called
the Eventually. She took him eleven years and she is beautiful. Behind her
is a door, of the sort that you would use for a person.

Lyle spent thirty-one years with County Weights and Measures, and he cannot
abide a contradiction. Show him one and he will give up a belief on the
spot. It will be whichever one he can best spare.

"Come to see her off?" he says.

You could say:
  1. follow tape      Let's put a tape on her, and then on the door.
  2. follow eyes      Come stand by the furnace, and look at them both at
                      once.
  3. follow neighbor  Take it from me. She's wider than that door.
  4. strengthen tape  Tell me again about the time you caught the carpet
                      warehouse.
  5. strengthen sums  Whatever became of Miss Halvorsen?
  6. strengthen eyes  They say you could spot a short pound of butter from
                      across the store.
  7. strengthen oak   Where did you find oak like this?
  8. strengthen fit   If anyone can get her through there, Lyle, it's you.

(Type a number, or: beliefs, why NAME, look, hint, goodnight, help)

> 0

That isn't one of the things on the tip of your tongue.

You could say:
  1. follow tape      Let's put a tape on her, and then on the door.
  2. follow eyes      Come stand by the furnace, and look at them both at
                      once.
  3. follow neighbor  Take it from me. She's wider than that door.
  4. strengthen tape  Tell me again about the time you caught the carpet
                      warehouse.
  5. strengthen sums  Whatever became of Miss Halvorsen?
  6. strengthen eyes  They say you could spot a short pound of butter from
                      across the store.
  7. strengthen oak   Where did you find oak like this?
  8. strengthen fit   If anyone can get her through there, Lyle, it's you.

(Type a number, or: beliefs, why NAME, look, hint, goodnight, help)

> 9

That isn't one of the things on the tip of your tongue.

You could say:
  1. follow tape      Let's put a tape on her, and then on the door.
  2. follow eyes      Come stand by the furnace, and look at them both at
                      once.
  3. follow neighbor  Take it from me. She's wider than that door.
  4. strengthen tape  Tell me again about the time you caught the carpet
                      warehouse.
  5. strengthen sums  Whatever became of Miss Halvorsen?
  6. strengthen eyes  They say you could spot a short pound of butter from
                      across the store.
  7. strengthen oak   Where did you find oak like this?
  8. strengthen fit   If anyone can get her through there, Lyle, it's you.

(Type a number, or: beliefs, why NAME, look, hint, goodnight, help)

> look

The basement is mostly boat. You could look at: boat, door, wall, bench,
stairs, lyle.

> why

"Why what?" (Use a name from the list of beliefs, as in: why tape)

> why stuck

"Why what?" (Use a name from the list of beliefs, as in: why tape)

> x lyle

Seventy-one, cardigan, pencil behind each ear. He has arranged the whole
shop so that there is no job in it that he has to do facing the door.

> l at the door

Thirty-two inches, painted green. Low down on the frame, where you'd have to
be kneeling, someone has penciled 32, and the date, nine years ago. Under it
is another 32, from the next day. They go on down to the floor.

That gives you something to say.

You could say:
  1. follow tape      Let's put a tape on her, and then on the door.
  2. follow eyes      Come stand by the furnace, and look at them both at
                      once.
  3. follow neighbor  Take it from me. She's wider than that door.
  4. ease fit         I saw the pencil marks. That's a long time to be alone
                      with a number.
  5. strengthen tape  Tell me again about the time you caught the carpet
                      warehouse.
  6. strengthen sums  Whatever became of Miss Halvorsen?
  7. strengthen eyes  They say you could spot a short pound of butter from
                      across the store.
  8. strengthen oak   Where did you find oak like this?
  9. strengthen fit   If anyone can get her through there, Lyle, it's you.

(Type a number, or: beliefs, why NAME, look, hint, goodnight, help)

> say 1

You say, "Let's put a tape on her, and then on the door."

You get the dumb end. "Eighty-eight inches," he says, with pride. "And
thirty-two." He writes both on his cuff, a good way apart.

  | Concludes:   The boat is 88 inches and the door is 32. (inches 69)

You could say:
  1. follow inches    Which is more, Lyle, eighty-eight or thirty-two?
  2. follow eyes      Come stand by the furnace, and look at them both at
                      once.
  3. follow neighbor  Take it from me. She's wider than that door.
  4. ease fit         I saw the pencil marks. That's a long time to be alone
                      with a number.
  5. strengthen tape  Tell me again about the time you caught the carpet
                      warehouse.
  6. strengthen sums  Whatever became of Miss Halvorsen?
  7. strengthen eyes  They say you could spot a short pound of butter from
                      across the store.
  8. strengthen oak   Where did you find oak like this?
  9. strengthen fit   If anyone can get her through there, Lyle, it's you.

(Type a number, or: beliefs, why NAME, look, hint, goodnight, help)

> w inches

"I wrote it down myself. I don't care for it, but that's my handwriting."

  Belief:     The boat is 88 inches and the door is 32.
  Cherished:  69
  Reason:     you measured together (needs tape)

> ask about tape

"I suppose they do. It was a job, you know. You don't marry it."

  Belief:     Tape measures tell the truth.
  Cherished:  7
  Reason:     not having thought about it
  Holds up:   height, inches

> b

What Lyle believes, dearest first:
  99  dance     Dot was a vision the night we met.
  90  fit       It will fit somehow.
  87  float     She is going to float.
  84  craft     She is the best work I ever did.
  77  bass      My bass was bigger than Ray's.
  74  wall      Dad's wall stays up.
  72  dot       Dot is never wrong.
  69  inches    The boat is 88 inches and the door is 32. (from tape)
  61  whole     A boat should be in one piece.
  43  house     A house stays where you put it.
  39  moose     There was a moose at the Dairy Queen. (from eyes, or dot)
  38  height    I am five foot eleven. (from tape)
  36  dry       Water belongs outdoors.
  33  oak       Oak does not squash.
  24  sums      Arithmetic works.
  18  eyes      I can trust my own eyes.
  12  neighbor  My neighbor talks sense.
   7  tape      Tape measures tell the truth.

> talk

You could say:
  1. follow inches    Which is more, Lyle, eighty-eight or thirty-two?
  2. follow eyes      Come stand by the furnace, and look at them both at
                      once.
  3. follow neighbor  Take it from me. She's wider than that door.
  4. ease fit         I saw the pencil marks. That's a long time to be alone
                      with a number.
  5. strengthen tape  Tell me again about the time you caught the carpet
                      warehouse.
  6. strengthen sums  Whatever became of Miss Halvorsen?
  7. strengthen eyes  They say you could spot a short pound of butter from
                      across the store.
  8. strengthen oak   Where did you find oak like this?
  9. strengthen fit   If anyone can get her through there, Lyle, it's you.

(Type a number, or: beliefs, why NAME, look, hint, goodnight, help)

> good night

You say that it's getting late. "Mind the third step," says Lyle.

* * *

On Saturday there's a chance of rain, so Lyle puts off the launch. The
Saturday after, he notices something about a cleat.

You see the basement light from your kitchen, most nights. It's a nice
light. Dot waves to you at the mailbox and doesn't mention it, and goes on
not mentioning it for years.

THE END: Somehow (ending 1 of 13)

The evening is over. (Type: restart, back NAME, endings, quit)

> restart

IT WILL FIT SOMEHOW

Dot from next door catches you at the mailbox. "He's put the last coat on,"
she says. "He wants to launch on Saturday. Would you go down and have a
word? I'd do it, but I have to live here."

So here you are in Lyle's basement, with Lyle, and a twenty-foot boat called
the Eventually. She took him eleven years and she is beautiful. Behind her
is a door, of the sort that you would use for a person.

Lyle spent thirty-one years with County Weights and Measures, and he cannot
abide a contradiction. Show him one and he will give up a belief on the
spot. It will be whichever one he can best spare.

"Come to see her off?" he says.

You could say:
  1. follow tape      Let's put a tape on her, and then on the door.
  2. follow eyes      Come stand by the furnace, and look at them both at
                      once.
  3. follow neighbor  Take it from me. She's wider than that door.
  4. strengthen tape  Tell me again about the time you caught the carpet
                      warehouse.
  5. strengthen sums  Whatever became of Miss Halvorsen?
  6. strengthen eyes  They say you could spot a short pound of butter from
                      across the store.
  7. strengthen oak   Where did you find oak like this?
  8. strengthen fit   If anyone can get her through there, Lyle, it's you.

(Type a number, or: beliefs, why NAME, look, hint, goodnight, help)

> leave

You say that it's getting late. "Mind the third step," says Lyle.

* * *

On Saturday there's a chance of rain, so Lyle puts off the launch. The
Saturday after, he notices something about a cleat.

You see the basement light from your kitchen, most nights. It's a nice
light. Dot waves to you at the mailbox and doesn't mention it, and goes on
not mentioning it for years.

THE END: Somehow (ending 1 of 13)

The evening is over. (Type: restart, back NAME, endings, quit)

> exit

You remember something in the oven.

> b
