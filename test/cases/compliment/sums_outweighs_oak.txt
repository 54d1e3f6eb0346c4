
IT WILL FIT SOMEHOW

Dot from next door catches you at the mailbox. "He's put the last coat on,"
she says. "He wants to launch on Saturday. Would you go down and have a
word? I'd do it, but I have to live here."

So here you are in Lyle's basement, with Lyle, and a twenty-foot boat called
the Eventually. She took him eleven years and she is beautiful. Behind her
is a door, of the sort that you would use for a person.

Lyle spent thirty-one years with County Weights and Measures, and he cannot
abide a contradiction. Show him one and he will give up a belief on the
spot. It will be whichever one he can best spare.

"Come to see her off?" he says.

You could say:
  1. follow tape      Let's put a tape on her, and then on the door.
  2. follow eyes      Come stand by the furnace, and look at them both at
                      once.
  3. follow neighbor  Take it from me. She's wider than that door.
  4. strengthen tape  Tell me again about the time you caught the carpet
                      warehouse.
  5. strengthen sums  Whatever became of Miss Halvorsen?
  6. strengthen eyes  They say you could spot a short pound of butter from
                      across the store.
  7. strengthen oak   Where did you find oak like this?
  8. strengthen fit   If anyone can get her through there, Lyle, it's you.

(Type a number, or: beliefs, why NAME, look, hint, goodnight, help)

> 1

You say, "Let's put a tape on her, and then on the door."

You get the dumb end. "Eighty-eight inches," he says, with pride. "And
thirty-two." He writes both on his cuff, a good way apart.

  | Concludes:   The boat is 88 inches and the door is 32. (inches 69)

You could say:
  1. follow inches    Which is more, Lyle, eighty-eight or thirty-two?
  2. follow eyes      Come stand by the furnace, and look at them both at
                      once.
  3. follow neighbor  Take it from me. She's wider than that door.
  4. strengthen tape  Tell me again about the time you caught the carpet
                      warehouse.
  5. strengthen sums  Whatever became of Miss Halvorsen?
  6. strengthen eyes  They say you could spot a short pound of butter from
                      across the store.
  7. strengthen oak   Where did you find oak like this?
  8. strengthen fit   If anyone can get her through there, Lyle, it's you.

(Type a number, or: beliefs, why NAME, look, hint, goodnight, help)

> 1

You say, "Which is more, Lyle, eighty-eight or thirty-two?"

"Eighty-eight, by fifty-six. So she's wider than the door." He has always
enjoyed a quiz. "Ask me another."

  | Concludes:   The boat is wider than the door. (wider 68)

You could say:
  1. confront         She's wider than the door, she doesn't squash, and
                      she'll fit. Pick two.
  2. follow eyes      Come stand by the furnace, and look at them both at
                      once.
  3. follow neighbor  Take it from me. She's wider than that door.
  4. strengthen tape  Tell me again about the time you caught the carpet
                      warehouse.
  5. strengthen sums  Whatever became of Miss Halvorsen?
  6. strengthen eyes  They say you could spot a short pound of butter from
                      across the store.
  7. strengthen oak   Where did you find oak like this?
  8. strengthen fit   If anyone can get her through there, Lyle, it's you.

(Type a number, or: beliefs, why NAME, look, hint, goodnight, help)

> 4

You say, "Tell me again about the time you caught the carpet warehouse."

"Thirty-five-inch yards! For nine years! They did the children's ward!" His
color is up. "I walked in there with nothing but this tape." He takes it off
his belt and gives it a wipe.

  | Up by 45:    Tape measures tell the truth. (tape 52)

You could say:
  1. confront         She's wider than the door, she doesn't squash, and
                      she'll fit. Pick two.
  2. follow eyes      Come stand by the furnace, and look at them both at
                      once.
  3. follow neighbor  Take it from me. She's wider than that door.
  4. strengthen sums  Whatever became of Miss Halvorsen?
  5. strengthen eyes  They say you could spot a short pound of butter from
                      across the store.
  6. strengthen oak   Where did you find oak like this?
  7. strengthen fit   If anyone can get her through there, Lyle, it's you.

(Type a number, or: beliefs, why NAME, look, hint, goodnight, help)

> praise sums

You say something nice about it. Lyle turns pink and finds a pencil.

  | Up by 10:    Arithmetic works. (sums 34)

> 1

You say, "She's wider than the door, she doesn't squash, and she'll fit.
Pick two."

"Say it again slower." You say it again slower. He counts it off on three
fingers, and looks at the fingers.

"No," he agrees. "That can't stand."

  | Weighs:      oak 33, sums 34, tape 52, wider 68, inches 69, fit 90
  | Drops:       Oak does not squash. (oak 33)
  | Takes up:    A boat will squeeze through, like a cat. (cat 19)

"Then she must squash," says Lyle, with relief. He leans on the hull.
Nothing whatever happens. "There," he says.

You could say:
  1. follow eyes      Come stand by the furnace, and look at them both at
                      once.
  2. follow neighbor  Take it from me. She's wider than that door.
  3. follow cat       If a door can squeeze her, so can a dock. Or a duck.
  4. strengthen sums  Whatever became of Miss Halvorsen?
  5. strengthen eyes  They say you could spot a short pound of butter from
                      across the store.
  6. strengthen fit   If anyone can get her through there, Lyle, it's you.
  7. end the evening  Like a cat. Fine. Let's get a winch.

(Type a number, or: beliefs, why NAME, look, hint, goodnight, help)

