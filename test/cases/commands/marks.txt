
IT WILL FIT SOMEHOW

Dot from next door catches you at the mailbox. "He's put the last coat on,"
she says. "He wants to launch on Saturday. Would you go down and have a
word? I'd do it, but I have to live here."

So here you are in Lyle's basement, with Lyle, and a twenty-foot boat called
the Eventually. She took him eleven years and she is beautiful. Behind her
is a door, of the sort that you would use for a person.

Lyle spent thirty-one years with County Weights and Measures, and he cannot
abide a contradiction. Show him one and he will give up a belief on the
spot. It will be whichever one he can best spare.

"Come to see her off?" he says.

You could say:
  1. follow tape      Let's put a tape on her, and then on the door.
  2. follow eyes      Come stand by the furnace, and look at them both at
                      once.
  3. follow neighbor  Take it from me. She's wider than that door.
  4. strengthen tape  Tell me again about the time you caught the carpet
                      warehouse.
  5. strengthen sums  Whatever became of Miss Halvorsen?
  6. strengthen eyes  They say you could spot a short pound of butter from
                      across the store.
  7. strengthen oak   Where did you find oak like this?
  8. strengthen fit   If anyone can get her through there, Lyle, it's you.

(Type a number, or: beliefs, why NAME, look, hint, goodnight, help)

> 1

You say, "Let's put a tape on her, and then on the door."

You get the dumb end. "Eighty-eight inches," he says, with pride. "And
thirty-two." He writes both on his cuff, a good way apart.

  | Concludes:   The boat is 88 inches and the door is 32. (inches 69)

You could say:
  1. follow inches    Which is more, Lyle, eighty-eight or thirty-two?
  2. follow eyes      Come stand by the furnace, and look at them both at
                      once.
  3. follow neighbor  Take it from me. She's wider than that door.
  4. strengthen tape  Tell me again about the time you caught the carpet
                      warehouse.
  5. strengthen sums  Whatever became of Miss Halvorsen?
  6. strengthen eyes  They say you could spot a short pound of butter from
                      across the store.
  7. strengthen oak   Where did you find oak like this?
  8. strengthen fit   If anyone can get her through there, Lyle, it's you.

(Type a number, or: beliefs, why NAME, look, hint, goodnight, help)

> 1

You say, "Which is more, Lyle, eighty-eight or thirty-two?"

"Eighty-eight, by fifty-six. So she's wider than the door." He has always
enjoyed a quiz. "Ask me another."

  | Concludes:   The boat is wider than the door. (wider 68)

You could say:
  1. confront         She's wider than the door, she doesn't squash, and
                      she'll fit. Pick two.
  2. follow eyes      Come stand by the furnace, and look at them both at
                      once.
  3. follow neighbor  Take it from me. She's wider than that door.
  4. strengthen tape  Tell me again about the time you caught the carpet
                      warehouse.
  5. strengthen sums  Whatever became of Miss Halvorsen?
  6. strengthen eyes  They say you could spot a short pound of butter from
                      across the store.
  7. strengthen oak   Where did you find oak like this?
  8. strengthen fit   If anyone can get her through there, Lyle, it's you.

(Type a number, or: beliefs, why NAME, look, hint, goodnight, help)

> mark Quiz

Marked: quiz. (To return, type: back quiz)

> mark door

A mark needs one name of 1 to 20 letters or digits, other than door.

> mark two words

A mark needs one name of 1 to 20 letters or digits, other than door.

> mark

A mark needs one name of 1 to 20 letters or digits, other than door.

> look door

Thirty-two inches, painted green. Low down on the frame, where you'd have to
be kneeling, someone has penciled 32, and the date, nine years ago. Under it
is another 32, from the next day. They go on down to the floor.

That gives you something to say.

You could say:
  1. confront         She's wider than the door, she doesn't squash, and
                      she'll fit. Pick two.
  2. follow eyes      Come stand by the furnace, and look at them both at
                      once.
  3. follow neighbor  Take it from me. She's wider than that door.
  4. ease fit         I saw the pencil marks. That's a long time to be alone
                      with a number.
  5. strengthen tape  Tell me again about the time you caught the carpet
                      warehouse.
  6. strengthen sums  Whatever became of Miss Halvorsen?
  7. strengthen eyes  They say you could spot a short pound of butter from
                      across the store.
  8. strengthen oak   Where did you find oak like this?
  9. strengthen fit   If anyone can get her through there, Lyle, it's you.

(Type a number, or: beliefs, why NAME, look, hint, goodnight, help)

> 1

You say, "She's wider than the door, she doesn't squash, and she'll fit.
Pick two."

"Say it again slower." You say it again slower. He counts it off on three
fingers, and looks at the fingers.

"No," he agrees. "That can't stand."

  | Weighs:      tape 7, sums 24, oak 33, wider 68, inches 69, fit 90
  | Drops:       Tape measures tell the truth. (tape 7)
  | With it:     I am five foot eleven. (height 38)
  | With it:     The boat is 88 inches and the door is 32. (inches 69)
  | With it:     The boat is wider than the door. (wider 68)
  | Takes up:    Tape measures make things up. (fibs 14)

"I never did trust these things," says the former Deputy Inspector of
Weights and Measures, and drops his tape in the scrap bin. He is no longer
any particular height.

You could say:
  1. follow eyes      Come stand by the furnace, and look at them both at
                      once.
  2. follow neighbor  Take it from me. She's wider than that door.
  3. follow fibs      If tapes make things up, what did you cut her planks
                      to?
  4. ease fit         I saw the pencil marks. That's a long time to be alone
                      with a number.
  5. strengthen sums  Whatever became of Miss Halvorsen?
  6. strengthen eyes  They say you could spot a short pound of butter from
                      across the store.
  7. strengthen oak   Where did you find oak like this?
  8. strengthen fit   If anyone can get her through there, Lyle, it's you.

(Type a number, or: beliefs, why NAME, look, hint, goodnight, help)

> mark 2nd

Marked: 2nd. (To return, type: back 2nd)

> why tape

He has dropped "Tape measures tell the truth." It would take a new reason to
bring it back.

> back QUIZ

Back at quiz. Lyle hasn't heard the rest.

You could say:
  1. confront         She's wider than the door, she doesn't squash, and
                      she'll fit. Pick two.
  2. follow eyes      Come stand by the furnace, and look at them both at
                      once.
  3. follow neighbor  Take it from me. She's wider than that door.
  4. strengthen tape  Tell me again about the time you caught the carpet
                      warehouse.
  5. strengthen sums  Whatever became of Miss Halvorsen?
  6. strengthen eyes  They say you could spot a short pound of butter from
                      across the store.
  7. strengthen oak   Where did you find oak like this?
  8. strengthen fit   If anyone can get her through there, Lyle, it's you.

(Type a number, or: beliefs, why NAME, look, hint, goodnight, help)

> why tape

"I suppose they do. It was a job, you know. You don't marry it."

  Belief:     Tape measures tell the truth.
  Cherished:  7
  Reason:     not having thought about it
  Holds up:   height, inches

> back nowhere

You could go back to: 2nd, quiz.

> restart

IT WILL FIT SOMEHOW

Dot from next door catches you at the mailbox. "He's put the last coat on,"
she says. "He wants to launch on Saturday. Would you go down and have a
word? I'd do it, but I have to live here."

So here you are in Lyle's basement, with Lyle, and a twenty-foot boat called
the Eventually. She took him eleven years and she is beautiful. Behind her
is a door, of the sort that you would use for a person.

Lyle spent thirty-one years with County Weights and Measures, and he cannot
abide a contradiction. Show him one and he will give up a belief on the
spot. It will be whichever one he can best spare.

"Come to see her off?" he says.

You could say:
  1. follow tape      Let's put a tape on her, and then on the door.
  2. follow eyes      Come stand by the furnace, and look at them both at
                      once.
  3. follow neighbor  Take it from me. She's wider than that door.
  4. strengthen tape  Tell me again about the time you caught the carpet
                      warehouse.
  5. strengthen sums  Whatever became of Miss Halvorsen?
  6. strengthen eyes  They say you could spot a short pound of butter from
                      across the store.
  7. strengthen oak   Where did you find oak like this?
  8. strengthen fit   If anyone can get her through there, Lyle, it's you.

(Type a number, or: beliefs, why NAME, look, hint, goodnight, help)

> back 2nd

Back at 2nd. Lyle hasn't heard the rest.

You could say:
  1. follow eyes      Come stand by the furnace, and look at them both at
                      once.
  2. follow neighbor  Take it from me. She's wider than that door.
  3. follow fibs      If tapes make things up, what did you cut her planks
                      to?
  4. ease fit         I saw the pencil marks. That's a long time to be alone
                      with a number.
  5. strengthen sums  Whatever became of Miss Halvorsen?
  6. strengthen eyes  They say you could spot a short pound of butter from
                      across the store.
  7. strengthen oak   Where did you find oak like this?
  8. strengthen fit   If anyone can get her through there, Lyle, it's you.

(Type a number, or: beliefs, why NAME, look, hint, goodnight, help)

> why tape

He has dropped "Tape measures tell the truth." It would take a new reason to
bring it back.

