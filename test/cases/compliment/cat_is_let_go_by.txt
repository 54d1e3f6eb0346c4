
IT WILL FIT SOMEHOW

Dot from next door catches you at the mailbox. "He's put the last coat on,"
she says. "He wants to launch on Saturday. Would you go down and have a
word? I'd do it, but I have to live here."

So here you are in Lyle's basement, with Lyle, and a twenty-foot boat called
the Eventually. She took him eleven years and she is beautiful. Behind her
is a door, of the sort that you would use for a person.

Lyle spent thirty-one years with County Weights and Measures, and he cannot
abide a contradiction. Show him one and he will give up a belief on the
spot. It will be whichever one he can best spare.

"Come to see her off?" he says.

You could say:
  1. follow tape      Let's put a tape on her, and then on the door.
  2. follow eyes      Come stand by the furnace, and look at them both at
                      once.
  3. follow neighbor  Take it from me. She's wider than that door.
  4. strengthen tape  Tell me again about the time you caught the carpet
                      warehouse.
  5. strengthen sums  Whatever became of Miss Halvorsen?
  6. strengthen eyes  They say you could spot a short pound of butter from
                      across the store.
  7. strengthen oak   Where did you find oak like this?
  8. strengthen fit   If anyone can get her through there, Lyle, it's you.

(Type a number, or: beliefs, why NAME, look, hint, goodnight, help)

> 6

You say, "They say you could spot a short pound of butter from across the
store."

"From the parking lot, once." He tries to look modest, and can't find the
place to start. "Fifteen and a half ounces. The manager cried."

  | Up by 38:    I can trust my own eyes. (eyes 56)

You could say:
  1. follow tape      Let's put a tape on her, and then on the door.
  2. follow eyes      Come stand by the furnace, and look at them both at
                      once.
  3. follow neighbor  Take it from me. She's wider than that door.
  4. strengthen tape  Tell me again about the time you caught the carpet
                      warehouse.
  5. strengthen sums  Whatever became of Miss Halvorsen?
  6. strengthen oak   Where did you find oak like this?
  7. strengthen fit   If anyone can get her through there, Lyle, it's you.

(Type a number, or: beliefs, why NAME, look, hint, goodnight, help)

> 2

You say, "Come stand by the furnace, and look at them both at once."

It turns out that he has never stood there. "Huh," he says. "You can't see
the door for the boat. She must be the wider of the two."

  | Concludes:   The boat is wider than the door. (wider 68)

You could say:
  1. confront         She's wider than the door, she doesn't squash, and
                      she'll fit. Pick two.
  2. follow tape      Let's put a tape on her, and then on the door.
  3. follow neighbor  Take it from me. She's wider than that door.
  4. strengthen tape  Tell me again about the time you caught the carpet
                      warehouse.
  5. strengthen sums  Whatever became of Miss Halvorsen?
  6. strengthen oak   Where did you find oak like this?
  7. strengthen fit   If anyone can get her through there, Lyle, it's you.

(Type a number, or: beliefs, why NAME, look, hint, goodnight, help)

> 1

You say, "She's wider than the door, she doesn't squash, and she'll fit.
Pick two."

"Say it again slower." You say it again slower. He counts it off on three
fingers, and looks at the fingers.

"No," he agrees. "That can't stand."

  | Weighs:      oak 33, eyes 56, wider 68, fit 90
  | Drops:       Oak does not squash. (oak 33)
  | Takes up:    A boat will squeeze through, like a cat. (cat 19)

"Then she must squash," says Lyle, with relief. He leans on the hull.
Nothing whatever happens. "There," he says.

You could say:
  1. follow tape      Let's put a tape on her, and then on the door.
  2. follow neighbor  Take it from me. She's wider than that door.
  3. follow cat       If a door can squeeze her, so can a dock. Or a duck.
  4. strengthen tape  Tell me again about the time you caught the carpet
                      warehouse.
  5. strengthen sums  Whatever became of Miss Halvorsen?
  6. strengthen fit   If anyone can get her through there, Lyle, it's you.
  7. end the evening  Like a cat. Fine. Let's get a winch.

(Type a number, or: beliefs, why NAME, look, hint, goodnight, help)

> praise cat

Lyle lets that one go by. You still have your compliment.

> praise tape

You say something nice about it. Lyle turns pink and finds a pencil.

  | Up by 10:    Tape measures tell the truth. (tape 17)

> why tape

"I suppose they do. It was a job, you know. You don't marry it."

  Belief:     Tape measures tell the truth.
  Cherished:  17
  Reason:     not having thought about it
  Holds up:   height

