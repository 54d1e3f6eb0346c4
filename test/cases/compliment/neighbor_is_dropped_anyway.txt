
IT WILL FIT SOMEHOW

Dot from next door catches you at the mailbox. "He's put the last coat on,"
she says. "He wants to launch on Saturday. Would you go down and have a
word? I'd do it, but I have to live here."

So here you are in Lyle's basement, with Lyle, and a twenty-foot boat called
the Eventually. She took him eleven years and she is beautiful. Behind her
is a door, of the sort that you would use for a person.

Lyle spent thirty-one years with County Weights and Measures, and he cannot
abide a contradiction. Show him one and he will give up a belief on the
spot. It will be whichever one he can best spare.

"Come to see her off?" he says.

You could say:
  1. follow tape      Let's put a tape on her, and then on the door.
  2. follow eyes      Come stand by the furnace, and look at them both at
                      once.
  3. follow neighbor  Take it from me. She's wider than that door.
  4. strengthen tape  Tell me again about the time you caught the carpet
                      warehouse.
  5. strengthen sums  Whatever became of Miss Halvorsen?
  6. strengthen eyes  They say you could spot a short pound of butter from
                      across the store.
  7. strengthen oak   Where did you find oak like this?
  8. strengthen fit   If anyone can get her through there, Lyle, it's you.

(Type a number, or: beliefs, why NAME, look, hint, goodnight, help)

> 3

You say, "Take it from me. She's wider than that door."

"Well, if you say so," says Lyle warmly. "You've never steered me wrong."
You have the feeling of having put your thumb under something.

  | Concludes:   The boat is wider than the door. (wider 68)

You could say:
  1. confront         She's wider than the door, she doesn't squash, and
                      she'll fit. Pick two.
  2. follow tape      Let's put a tape on her, and then on the door.
  3. follow eyes      Come stand by the furnace, and look at them both at
                      once.
  4. strengthen tape  Tell me again about the time you caught the carpet
                      warehouse.
  5. strengthen sums  Whatever became of Miss Halvorsen?
  6. strengthen eyes  They say you could spot a short pound of butter from
                      across the store.
  7. strengthen oak   Where did you find oak like this?
  8. strengthen fit   If anyone can get her through there, Lyle, it's you.

(Type a number, or: beliefs, why NAME, look, hint, goodnight, help)

> 3

You say, "Come stand by the furnace, and look at them both at once."

It turns out that he has never stood there. "Huh," he says. "You can't see
the door for the boat. She must be the wider of the two."

  | Concludes:   The boat is wider than the door. (wider 68)

You could say:
  1. confront         She's wider than the door, she doesn't squash, and
                      she'll fit. Pick two.
  2. follow tape      Let's put a tape on her, and then on the door.
  3. strengthen tape  Tell me again about the time you caught the carpet
                      warehouse.
  4. strengthen sums  Whatever became of Miss Halvorsen?
  5. strengthen eyes  They say you could spot a short pound of butter from
                      across the store.
  6. strengthen oak   Where did you find oak like this?
  7. strengthen fit   If anyone can get her through there, Lyle, it's you.

(Type a number, or: beliefs, why NAME, look, hint, goodnight, help)

> praise neighbor

You say something nice about it. Lyle turns pink and finds a pencil.

  | Up by 10:    My neighbor talks sense. (neighbor 22)

> 1

You say, "She's wider than the door, she doesn't squash, and she'll fit.
Pick two."

"Say it again slower." You say it again slower. He counts it off on three
fingers, and looks at the fingers.

"No," he agrees. "That can't stand."

  | Weighs:      eyes 18, neighbor 22, oak 33, wider 68, fit 90
  | Drops:       I can trust my own eyes. (eyes 18)
  | Keeps:       There was a moose at the Dairy Queen. (moose has other
                 support)
  | Keeps:       The boat is wider than the door. (wider has other support)
  | Takes up:    Nothing in a basement is how it looks. (gloom 17)

"Well, there's the trouble," says Lyle. "I've been going by what I see." He
folds his glasses and puts them away, and addresses his next remarks to the
water heater.

He checks. The contradiction is still there. He rolls up his sleeves.

  | Weighs:      neighbor 22, oak 33, wider 68, fit 90
  | Drops:       My neighbor talks sense. (neighbor 22)
  | With it:     The boat is wider than the door. (wider 68)

"No offense," says Lyle, "but I think you may be an idiot." He says it
kindly, and moves the chisels to where you can't reach them.

You could say:
  1. follow tape      Let's put a tape on her, and then on the door.
  2. follow gloom     Remind me which floor of the church you met Dot on.
  3. restore neighbor I brought your ladder back, by the way. I oiled the
                      hinges.
  4. strengthen tape  Tell me again about the time you caught the carpet
                      warehouse.
  5. strengthen sums  Whatever became of Miss Halvorsen?
  6. strengthen oak   Where did you find oak like this?
  7. strengthen fit   If anyone can get her through there, Lyle, it's you.

(Type a number, or: beliefs, why NAME, look, hint, goodnight, help)

