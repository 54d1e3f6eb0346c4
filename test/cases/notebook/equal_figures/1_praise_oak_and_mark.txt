
IT WILL FIT SOMEHOW

Dot from next door catches you at the mailbox. "He's put the last coat on,"
she says. "He wants to launch on Saturday. Would you go down and have a
word? I'd do it, but I have to live here."

So here you are in Lyle's basement, with Lyle, and a twenty-foot boat called
the Eventually. She took him eleven years and she is beautiful. Behind her
is a door, of the sort that you would use for a person.

Lyle spent thirty-one years with County Weights and Measures, and he cannot
abide a contradiction. Show him one and he will give up a belief on the
spot. It will be whichever one he can best spare.

"Come to see her off?" he says.

You could say:
  1. follow tape      Let's put a tape on her, and then on the door.
  2. follow eyes      Come stand by the furnace, and look at them both at
                      once.
  3. follow neighbor  Take it from me. She's wider than that door.
  4. strengthen tape  Tell me again about the time you caught the carpet
                      warehouse.
  5. strengthen sums  Whatever became of Miss Halvorsen?
  6. strengthen eyes  They say you could spot a short pound of butter from
                      across the store.
  7. strengthen oak   Where did you find oak like this?
  8. strengthen fit   If anyone can get her through there, Lyle, it's you.

(Type a number, or: beliefs, why NAME, look, hint, goodnight, help)

> praise oak

You say something nice about it. Lyle turns pink and finds a pencil.

  | Up by 10:    Oak does not squash. (oak 43)

> beliefs

What Lyle believes, dearest first:
  99  dance     Dot was a vision the night we met.
  90  fit       It will fit somehow.
  87  float     She is going to float.
  84  craft     She is the best work I ever did.
  77  bass      My bass was bigger than Ray's.
  74  wall      Dad's wall stays up.
  72  dot       Dot is never wrong.
  61  whole     A boat should be in one piece.
  43  oak       Oak does not squash.
  43  house     A house stays where you put it.
  39  moose     There was a moose at the Dairy Queen. (from eyes, or dot)
  38  height    I am five foot eleven. (from tape)
  36  dry       Water belongs outdoors.
  24  sums      Arithmetic works.
  18  eyes      I can trust my own eyes.
  12  neighbor  My neighbor talks sense.
   7  tape      Tape measures tell the truth.

> 2

You say, "Come stand by the furnace, and look at them both at once."

It turns out that he has never stood there. "Huh," he says. "You can't see
the door for the boat. She must be the wider of the two."

  | Concludes:   The boat is wider than the door. (wider 68)

You could say:
  1. confront         She's wider than the door, she doesn't squash, and
                      she'll fit. Pick two.
  2. follow tape      Let's put a tape on her, and then on the door.
  3. follow neighbor  Take it from me. She's wider than that door.
  4. strengthen tape  Tell me again about the time you caught the carpet
                      warehouse.
  5. strengthen sums  Whatever became of Miss Halvorsen?
  6. strengthen eyes  They say you could spot a short pound of butter from
                      across the store.
  7. strengthen oak   Where did you find oak like this?
  8. strengthen fit   If anyone can get her through there, Lyle, it's you.

(Type a number, or: beliefs, why NAME, look, hint, goodnight, help)

> 1

You say, "She's wider than the door, she doesn't squash, and she'll fit.
Pick two."

"Say it again slower." You say it again slower. He counts it off on three
fingers, and looks at the fingers.

"No," he agrees. "That can't stand."

  | Weighs:      eyes 18, oak 43, wider 68, fit 90
  | Drops:       I can trust my own eyes. (eyes 18)
  | With it:     The boat is wider than the door. (wider 68)
  | Keeps:       There was a moose at the Dairy Queen. (moose has other
                 support)
  | Takes up:    Nothing in a basement is how it looks. (gloom 17)

"Well, there's the trouble," says Lyle. "I've been going by what I see." He
folds his glasses and puts them away, and addresses his next remarks to the
water heater.

You could say:
  1. follow tape      Let's put a tape on her, and then on the door.
  2. follow neighbor  Take it from me. She's wider than that door.
  3. follow gloom     Remind me which floor of the church you met Dot on.
  4. strengthen tape  Tell me again about the time you caught the carpet
                      warehouse.
  5. strengthen sums  Whatever became of Miss Halvorsen?
  6. strengthen oak   Where did you find oak like this?
  7. strengthen fit   If anyone can get her through there, Lyle, it's you.

(Type a number, or: beliefs, why NAME, look, hint, goodnight, help)

> 3

You say, "Remind me which floor of the church you met Dot on."

"The basement. So strictly speaking she could have looked like anything." He
has always been brave about following an argument. The footsteps overhead
have stopped.

  | Concludes:   Dot may have been a trick of the light. (plain 26)

You could say:
  1. follow tape      Let's put a tape on her, and then on the door.
  2. follow neighbor  Take it from me. She's wider than that door.
  3. confront         So was she a vision, or was it the lighting?
  4. strengthen tape  Tell me again about the time you caught the carpet
                      warehouse.
  5. strengthen sums  Whatever became of Miss Halvorsen?
  6. strengthen oak   Where did you find oak like this?
  7. strengthen fit   If anyone can get her through there, Lyle, it's you.

(Type a number, or: beliefs, why NAME, look, hint, goodnight, help)

> 3

You say, "So was she a vision, or was it the lighting?"

"It was NOT the lighting," says Lyle. "The lighting was terrible. She had to
do it all herself."

  | Weighs:      gloom 17, plain 26, dance 99
  | Drops:       Nothing in a basement is how it looks. (gloom 17)
  | With it:     Dot may have been a trick of the light. (plain 26)

"There is nothing the matter with basements," he says. Overhead the
footsteps start again, and there may be some humming.

You could say:
  1. follow tape      Let's put a tape on her, and then on the door.
  2. follow neighbor  Take it from me. She's wider than that door.
  3. restore eyes     Two hundred Lutherans, and those eyes picked her out.
  4. strengthen tape  Tell me again about the time you caught the carpet
                      warehouse.
  5. strengthen sums  Whatever became of Miss Halvorsen?
  6. strengthen oak   Where did you find oak like this?
  7. strengthen fit   If anyone can get her through there, Lyle, it's you.

(Type a number, or: beliefs, why NAME, look, hint, goodnight, help)

> 3

You say, "Two hundred Lutherans, and those eyes picked her out."

"From behind a pillar," he admits. He puts his glasses back on. "Oh, you're
over there."

  | Takes back:  I can trust my own eyes. (eyes 41)

You could say:
  1. follow tape      Let's put a tape on her, and then on the door.
  2. follow neighbor  Take it from me. She's wider than that door.
  3. follow eyes      Go out in the yard, and tell me what you see through
                      the door.
  4. strengthen tape  Tell me again about the time you caught the carpet
                      warehouse.
  5. strengthen sums  Whatever became of Miss Halvorsen?
  6. strengthen eyes  They say you could spot a short pound of butter from
                      across the store.
  7. strengthen oak   Where did you find oak like this?
  8. strengthen fit   If anyone can get her through there, Lyle, it's you.

(Type a number, or: beliefs, why NAME, look, hint, goodnight, help)

> 6

You say, "They say you could spot a short pound of butter from across the
store."

"From the parking lot, once." He tries to look modest, and can't find the
place to start. "Fifteen and a half ounces. The manager cried."

  | Up by 38:    I can trust my own eyes. (eyes 79)

You could say:
  1. follow tape      Let's put a tape on her, and then on the door.
  2. follow neighbor  Take it from me. She's wider than that door.
  3. follow eyes      Go out in the yard, and tell me what you see through
                      the door.
  4. strengthen tape  Tell me again about the time you caught the carpet
                      warehouse.
  5. strengthen sums  Whatever became of Miss Halvorsen?
  6. strengthen oak   Where did you find oak like this?
  7. strengthen fit   If anyone can get her through there, Lyle, it's you.

(Type a number, or: beliefs, why NAME, look, hint, goodnight, help)

> 3

You say, "Go out in the yard, and tell me what you see through the door."

"Boat," he calls. And to the left? "More boat. It goes on behind the wall on
both sides." He comes in and wipes his feet for some time.

  | Concludes:   The boat is wider than the door. (wider 68)

Then he stops. He has seen where this goes, and he doesn't need it laid out
twice.

  | Weighs:      oak 43, wider 68, eyes 79, fit 90, dance 99
  | Drops:       Oak does not squash. (oak 43)
  | Takes up:    A boat will squeeze through, like a cat. (cat 19)

"Then she must squash," says Lyle, with relief. He leans on the hull.
Nothing whatever happens. "There," he says.

You could say:
  1. follow tape      Let's put a tape on her, and then on the door.
  2. follow neighbor  Take it from me. She's wider than that door.
  3. follow cat       If a door can squeeze her, so can a dock. Or a duck.
  4. strengthen tape  Tell me again about the time you caught the carpet
                      warehouse.
  5. strengthen sums  Whatever became of Miss Halvorsen?
  6. strengthen fit   If anyone can get her through there, Lyle, it's you.
  7. end the evening  Like a cat. Fine. Let's get a winch.

(Type a number, or: beliefs, why NAME, look, hint, goodnight, help)

> 3

You say, "If a door can squeeze her, so can a dock. Or a duck."

"A large duck," he says. "Going fast." But he is an honest man, and you can
see him picturing the dent.

  | Concludes:   I have built a soft boat. (soft 27)

You could say:
  1. follow tape      Let's put a tape on her, and then on the door.
  2. follow neighbor  Take it from me. She's wider than that door.
  3. confront         Your life's best work, and she's soft?
  4. strengthen tape  Tell me again about the time you caught the carpet
                      warehouse.
  5. strengthen sums  Whatever became of Miss Halvorsen?
  6. strengthen fit   If anyone can get her through there, Lyle, it's you.
  7. end the evening  Like a cat. Fine. Let's get a winch.

(Type a number, or: beliefs, why NAME, look, hint, goodnight, help)

> 3

You say, "Your life's best work, and she's soft?"

Lyle picks up the big mallet and hits the Eventually as hard as he can. The
head comes off the mallet.

  | Weighs:      cat 19, soft 27, craft 84
  | Drops:       A boat will squeeze through, like a cat. (cat 19)
  | With it:     I have built a soft boat. (soft 27)

"Like a cat," he says with disgust, watching the mallet head roll under the
furnace. "I've never even liked cats."

You could say:
  1. follow tape      Let's put a tape on her, and then on the door.
  2. follow neighbor  Take it from me. She's wider than that door.
  3. restore oak      Look at the mallet, Lyle. Now look at the boat.
  4. strengthen tape  Tell me again about the time you caught the carpet
                      warehouse.
  5. strengthen sums  Whatever became of Miss Halvorsen?
  6. strengthen fit   If anyone can get her through there, Lyle, it's you.

(Type a number, or: beliefs, why NAME, look, hint, goodnight, help)

> mark even

Marked: even. (To return, type: back even)

