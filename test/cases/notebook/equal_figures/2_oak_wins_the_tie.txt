
IT WILL FIT SOMEHOW

Lyle is right where you left him.

You could say:
  1. follow tape      Let's put a tape on her, and then on the door.
  2. follow neighbor  Take it from me. She's wider than that door.
  3. restore oak      Look at the mallet, Lyle. Now look at the boat.
  4. strengthen tape  Tell me again about the time you caught the carpet
                      warehouse.
  5. strengthen sums  Whatever became of Miss Halvorsen?
  6. strengthen fit   If anyone can get her through there, Lyle, it's you.

(Type a number, or: beliefs, why NAME, look, hint, goodnight, help)

> 3

You say, "Look at the mallet, Lyle. Now look at the boat."

"Not a mark," he says tenderly. "You couldn't squash her with a train."

  | Takes back:  Oak does not squash. (oak 68)

Then he stops. He has seen where this goes, and he doesn't need it laid out
twice.

  | Weighs:      wider 68, oak 68, eyes 79, craft 84, fit 90, dance 99
  | Drops:       The boat is wider than the door. (wider 68)

"I agree with every step," says Lyle, "and I've enjoyed the walk. But I'm
not going in."

You could say:
  1. follow tape      Let's put a tape on her, and then on the door.
  2. follow neighbor  Take it from me. She's wider than that door.
  3. strengthen tape  Tell me again about the time you caught the carpet
                      warehouse.
  4. strengthen sums  Whatever became of Miss Halvorsen?
  5. strengthen oak   Where did you find oak like this?
  6. strengthen fit   If anyone can get her through there, Lyle, it's you.
  7. follow dot       Dot? Could you come to the top of the stairs a minute?

(Type a number, or: beliefs, why NAME, look, hint, goodnight, help)

> beliefs

What Lyle believes, dearest first:
  99  dance     Dot was a vision the night we met.
  90  fit       It will fit somehow.
  87  float     She is going to float.
  84  craft     She is the best work I ever did.
  79  eyes      I can trust my own eyes. (from dance)
  77  bass      My bass was bigger than Ray's.
  74  wall      Dad's wall stays up.
  72  dot       Dot is never wrong.
  68  oak       Oak does not squash. (from craft)
  61  whole     A boat should be in one piece.
  43  house     A house stays where you put it.
  39  moose     There was a moose at the Dairy Queen. (from dot)
  38  height    I am five foot eleven. (from tape)
  36  dry       Water belongs outdoors.
  24  sums      Arithmetic works.
  12  neighbor  My neighbor talks sense.
   7  tape      Tape measures tell the truth.

What he has dropped:
  68  wider     The boat is wider than the door.
  27  soft      I have built a soft boat.
  26  plain     Dot may have been a trick of the light.
  19  cat       A boat will squeeze through, like a cat.
  17  gloom     Nothing in a basement is how it looks.

> back even

Back at even. Lyle hasn't heard the rest.

You could say:
  1. follow tape      Let's put a tape on her, and then on the door.
  2. follow neighbor  Take it from me. She's wider than that door.
  3. restore oak      Look at the mallet, Lyle. Now look at the boat.
  4. strengthen tape  Tell me again about the time you caught the carpet
                      warehouse.
  5. strengthen sums  Whatever became of Miss Halvorsen?
  6. strengthen fit   If anyone can get her through there, Lyle, it's you.

(Type a number, or: beliefs, why NAME, look, hint, goodnight, help)

> 3

You say, "Look at the mallet, Lyle. Now look at the boat."

"Not a mark," he says tenderly. "You couldn't squash her with a train."

  | Takes back:  Oak does not squash. (oak 68)

Then he stops. He has seen where this goes, and he doesn't need it laid out
twice.

  | Weighs:      wider 68, oak 68, eyes 79, craft 84, fit 90, dance 99
  | Drops:       The boat is wider than the door. (wider 68)

"I agree with every step," says Lyle, "and I've enjoyed the walk. But I'm
not going in."

You could say:
  1. follow tape      Let's put a tape on her, and then on the door.
  2. follow neighbor  Take it from me. She's wider than that door.
  3. strengthen tape  Tell me again about the time you caught the carpet
                      warehouse.
  4. strengthen sums  Whatever became of Miss Halvorsen?
  5. strengthen oak   Where did you find oak like this?
  6. strengthen fit   If anyone can get her through there, Lyle, it's you.
  7. follow dot       Dot? Could you come to the top of the stairs a minute?

(Type a number, or: beliefs, why NAME, look, hint, goodnight, help)

> praise fit

You've paid your compliment. Another would make him suspicious.

