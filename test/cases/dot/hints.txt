
IT WILL FIT SOMEHOW

Dot from next door catches you at the mailbox. "He's put the last coat on,"
she says. "He wants to launch on Saturday. Would you go down and have a
word? I'd do it, but I have to live here."

So here you are in Lyle's basement, with Lyle, and a twenty-foot boat called
the Eventually. She took him eleven years and she is beautiful. Behind her
is a door, of the sort that you would use for a person.

Lyle spent thirty-one years with County Weights and Measures, and he cannot
abide a contradiction. Show him one and he will give up a belief on the
spot. It will be whichever one he can best spare.

"Come to see her off?" he says.

You could say:
  1. follow tape      Let's put a tape on her, and then on the door.
  2. follow eyes      Come stand by the furnace, and look at them both at
                      once.
  3. follow neighbor  Take it from me. She's wider than that door.
  4. strengthen tape  Tell me again about the time you caught the carpet
                      warehouse.
  5. strengthen sums  Whatever became of Miss Halvorsen?
  6. strengthen eyes  They say you could spot a short pound of butter from
                      across the store.
  7. strengthen oak   Where did you find oak like this?
  8. strengthen fit   If anyone can get her through there, Lyle, it's you.

(Type a number, or: beliefs, why NAME, look, hint, goodnight, help)

> hint

Dot's voice comes down the stairs. "He only throws out what he doesn't care
about. So make him care." (Try 4: "Tell me again about the time you caught
the carpet warehouse.")

> 4

You say, "Tell me again about the time you caught the carpet warehouse."

"Thirty-five-inch yards! For nine years! They did the children's ward!" His
color is up. "I walked in there with nothing but this tape." He takes it off
his belt and gives it a wipe.

  | Up by 45:    Tape measures tell the truth. (tape 52)

You could say:
  1. follow tape      Let's put a tape on her, and then on the door.
  2. follow eyes      Come stand by the furnace, and look at them both at
                      once.
  3. follow neighbor  Take it from me. She's wider than that door.
  4. strengthen sums  Whatever became of Miss Halvorsen?
  5. strengthen eyes  They say you could spot a short pound of butter from
                      across the store.
  6. strengthen oak   Where did you find oak like this?
  7. strengthen fit   If anyone can get her through there, Lyle, it's you.

(Type a number, or: beliefs, why NAME, look, hint, goodnight, help)

> hint

Dot's voice comes down the stairs. "He only throws out what he doesn't care
about. So make him care." (Try 4: "Whatever became of Miss Halvorsen?")

> 4

You say, "Whatever became of Miss Halvorsen?"

"Ninety-six, and in Maple Court. I go Thursdays. She doesn't know me, but if
I start the seven times table, she finishes it." He blows his nose. "It's
all still in there, and it's all still right."

  | Up by 30:    Arithmetic works. (sums 54)

You could say:
  1. follow tape      Let's put a tape on her, and then on the door.
  2. follow eyes      Come stand by the furnace, and look at them both at
                      once.
  3. follow neighbor  Take it from me. She's wider than that door.
  4. strengthen eyes  They say you could spot a short pound of butter from
                      across the store.
  5. strengthen oak   Where did you find oak like this?
  6. strengthen fit   If anyone can get her through there, Lyle, it's you.

(Type a number, or: beliefs, why NAME, look, hint, goodnight, help)

> hint

Dot's voice comes down the stairs. "He only throws out what he doesn't care
about. So make him care." (Try 4: "They say you could spot a short pound of
butter from across the store.")

> 4

You say, "They say you could spot a short pound of butter from across the
store."

"From the parking lot, once." He tries to look modest, and can't find the
place to start. "Fifteen and a half ounces. The manager cried."

  | Up by 38:    I can trust my own eyes. (eyes 56)

You could say:
  1. follow tape      Let's put a tape on her, and then on the door.
  2. follow eyes      Come stand by the furnace, and look at them both at
                      once.
  3. follow neighbor  Take it from me. She's wider than that door.
  4. strengthen oak   Where did you find oak like this?
  5. strengthen fit   If anyone can get her through there, Lyle, it's you.

(Type a number, or: beliefs, why NAME, look, hint, goodnight, help)

> hint

Dot's voice comes down the stairs. "He only throws out what he doesn't care
about. So make him care." (Try 4: "Where did you find oak like this?")

> 4

You say, "Where did you find oak like this?"

"It's the tree that stopped Ray's Buick. Forty miles an hour, and it never
dropped an acorn." He pats the hull. "Ray was fine. But I thought, there's a
tree with convictions."

  | Up by 24:    Oak does not squash. (oak 57)

You could say:
  1. follow tape      Let's put a tape on her, and then on the door.
  2. follow eyes      Come stand by the furnace, and look at them both at
                      once.
  3. follow neighbor  Take it from me. She's wider than that door.
  4. strengthen fit   If anyone can get her through there, Lyle, it's you.

(Type a number, or: beliefs, why NAME, look, hint, goodnight, help)

> hint

Dot's voice comes down the stairs. "You might use your eyes, dear, since
somebody should." (Try: look door)

> look door

Thirty-two inches, painted green. Low down on the frame, where you'd have to
be kneeling, someone has penciled 32, and the date, nine years ago. Under it
is another 32, from the next day. They go on down to the floor.

That gives you something to say.

You could say:
  1. follow tape      Let's put a tape on her, and then on the door.
  2. follow eyes      Come stand by the furnace, and look at them both at
                      once.
  3. follow neighbor  Take it from me. She's wider than that door.
  4. ease fit         I saw the pencil marks. That's a long time to be alone
                      with a number.
  5. strengthen fit   If anyone can get her through there, Lyle, it's you.

(Type a number, or: beliefs, why NAME, look, hint, goodnight, help)

> hint

Dot's voice comes down the stairs. "It's never been about inches, you know."
(Try 4: "I saw the pencil marks. That's a long time to be alone with a
number.")

> 4

You say, "I saw the pencil marks. That's a long time to be alone with a
number."

"That's just a thing I do," says Lyle. "When I can't sleep."

You don't say anything.

"The first time, she was only ribs. I could have taken her apart in a
weekend. I thought, I'll get to that, and I went ahead and did a plank." He
rubs his knee. "It was such a good plank."

  | Down by 15:  It will fit somehow. (fit 75)

You could say:
  1. follow tape      Let's put a tape on her, and then on the door.
  2. follow eyes      Come stand by the furnace, and look at them both at
                      once.
  3. follow neighbor  Take it from me. She's wider than that door.
  4. strengthen fit   If anyone can get her through there, Lyle, it's you.

(Type a number, or: beliefs, why NAME, look, hint, goodnight, help)

> hint

Dot's voice comes down the stairs. "You might use your eyes, dear, since
somebody should." (Try: look bench)

> look bench

Every tool hangs inside its own painted outline. Tacked above them is a
postcard of a ship in a bottle. The back says THINKING OF YOU - RAY. There
is one for each year.

That gives you something to say.

You could say:
  1. follow tape      Let's put a tape on her, and then on the door.
  2. follow eyes      Come stand by the furnace, and look at them both at
                      once.
  3. follow neighbor  Take it from me. She's wider than that door.
  4. ease fit         Never mind Ray. I've had a sofa stuck on my stairs
                      since 2019.
  5. strengthen fit   If anyone can get her through there, Lyle, it's you.

(Type a number, or: beliefs, why NAME, look, hint, goodnight, help)

> hint

Dot's voice comes down the stairs. "It's never been about inches, you know."
(Try 4: "Never mind Ray. I've had a sofa stuck on my stairs since 2019.")

> 4

You say, "Never mind Ray. I've had a sofa stuck on my stairs since 2019."

"The plaid one? I thought that was a landing." You tell him that you climb
over it to go to bed, and that you had measured it first, twice.

"And people still come to the house," he says slowly. "They come to the
house, and they think no less of you." You let that stand.

  | Down by 15:  It will fit somehow. (fit 60)

You could say:
  1. follow tape      Let's put a tape on her, and then on the door.
  2. follow eyes      Come stand by the furnace, and look at them both at
                      once.
  3. follow neighbor  Take it from me. She's wider than that door.
  4. strengthen fit   If anyone can get her through there, Lyle, it's you.

(Type a number, or: beliefs, why NAME, look, hint, goodnight, help)

> hint

Dot's voice comes down the stairs. "He'll follow anything, if you lay it
down a step at a time." (Try 1: "Let's put a tape on her, and then on the
door.")

> 1

You say, "Let's put a tape on her, and then on the door."

You get the dumb end. "Eighty-eight inches," he says, with pride. "And
thirty-two." He writes both on his cuff, a good way apart.

  | Concludes:   The boat is 88 inches and the door is 32. (inches 69)

You could say:
  1. follow inches    Which is more, Lyle, eighty-eight or thirty-two?
  2. follow eyes      Come stand by the furnace, and look at them both at
                      once.
  3. follow neighbor  Take it from me. She's wider than that door.
  4. strengthen fit   If anyone can get her through there, Lyle, it's you.

(Type a number, or: beliefs, why NAME, look, hint, goodnight, help)

> hint

Dot's voice comes down the stairs. "He'll follow anything, if you lay it
down a step at a time." (Try 1: "Which is more, Lyle, eighty-eight or
thirty-two?")

> 1

You say, "Which is more, Lyle, eighty-eight or thirty-two?"

"Eighty-eight, by fifty-six. So she's wider than the door." He has always
enjoyed a quiz. "Ask me another."

  | Concludes:   The boat is wider than the door. (wider 68)

You could say:
  1. confront         She's wider than the door, she doesn't squash, and
                      she'll fit. Pick two.
  2. follow eyes      Come stand by the furnace, and look at them both at
                      once.
  3. follow neighbor  Take it from me. She's wider than that door.
  4. strengthen fit   If anyone can get her through there, Lyle, it's you.

(Type a number, or: beliefs, why NAME, look, hint, goodnight, help)

> hint

Dot's voice comes down the stairs. "Put it to him. He can't leave a thing
like that alone." (Try 1: "She's wider than the door, she doesn't squash,
and she'll fit. Pick two.")

> 1

You say, "She's wider than the door, she doesn't squash, and she'll fit.
Pick two."

"Say it again slower." You say it again slower. He counts it off on three
fingers, and looks at the fingers.

"No," he agrees. "That can't stand."

  | Weighs:      tape 52, sums 54, oak 57, fit 60, wider 68, inches 69
  | Drops:       Tape measures tell the truth. (tape 52)
  | With it:     I am five foot eleven. (height 38)
  | With it:     The boat is 88 inches and the door is 32. (inches 69)
  | With it:     The boat is wider than the door. (wider 68)
  | Takes up:    Tape measures make things up. (fibs 14)

"I never did trust these things," says the former Deputy Inspector of
Weights and Measures, and drops his tape in the scrap bin. He is no longer
any particular height.

You could say:
  1. follow eyes      Come stand by the furnace, and look at them both at
                      once.
  2. follow neighbor  Take it from me. She's wider than that door.
  3. follow fibs      If tapes make things up, what did you cut her planks
                      to?
  4. strengthen fit   If anyone can get her through there, Lyle, it's you.

(Type a number, or: beliefs, why NAME, look, hint, goodnight, help)

> hint

Dot's voice comes down the stairs. "You might use your eyes, dear, since
somebody should." (Try: look boat)

> look boat

The Eventually has forty coats of varnish and not one visible screw. On the
transom is a last small cleat, held on with masking tape. There are eleven
other cleats in a coffee can, all perfect, and each has a date on it and the
word NO.

That gives you something to say.

You could say:
  1. follow eyes      Come stand by the furnace, and look at them both at
                      once.
  2. follow neighbor  Take it from me. She's wider than that door.
  3. follow fibs      If tapes make things up, what did you cut her planks
                      to?
  4. ease fit         Twelve tries at one cleat. What happens when she's
                      finished, Lyle?
  5. strengthen fit   If anyone can get her through there, Lyle, it's you.

(Type a number, or: beliefs, why NAME, look, hint, goodnight, help)

> hint

Dot's voice comes down the stairs. "It's never been about inches, you know."
(Try 4: "Twelve tries at one cleat. What happens when she's finished,
Lyle?")

> 4

You say, "Twelve tries at one cleat. What happens when she's finished,
Lyle?"

He picks at the masking tape. "After supper I say, 'Well, I'll be
downstairs.' That's what I say. I don't know what else a person says."

You mention that your porch is coming away from your house, and that you've
been meaning to ask someone. It could take years.

"I've seen that porch," says Lyle, with the first stirrings of hope. "It
could take five."

  | Down by 15:  It will fit somehow. (fit 45)

You could say:
  1. follow eyes      Come stand by the furnace, and look at them both at
                      once.
  2. follow neighbor  Take it from me. She's wider than that door.
  3. follow fibs      If tapes make things up, what did you cut her planks
                      to?
  4. strengthen fit   If anyone can get her through there, Lyle, it's you.

(Type a number, or: beliefs, why NAME, look, hint, goodnight, help)

> hint

Dot's voice comes down the stairs. "He'll follow anything, if you lay it
down a step at a time." (Try 1: "Come stand by the furnace, and look at them
both at once.")

> 1

You say, "Come stand by the furnace, and look at them both at once."

It turns out that he has never stood there. "Huh," he says. "You can't see
the door for the boat. She must be the wider of the two."

  | Concludes:   The boat is wider than the door. (wider 68)

Then he stops. He has seen where this goes, and he doesn't need it laid out
twice.

  | Weighs:      fit 45, eyes 56, oak 57, wider 68
  | Drops:       It will fit somehow. (fit 45)
  | Takes up:    She is not going out that door. (stuck 98)

Lyle turns around. It takes him a while, as he is out of practice in this
room. He stands with his arms at his sides and looks at the door, all
thirty-two inches of it. The furnace comes on, and goes off again. "Well,"
he says. "That was never going to work."

Marked: door. (To return, type: back door)

You could say:
  1. follow fibs      If tapes make things up, what did you cut her planks
                      to?
  2. confront         She can't use the door, and she's going to float. So
                      what gives?

(Type a number, or: beliefs, why NAME, look, hint, goodnight, help)

> hint

Dot's voice comes down the stairs. "You might use your eyes, dear, since
somebody should." (Try: look wall)

> look wall

Concrete block, with the back yard sloping away on the other side. Every
joint is the same to a hair. Near the door, one block has two handprints in
it, a large and a small. Above them a steel beam runs along ten feet of
wall, for no reason that you can see.

That gives you something to say.

You could say:
  1. follow fibs      If tapes make things up, what did you cut her planks
                      to?
  2. confront         She can't use the door, and she's going to float. So
                      what gives?
  3. ease wall        Why would your dad put a ten-foot beam over a
                      three-foot door?

(Type a number, or: beliefs, why NAME, look, hint, goodnight, help)

> hint

Dot's voice comes down the stairs. "It's never been about inches, you know."
(Try 3: "Why would your dad put a ten-foot beam over a three-foot door?")

> 3

You say, "Why would your dad put a ten-foot beam over a three-foot door?"

"He overbuilt. He..." Lyle gets the flashlight. The blocks under the beam
aren't toothed into the rest. They never have been. It's a doorway, ten feet
wide, filled in as neatly as a drawer.

There is carpenter's pencil on the steel, and he has to stand on a bucket to
read it. It says: FOR WHEN L. BUILDS SOMETHING.

"I was six," says Lyle, from the bucket. "I'd made one birdhouse. It
wouldn't go out the window."

  | Down by 26:  Dad's wall stays up. (wall 48)

You could say:
  1. follow fibs      If tapes make things up, what did you cut her planks
                      to?
  2. confront         She can't use the door, and she's going to float. So
                      what gives?

(Type a number, or: beliefs, why NAME, look, hint, goodnight, help)

> hint

Dot's voice comes down the stairs. "You might use your eyes, dear, since
somebody should." (Try: look stairs)

> look stairs

Thirteen steps up to the kitchen. The third from the top is worn pale, and
has a cushion on it, a crossword, and a ring from a teacup. From there you
could see the whole boat, and the back of Lyle's head.

That gives you something to say.

You could say:
  1. follow fibs      If tapes make things up, what did you cut her planks
                      to?
  2. confront         She can't use the door, and she's going to float. So
                      what gives?
  3. ease float       Whose cushion is that on the stairs? I don't think
                      it's the lake she likes.

(Type a number, or: beliefs, why NAME, look, hint, goodnight, help)

> hint

Dot's voice comes down the stairs. "It's never been about inches, you know."
(Try 3: "Whose cushion is that on the stairs? I don't think it's the lake
she likes.")

> 3

You say, "Whose cushion is that on the stairs? I don't think it's the lake
she likes."

"That's just where Dot does the crossword." You ask since when. "Oh, since I
started the keel. She says the light's better." You both look at the light.

"She gets sick on the ferry," he says slowly. "She gets sick on the dock."

  | Down by 38:  She is going to float. (float 49)

You could say:
  1. follow fibs      If tapes make things up, what did you cut her planks
                      to?
  2. confront         She can't use the door, and she's going to float. So
                      what gives?

(Type a number, or: beliefs, why NAME, look, hint, goodnight, help)

> hint

Dot's voice comes down the stairs. "He'll follow anything, if you lay it
down a step at a time." (Try 1: "If tapes make things up, what did you cut
her planks to?")

> 1

You say, "If tapes make things up, what did you cut her planks to?"

"Why, to the..." He looks at the scrap bin. He looks along the hull. "Four
thousand cuts," he says faintly, "and every one a rumor."

  | Concludes:   Her planks are all the wrong size. (crooked 22)

You could say:
  1. confront         So your best work is a heap of wrong-sized planks?
  2. confront         She can't use the door, and she's going to float. So
                      what gives?

(Type a number, or: beliefs, why NAME, look, hint, goodnight, help)

> hint

Dot's voice comes down the stairs. "Put it to him. He can't leave a thing
like that alone." (Try 1: "So your best work is a heap of wrong-sized
planks?")

> 1

You say, "So your best work is a heap of wrong-sized planks?"

He hands you a cigarette paper and invites you, in a dangerous voice, to get
it into any seam you like. You can't.

  | Weighs:      fibs 14, crooked 22, craft 84
  | Drops:       Tape measures make things up. (fibs 14)
  | With it:     Her planks are all the wrong size. (crooked 22)

"Made up," he scoffs. "Look at that seam. Who told you tapes make things
up?" You let it go.

You could say:
  1. restore tape     That tape was right four thousand times running. She's
                      the proof.
  2. confront         She can't use the door, and she's going to float. So
                      what gives?

(Type a number, or: beliefs, why NAME, look, hint, goodnight, help)

> hint

Dot's voice comes down the stairs. "He'd take it back if he had an excuse."
(Try 1: "That tape was right four thousand times running. She's the proof.")

> 1

You say, "That tape was right four thousand times running. She's the proof."

He fishes it out of the bin and blows the sawdust off. "I said some things,"
he tells it.

  | Takes back:  Tape measures tell the truth. (tape 73)

You could say:
  1. restore height   Stand against the post. Let's get you your height
                      back.
  2. confront         She can't use the door, and she's going to float. So
                      what gives?

(Type a number, or: beliefs, why NAME, look, hint, goodnight, help)

> hint

Dot's voice comes down the stairs. "He'd take it back if he had an excuse."
(Try 1: "Stand against the post. Let's get you your height back.")

> 1

You say, "Stand against the post. Let's get you your height back."

He stands against the post. It is five foot nine and a half. "Well?" he
says. You look at his face, and then you hold the tape a little differently.

  | Takes back:  I am five foot eleven. (height 42)

You could say:
  1. confront         She can't use the door, and she's going to float. So
                      what gives?

(Type a number, or: beliefs, why NAME, look, hint, goodnight, help)

> hint

Dot's voice comes down the stairs. "Put it to him. He can't leave a thing
like that alone." (Try 1: "She can't use the door, and she's going to float.
So what gives?")

> 1

You say, "She can't use the door, and she's going to float. So what gives?"

You go through it with him. If the wall stays up and the house stays put and
she stays in one piece, then she stays here. And if she stays here, and the
water stays out there...

"Yes, yes," says Lyle. "I'm ahead of you." He takes both pencils from behind
his ears.

  | Weighs:      dry 36, house 43, wall 48, float 49, whole 61, stuck 98
  | Drops:       Water belongs outdoors. (dry 36)

"We've been looking at it backwards," says Lyle. "Why take the boat to the
water?" He is eyeing the hose. "She only draws two feet."

You could say:
  1. restore dry      Aren't those Dot's peaches on the bottom shelf? All
                      sixty jars?
  2. end the evening  I'll get the hose.

(Type a number, or: beliefs, why NAME, look, hint, goodnight, help)

> hint

Dot's voice comes down the stairs. "It's a plan, I suppose. You can shake on
it, or you can give him a reason not to, and he'll go on to the next thing
he can spare."

