
IT WILL FIT SOMEHOW

Dot from next door catches you at the mailbox. "He's put the last coat on,"
she says. "He wants to launch on Saturday. Would you go down and have a
word? I'd do it, but I have to live here."

So here you are in Lyle's basement, with Lyle, and a twenty-foot boat called
the Eventually. She took him eleven years and she is beautiful. Behind her
is a door, of the sort that you would use for a person.

Lyle spent thirty-one years with County Weights and Measures, and he cannot
abide a contradiction. Show him one and he will give up a belief on the
spot. It will be whichever one he can best spare.

"Come to see her off?" he says.

You could say:
  1. follow tape      Let's put a tape on her, and then on the door.
  2. follow eyes      Come stand by the furnace, and look at them both at
                      once.
  3. follow neighbor  Take it from me. She's wider than that door.
  4. strengthen tape  Tell me again about the time you caught the carpet
                      warehouse.
  5. strengthen sums  Whatever became of Miss Halvorsen?
  6. strengthen eyes  They say you could spot a short pound of butter from
                      across the store.
  7. strengthen oak   Where did you find oak like this?
  8. strengthen fit   If anyone can get her through there, Lyle, it's you.

(Type a number, or: beliefs, why NAME, look, hint, goodnight, help)

> 3

You say, "Take it from me. She's wider than that door."

"Well, if you say so," says Lyle warmly. "You've never steered me wrong."
You have the feeling of having put your thumb under something.

  | Concludes:   The boat is wider than the door. (wider 68)

You could say:
  1. confront         She's wider than the door, she doesn't squash, and
                      she'll fit. Pick two.
  2. follow tape      Let's put a tape on her, and then on the door.
  3. follow eyes      Come stand by the furnace, and look at them both at
                      once.
  4. strengthen tape  Tell me again about the time you caught the carpet
                      warehouse.
  5. strengthen sums  Whatever became of Miss Halvorsen?
  6. strengthen eyes  They say you could spot a short pound of butter from
                      across the store.
  7. strengthen oak   Where did you find oak like this?
  8. strengthen fit   If anyone can get her through there, Lyle, it's you.

(Type a number, or: beliefs, why NAME, look, hint, goodnight, help)

> 1

You say, "She's wider than the door, she doesn't squash, and she'll fit.
Pick two."

"Say it again slower." You say it again slower. He counts it off on three
fingers, and looks at the fingers.

"No," he agrees. "That can't stand."

  | Weighs:      neighbor 12, oak 33, wider 68, fit 90
  | Drops:       My neighbor talks sense. (neighbor 12)
  | With it:     The boat is wider than the door. (wider 68)

"No offense," says Lyle, "but I think you may be an idiot." He says it
kindly, and moves the chisels to where you can't reach them.

You could say:
  1. follow tape      Let's put a tape on her, and then on the door.
  2. follow eyes      Come stand by the furnace, and look at them both at
                      once.
  3. restore neighbor I brought your ladder back, by the way. I oiled the
                      hinges.
  4. strengthen tape  Tell me again about the time you caught the carpet
                      warehouse.
  5. strengthen sums  Whatever became of Miss Halvorsen?
  6. strengthen eyes  They say you could spot a short pound of butter from
                      across the store.
  7. strengthen oak   Where did you find oak like this?
  8. strengthen fit   If anyone can get her through there, Lyle, it's you.

(Type a number, or: beliefs, why NAME, look, hint, goodnight, help)

> look door

Thirty-two inches, painted green. Low down on the frame, where you'd have to
be kneeling, someone has penciled 32, and the date, nine years ago. Under it
is another 32, from the next day. They go on down to the floor.

That gives you something to say.

You could say:
  1. follow tape      Let's put a tape on her, and then on the door.
  2. follow eyes      Come stand by the furnace, and look at them both at
                      once.
  3. restore neighbor I brought your ladder back, by the way. I oiled the
                      hinges.
  4. ease fit         I saw the pencil marks. That's a long time to be alone
                      with a number.
  5. strengthen tape  Tell me again about the time you caught the carpet
                      warehouse.
  6. strengthen sums  Whatever became of Miss Halvorsen?
  7. strengthen eyes  They say you could spot a short pound of butter from
                      across the store.
  8. strengthen oak   Where did you find oak like this?
  9. strengthen fit   If anyone can get her through there, Lyle, it's you.

(Type a number, or: beliefs, why NAME, look, hint, goodnight, help)

> 4

You say, "I saw the pencil marks. That's a long time to be alone with a
number."

"That's just a thing I do," says Lyle. "When I can't sleep."

You don't say anything.

"The first time, she was only ribs. I could have taken her apart in a
weekend. I thought, I'll get to that, and I went ahead and did a plank." He
rubs his knee. "It was such a good plank."

  | Down by 15:  It will fit somehow. (fit 75)

You could say:
  1. follow tape      Let's put a tape on her, and then on the door.
  2. follow eyes      Come stand by the furnace, and look at them both at
                      once.
  3. restore neighbor I brought your ladder back, by the way. I oiled the
                      hinges.
  4. strengthen tape  Tell me again about the time you caught the carpet
                      warehouse.
  5. strengthen sums  Whatever became of Miss Halvorsen?
  6. strengthen eyes  They say you could spot a short pound of butter from
                      across the store.
  7. strengthen oak   Where did you find oak like this?
  8. strengthen fit   If anyone can get her through there, Lyle, it's you.

(Type a number, or: beliefs, why NAME, look, hint, goodnight, help)

> look bench

Every tool hangs inside its own painted outline. Tacked above them is a
postcard of a ship in a bottle. The back says THINKING OF YOU - RAY. There
is one for each year.

That gives you something to say.

You could say:
  1. follow tape      Let's put a tape on her, and then on the door.
  2. follow eyes      Come stand by the furnace, and look at them both at
                      once.
  3. restore neighbor I brought your ladder back, by the way. I oiled the
                      hinges.
  4. ease fit         Never mind Ray. I've had a sofa stuck on my stairs
                      since 2019.
  5. strengthen tape  Tell me again about the time you caught the carpet
                      warehouse.
  6. strengthen sums  Whatever became of Miss Halvorsen?
  7. strengthen eyes  They say you could spot a short pound of butter from
                      across the store.
  8. strengthen oak   Where did you find oak like this?
  9. strengthen fit   If anyone can get her through there, Lyle, it's you.

(Type a number, or: beliefs, why NAME, look, hint, goodnight, help)

> 4

You say, "Never mind Ray. I've had a sofa stuck on my stairs since 2019."

"The plaid one? I thought that was a landing." You tell him that you climb
over it to go to bed, and that you had measured it first, twice.

"And people still come to the house," he says slowly. "They come to the
house, and they think no less of you." You let that stand.

  | Down by 15:  It will fit somehow. (fit 60)

You could say:
  1. follow tape      Let's put a tape on her, and then on the door.
  2. follow eyes      Come stand by the furnace, and look at them both at
                      once.
  3. restore neighbor I brought your ladder back, by the way. I oiled the
                      hinges.
  4. strengthen tape  Tell me again about the time you caught the carpet
                      warehouse.
  5. strengthen sums  Whatever became of Miss Halvorsen?
  6. strengthen eyes  They say you could spot a short pound of butter from
                      across the store.
  7. strengthen oak   Where did you find oak like this?
  8. strengthen fit   If anyone can get her through there, Lyle, it's you.

(Type a number, or: beliefs, why NAME, look, hint, goodnight, help)

> look boat

The Eventually has forty coats of varnish and not one visible screw. On the
transom is a last small cleat, held on with masking tape. There are eleven
other cleats in a coffee can, all perfect, and each has a date on it and the
word NO.

That gives you something to say.

You could say:
  1. follow tape      Let's put a tape on her, and then on the door.
  2. follow eyes      Come stand by the furnace, and look at them both at
                      once.
  3. restore neighbor I brought your ladder back, by the way. I oiled the
                      hinges.
  4. ease fit         Twelve tries at one cleat. What happens when she's
                      finished, Lyle?
  5. strengthen tape  Tell me again about the time you caught the carpet
                      warehouse.
  6. strengthen sums  Whatever became of Miss Halvorsen?
  7. strengthen eyes  They say you could spot a short pound of butter from
                      across the store.
  8. strengthen oak   Where did you find oak like this?
  9. strengthen fit   If anyone can get her through there, Lyle, it's you.

(Type a number, or: beliefs, why NAME, look, hint, goodnight, help)

> 4

You say, "Twelve tries at one cleat. What happens when she's finished,
Lyle?"

He picks at the masking tape. "After supper I say, 'Well, I'll be
downstairs.' That's what I say. I don't know what else a person says."

You mention that your porch is coming away from your house, and that you've
been meaning to ask someone. It could take years.

"I've seen that porch," says Lyle, with the first stirrings of hope. "It
could take five."

  | Down by 15:  It will fit somehow. (fit 45)

You could say:
  1. follow tape      Let's put a tape on her, and then on the door.
  2. follow eyes      Come stand by the furnace, and look at them both at
                      once.
  3. restore neighbor I brought your ladder back, by the way. I oiled the
                      hinges.
  4. strengthen tape  Tell me again about the time you caught the carpet
                      warehouse.
  5. strengthen sums  Whatever became of Miss Halvorsen?
  6. strengthen eyes  They say you could spot a short pound of butter from
                      across the store.
  7. strengthen oak   Where did you find oak like this?
  8. strengthen fit   If anyone can get her through there, Lyle, it's you.

(Type a number, or: beliefs, why NAME, look, hint, goodnight, help)

> 6

You say, "They say you could spot a short pound of butter from across the
store."

"From the parking lot, once." He tries to look modest, and can't find the
place to start. "Fifteen and a half ounces. The manager cried."

  | Up by 38:    I can trust my own eyes. (eyes 56)

You could say:
  1. follow tape      Let's put a tape on her, and then on the door.
  2. follow eyes      Come stand by the furnace, and look at them both at
                      once.
  3. restore neighbor I brought your ladder back, by the way. I oiled the
                      hinges.
  4. strengthen tape  Tell me again about the time you caught the carpet
                      warehouse.
  5. strengthen sums  Whatever became of Miss Halvorsen?
  6. strengthen oak   Where did you find oak like this?
  7. strengthen fit   If anyone can get her through there, Lyle, it's you.

(Type a number, or: beliefs, why NAME, look, hint, goodnight, help)

> 6

You say, "Where did you find oak like this?"

"It's the tree that stopped Ray's Buick. Forty miles an hour, and it never
dropped an acorn." He pats the hull. "Ray was fine. But I thought, there's a
tree with convictions."

  | Up by 24:    Oak does not squash. (oak 57)

You could say:
  1. follow tape      Let's put a tape on her, and then on the door.
  2. follow eyes      Come stand by the furnace, and look at them both at
                      once.
  3. restore neighbor I brought your ladder back, by the way. I oiled the
                      hinges.
  4. strengthen tape  Tell me again about the time you caught the carpet
                      warehouse.
  5. strengthen sums  Whatever became of Miss Halvorsen?
  6. strengthen fit   If anyone can get her through there, Lyle, it's you.

(Type a number, or: beliefs, why NAME, look, hint, goodnight, help)

> 2

You say, "Come stand by the furnace, and look at them both at once."

It turns out that he has never stood there. "Huh," he says. "You can't see
the door for the boat. She must be the wider of the two."

  | Concludes:   The boat is wider than the door. (wider 68)

Then he stops. He has seen where this goes, and he doesn't need it laid out
twice.

  | Weighs:      fit 45, eyes 56, oak 57, wider 68
  | Drops:       It will fit somehow. (fit 45)
  | Takes up:    She is not going out that door. (stuck 98)

Lyle turns around. It takes him a while, as he is out of practice in this
room. He stands with his arms at his sides and looks at the door, all
thirty-two inches of it. The furnace comes on, and goes off again. "Well,"
he says. "That was never going to work."

Marked: door. (To return, type: back door)

You could say:
  1. restore neighbor I brought your ladder back, by the way. I oiled the
                      hinges.
  2. confront         She can't use the door, and she's going to float. So
                      what gives?

(Type a number, or: beliefs, why NAME, look, hint, goodnight, help)

> goodnight

You say that it's getting late. "Mind the third step," says Lyle.

* * *

You leave him sitting on a bucket, looking at the door. Nothing has been
decided.

Around midnight you see the basement light go off, and then, for the first
time that you can remember, the one in the living room go on. Dot tells you
later that he came up and said, "It won't fit," and she said, "No," and they
had some toast.

THE END: Thirty-Two Inches (ending 5 of 13)

The evening is over. (Type: restart, back NAME, endings, quit)

> back door

Back at door. Lyle hasn't heard the rest.

You could say:
  1. restore neighbor I brought your ladder back, by the way. I oiled the
                      hinges.
  2. confront         She can't use the door, and she's going to float. So
                      what gives?

(Type a number, or: beliefs, why NAME, look, hint, goodnight, help)

> 2

You say, "She can't use the door, and she's going to float. So what gives?"

You go through it with him. If the wall stays up and the house stays put and
she stays in one piece, then she stays here. And if she stays here, and the
water stays out there...

"Yes, yes," says Lyle. "I'm ahead of you." He takes both pencils from behind
his ears.

  | Weighs:      dry 36, house 43, whole 61, wall 74, float 87, stuck 98
  | Drops:       Water belongs outdoors. (dry 36)

"We've been looking at it backwards," says Lyle. "Why take the boat to the
water?" He is eyeing the hose. "She only draws two feet."

You could say:
  1. restore neighbor I brought your ladder back, by the way. I oiled the
                      hinges.
  2. restore dry      Aren't those Dot's peaches on the bottom shelf? All
                      sixty jars?
  3. end the evening  I'll get the hose.

(Type a number, or: beliefs, why NAME, look, hint, goodnight, help)

> 2

You say, "Aren't those Dot's peaches on the bottom shelf? All sixty jars?"

"They'd be sealed," he says. You point out that the labels wouldn't. He
pictures a winter of not knowing whether it's peaches or beets, and who
would be blamed.

  | Takes back:  Water belongs outdoors. (dry 89)

Then he stops. He has seen where this goes, and he doesn't need it laid out
twice.

  | Weighs:      house 43, whole 61, wall 74, float 87, dry 89, stuck 98
  | Drops:       A house stays where you put it. (house 43)

"It isn't the boat that's in the wrong place," says Lyle. "It's the house."
He has a catalog of jacks. He seems to have had it for some time.

You could say:
  1. restore neighbor I brought your ladder back, by the way. I oiled the
                      hinges.
  2. restore house    There are wrens nesting over your porch light. Who's
                      going to tell them?
  3. end the evening  How many jacks would we need?

(Type a number, or: beliefs, why NAME, look, hint, goodnight, help)

> mark a

Marked: a. (To return, type: back a)

> 3

You say, "How many jacks would we need?"

He has folded down the page.

* * *

It takes twelve jacks and a permit that the county has to invent. Dot
declines to get out, and does the crossword at an altitude of nine feet
while a crane slides the boat out from under her.

The Eventually is the loveliest thing on Lake Osgood. The house comes down
again very nearly where it was. The front steps now lead to a window, but as
Lyle says, you can get through it if you turn sideways.

THE END: The House Gets Out of the Way (ending 7 of 13)

The evening is over. (Type: restart, back NAME, endings, quit)

> back a

Back at a. Lyle hasn't heard the rest.

You could say:
  1. restore neighbor I brought your ladder back, by the way. I oiled the
                      hinges.
  2. restore house    There are wrens nesting over your porch light. Who's
                      going to tell them?
  3. end the evening  How many jacks would we need?

(Type a number, or: beliefs, why NAME, look, hint, goodnight, help)

> 2

You say, "There are wrens nesting over your porch light. Who's going to tell
them?"

"They'd come home and it would be nine feet higher." He puts down the jack
catalog. "No. You can't do that to a person."

  | Takes back:  A house stays where you put it. (house 91)

Then he stops. He has seen where this goes, and he doesn't need it laid out
twice.

  | Weighs:      whole 61, wall 74, float 87, dry 89, house 91, stuck 98
  | Drops:       A boat should be in one piece. (whole 61)

"It isn't that she won't go through," says Lyle. "It's that she won't go
through all at once." He takes down the big saw, and his hand is almost
steady.

You could say:
  1. restore neighbor I brought your ladder back, by the way. I oiled the
                      hinges.
  2. restore whole    Go ahead, then. Show me which plank you'd start on.
  3. end the evening  I'll hold the other end of the saw.

(Type a number, or: beliefs, why NAME, look, hint, goodnight, help)

> mark a

Marked: a. (To return, type: back a)

> 3

You say, "I'll hold the other end of the saw."

"Long strokes," says Lyle.

* * *

She goes out the door in three long slices, like a loaf, with two and a half
inches to spare.

Lyle reckons that putting her back together will take six years, and you
have never seen a man so bravely bear good news. He has begun already, in
the garage.

You've had a look at the garage door. You are going to give it a while.

THE END: Port, Starboard and Middle (ending 8 of 13)

The evening is over. (Type: restart, back NAME, endings, quit)

> back a

Back at a. Lyle hasn't heard the rest.

You could say:
  1. restore neighbor I brought your ladder back, by the way. I oiled the
                      hinges.
  2. restore whole    Go ahead, then. Show me which plank you'd start on.
  3. end the evening  I'll hold the other end of the saw.

(Type a number, or: beliefs, why NAME, look, hint, goodnight, help)

> 2

You say, "Go ahead, then. Show me which plank you'd start on."

He rests the saw on one. No, that's the one he did the week of the blizzard.
He tries another. That one he did with his granddaughter. He goes all the
way around the boat, and hangs the saw back in its outline.

  | Takes back:  A boat should be in one piece. (whole 92)

Then he stops. He has seen where this goes, and he doesn't need it laid out
twice.

  | Weighs:      wall 74, float 87, dry 89, house 91, whole 92, stuck 98
  | Drops:       Dad's wall stays up. (wall 74)

Lyle walks over and lays his hand on the wall, on top of the larger
handprint. It's about the same size now. "It'll have to be you, then," he
says.

You could say:
  1. restore neighbor I brought your ladder back, by the way. I oiled the
                      hinges.
  2. restore wall     You don't have to lose that wall, Lyle. Nobody's
                      making you.
  3. end the evening  The wall, then.

(Type a number, or: beliefs, why NAME, look, hint, goodnight, help)

> mark a

Marked: a. (To return, type: back a)

> 3

You say, "The wall, then."

"The wall," says Lyle.

* * *

He won't have help, and he won't use the sledge. He takes it down with a
cold chisel, a block at a time, over three weeks, and numbers each one.

She floats. Of course she floats. He's quiet on the lake, and Dot lets him
be. The blocks are stacked behind the garage in order, and now and then you
see him out there with the one that has the handprints.

You wonder if there was something about that wall that you might have
noticed for him.

THE END: Block by Block (ending 10 of 13)

The evening is over. (Type: restart, back NAME, endings, quit)

> back a

Back at a. Lyle hasn't heard the rest.

You could say:
  1. restore neighbor I brought your ladder back, by the way. I oiled the
                      hinges.
  2. restore wall     You don't have to lose that wall, Lyle. Nobody's
                      making you.
  3. end the evening  The wall, then.

(Type a number, or: beliefs, why NAME, look, hint, goodnight, help)

> 2

You say, "You don't have to lose that wall, Lyle. Nobody's making you."

"No," he says. "No, they're not, are they." He hasn't taken his hand off it.

  | Takes back:  Dad's wall stays up. (wall 93)

Then he stops. He has seen where this goes, and he doesn't need it laid out
twice.

  | Weighs:      float 87, dry 89, house 91, whole 92, wall 93, stuck 98
  | Drops:       She is going to float. (float 87)

"Then she doesn't float," says Lyle. He tries it again, to hear how it
sounds. "She's a boat that doesn't go anywhere."

You could say:
  1. restore neighbor I brought your ladder back, by the way. I oiled the
                      hinges.
  2. restore float    Dot has bought a hat for it, you know. It has an
                      anchor on it.
  3. end the evening  Then here she stays.

(Type a number, or: beliefs, why NAME, look, hint, goodnight, help)

> 3

You say, "Then here she stays."

He nods, and turns off the lamp over the bench.

* * *

He buys a good tarp, and ties it down properly.

He's perfectly pleasant about it. He watches a fair amount of television.
Dot takes her cushion off the stairs, and when you meet at the mailbox she
says that you were quite right, and that somebody had to.

You keep thinking about that cushion. It seems to you that there was
something else you could have said.

THE END: The Tarp (ending 12 of 13)

The evening is over. (Type: restart, back NAME, endings, quit)

> back door

Back at door. Lyle hasn't heard the rest.

You could say:
  1. restore neighbor I brought your ladder back, by the way. I oiled the
                      hinges.
  2. confront         She can't use the door, and she's going to float. So
                      what gives?

(Type a number, or: beliefs, why NAME, look, hint, goodnight, help)

> look stairs

Thirteen steps up to the kitchen. The third from the top is worn pale, and
has a cushion on it, a crossword, and a ring from a teacup. From there you
could see the whole boat, and the back of Lyle's head.

That gives you something to say.

You could say:
  1. restore neighbor I brought your ladder back, by the way. I oiled the
                      hinges.
  2. confront         She can't use the door, and she's going to float. So
                      what gives?
  3. ease float       Whose cushion is that on the stairs? I don't think
                      it's the lake she likes.

(Type a number, or: beliefs, why NAME, look, hint, goodnight, help)

> 3

You say, "Whose cushion is that on the stairs? I don't think it's the lake
she likes."

"That's just where Dot does the crossword." You ask since when. "Oh, since I
started the keel. She says the light's better." You both look at the light.

"She gets sick on the ferry," he says slowly. "She gets sick on the dock."

  | Down by 38:  She is going to float. (float 49)

You could say:
  1. restore neighbor I brought your ladder back, by the way. I oiled the
                      hinges.
  2. confront         She can't use the door, and she's going to float. So
                      what gives?

(Type a number, or: beliefs, why NAME, look, hint, goodnight, help)

> 2

You say, "She can't use the door, and she's going to float. So what gives?"

You go through it with him. If the wall stays up and the house stays put and
she stays in one piece, then she stays here. And if she stays here, and the
water stays out there...

"Yes, yes," says Lyle. "I'm ahead of you." He takes both pencils from behind
his ears.

  | Weighs:      dry 36, house 43, float 49, whole 61, wall 74, stuck 98
  | Drops:       Water belongs outdoors. (dry 36)

"We've been looking at it backwards," says Lyle. "Why take the boat to the
water?" He is eyeing the hose. "She only draws two feet."

You could say:
  1. restore neighbor I brought your ladder back, by the way. I oiled the
                      hinges.
  2. restore dry      Aren't those Dot's peaches on the bottom shelf? All
                      sixty jars?
  3. end the evening  I'll get the hose.

(Type a number, or: beliefs, why NAME, look, hint, goodnight, help)

> 2

You say, "Aren't those Dot's peaches on the bottom shelf? All sixty jars?"

"They'd be sealed," he says. You point out that the labels wouldn't. He
pictures a winter of not knowing whether it's peaches or beets, and who
would be blamed.

  | Takes back:  Water belongs outdoors. (dry 89)

Then he stops. He has seen where this goes, and he doesn't need it laid out
twice.

  | Weighs:      house 43, float 49, whole 61, wall 74, dry 89, stuck 98
  | Drops:       A house stays where you put it. (house 43)

"It isn't the boat that's in the wrong place," says Lyle. "It's the house."
He has a catalog of jacks. He seems to have had it for some time.

You could say:
  1. restore neighbor I brought your ladder back, by the way. I oiled the
                      hinges.
  2. restore house    There are wrens nesting over your porch light. Who's
                      going to tell them?
  3. end the evening  How many jacks would we need?

(Type a number, or: beliefs, why NAME, look, hint, goodnight, help)

> 2

You say, "There are wrens nesting over your porch light. Who's going to tell
them?"

"They'd come home and it would be nine feet higher." He puts down the jack
catalog. "No. You can't do that to a person."

  | Takes back:  A house stays where you put it. (house 91)

Then he stops. He has seen where this goes, and he doesn't need it laid out
twice.

  | Weighs:      float 49, whole 61, wall 74, dry 89, house 91, stuck 98
  | Drops:       She is going to float. (float 49)

"Then she doesn't float," says Lyle. He tries it again, to hear how it
sounds. "She's a boat that doesn't go anywhere."

You could say:
  1. restore neighbor I brought your ladder back, by the way. I oiled the
                      hinges.
  2. restore float    Dot has bought a hat for it, you know. It has an
                      anchor on it.
  3. end the evening  Then here she stays.

(Type a number, or: beliefs, why NAME, look, hint, goodnight, help)

> 3

You say, "Then here she stays."

He nods, and turns off the lamp over the bench.

* * *

He asks Dot if she would mind very much not going to the lake. She has to
sit down, she's so relieved.

They have supper aboard on Fridays now, with the lamp lit and a recording of
loons. You're often asked. The furnace ticks, nobody is sick, and Ray has
been seen in the yard, on his knees at the little window, hoping to be
noticed.

"Never taken on a drop," Lyle tells visitors. "Not many can say that."

THE END: The Best Room in the House (ending 13 of 13)

The evening is over. (Type: restart, back NAME, endings, quit)

> endings

Endings found: 6 of 13. (For a nudge, type: clue NUMBER)
  1. ?
  2. ?
  3. ?
  4. ?
  5. Thirty-Two Inches
  6. ?
  7. The House Gets Out of the Way
  8. Port, Starboard and Middle
  9. ?
 10. Block by Block
 11. ?
 12. The Tarp
 13. The Best Room in the House

