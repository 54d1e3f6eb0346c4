
IT WILL FIT SOMEHOW

Dot from next door catches you at the mailbox. "He's put the last coat on,"
she says. "He wants to launch on Saturday. Would you go down and have a
word? I'd do it, but I have to live here."

So here you are in Lyle's basement, with Lyle, and a twenty-foot boat called
the Eventually. She took him eleven years and she is beautiful. Behind her
is a door, of the sort that you would use for a person.

Lyle spent thirty-one years with County Weights and Measures, and he cannot
abide a contradiction. Show him one and he will give up a belief on the
spot. It will be whichever one he can best spare.

"Come to see her off?" he says.

You could say:
  1. follow tape      Let's put a tape on her, and then on the door.
  2. follow eyes      Come stand by the furnace, and look at them both at
                      once.
  3. follow neighbor  Take it from me. She's wider than that door.
  4. strengthen tape  Tell me again about the time you caught the carpet
                      warehouse.
  5. strengthen sums  Whatever became of Miss Halvorsen?
  6. strengthen eyes  They say you could spot a short pound of butter from
                      across the store.
  7. strengthen oak   Where did you find oak like this?
  8. strengthen fit   If anyone can get her through there, Lyle, it's you.

(Type a number, or: beliefs, why NAME, look, hint, goodnight, help)

> 1

You say, "Let's put a tape on her, and then on the door."

You get the dumb end. "Eighty-eight inches," he says, with pride. "And
thirty-two." He writes both on his cuff, a good way apart.

  | Concludes:   The boat is 88 inches and the door is 32. (inches 69)

You could say:
  1. follow inches    Which is more, Lyle, eighty-eight or thirty-two?
  2. follow eyes      Come stand by the furnace, and look at them both at
                      once.
  3. follow neighbor  Take it from me. She's wider than that door.
  4. strengthen tape  Tell me again about the time you caught the carpet
                      warehouse.
  5. strengthen sums  Whatever became of Miss Halvorsen?
  6. strengthen eyes  They say you could spot a short pound of butter from
                      across the store.
  7. strengthen oak   Where did you find oak like this?
  8. strengthen fit   If anyone can get her through there, Lyle, it's you.

(Type a number, or: beliefs, why NAME, look, hint, goodnight, help)

> 1

You say, "Which is more, Lyle, eighty-eight or thirty-two?"

"Eighty-eight, by fifty-six. So she's wider than the door." He has always
enjoyed a quiz. "Ask me another."

  | Concludes:   The boat is wider than the door. (wider 68)

You could say:
  1. confront         She's wider than the door, she doesn't squash, and
                      she'll fit. Pick two.
  2. follow eyes      Come stand by the furnace, and look at them both at
                      once.
  3. follow neighbor  Take it from me. She's wider than that door.
  4. strengthen tape  Tell me again about the time you caught the carpet
                      warehouse.
  5. strengthen sums  Whatever became of Miss Halvorsen?
  6. strengthen eyes  They say you could spot a short pound of butter from
                      across the store.
  7. strengthen oak   Where did you find oak like this?
  8. strengthen fit   If anyone can get her through there, Lyle, it's you.

(Type a number, or: beliefs, why NAME, look, hint, goodnight, help)

> 3

You say, "Take it from me. She's wider than that door."

"Well, if you say so," says Lyle warmly. "You've never steered me wrong."
You have the feeling of having put your thumb under something.

  | Concludes:   The boat is wider than the door. (wider 68)

You could say:
  1. confront         She's wider than the door, she doesn't squash, and
                      she'll fit. Pick two.
  2. follow eyes      Come stand by the furnace, and look at them both at
                      once.
  3. strengthen tape  Tell me again about the time you caught the carpet
                      warehouse.
  4. strengthen sums  Whatever became of Miss Halvorsen?
  5. strengthen eyes  They say you could spot a short pound of butter from
                      across the store.
  6. strengthen oak   Where did you find oak like this?
  7. strengthen fit   If anyone can get her through there, Lyle, it's you.

(Type a number, or: beliefs, why NAME, look, hint, goodnight, help)

> 1

You say, "She's wider than the door, she doesn't squash, and she'll fit.
Pick two."

"Say it again slower." You say it again slower. He counts it off on three
fingers, and looks at the fingers.

"No," he agrees. "That can't stand."

  | Weighs:      tape 7, neighbor 12, sums 24, oak 33, wider 68, inches 69,
                 fit 90
  | Drops:       Tape measures tell the truth. (tape 7)
  | With it:     I am five foot eleven. (height 38)
  | With it:     The boat is 88 inches and the door is 32. (inches 69)
  | Keeps:       The boat is wider than the door. (wider has other support)
  | Takes up:    Tape measures make things up. (fibs 14)

"I never did trust these things," says the former Deputy Inspector of
Weights and Measures, and drops his tape in the scrap bin. He is no longer
any particular height.

He checks. The contradiction is still there. He rolls up his sleeves.

  | Weighs:      neighbor 12, oak 33, wider 68, fit 90
  | Drops:       My neighbor talks sense. (neighbor 12)
  | With it:     The boat is wider than the door. (wider 68)

"No offense," says Lyle, "but I think you may be an idiot." He says it
kindly, and moves the chisels to where you can't reach them.

You could say:
  1. follow eyes      Come stand by the furnace, and look at them both at
                      once.
  2. follow fibs      If tapes make things up, what did you cut her planks
                      to?
  3. restore neighbor I brought your ladder back, by the way. I oiled the
                      hinges.
  4. strengthen sums  Whatever became of Miss Halvorsen?
  5. strengthen eyes  They say you could spot a short pound of butter from
                      across the store.
  6. strengthen oak   Where did you find oak like this?
  7. strengthen fit   If anyone can get her through there, Lyle, it's you.

(Type a number, or: beliefs, why NAME, look, hint, goodnight, help)

> look door

Thirty-two inches, painted green. Low down on the frame, where you'd have to
be kneeling, someone has penciled 32, and the date, nine years ago. Under it
is another 32, from the next day. They go on down to the floor.

That gives you something to say.

You could say:
  1. follow eyes      Come stand by the furnace, and look at them both at
                      once.
  2. follow fibs      If tapes make things up, what did you cut her planks
                      to?
  3. restore neighbor I brought your ladder back, by the way. I oiled the
                      hinges.
  4. ease fit         I saw the pencil marks. That's a long time to be alone
                      with a number.
  5. strengthen sums  Whatever became of Miss Halvorsen?
  6. strengthen eyes  They say you could spot a short pound of butter from
                      across the store.
  7. strengthen oak   Where did you find oak like this?
  8. strengthen fit   If anyone can get her through there, Lyle, it's you.

(Type a number, or: beliefs, why NAME, look, hint, goodnight, help)

> 4

You say, "I saw the pencil marks. That's a long time to be alone with a
number."

"That's just a thing I do," says Lyle. "When I can't sleep."

You don't say anything.

"The first time, she was only ribs. I could have taken her apart in a
weekend. I thought, I'll get to that, and I went ahead and did a plank." He
rubs his knee. "It was such a good plank."

  | Down by 15:  It will fit somehow. (fit 75)

You could say:
  1. follow eyes      Come stand by the furnace, and look at them both at
                      once.
  2. follow fibs      If tapes make things up, what did you cut her planks
                      to?
  3. restore neighbor I brought your ladder back, by the way. I oiled the
                      hinges.
  4. strengthen sums  Whatever became of Miss Halvorsen?
  5. strengthen eyes  They say you could spot a short pound of butter from
                      across the store.
  6. strengthen oak   Where did you find oak like this?
  7. strengthen fit   If anyone can get her through there, Lyle, it's you.

(Type a number, or: beliefs, why NAME, look, hint, goodnight, help)

> look bench

Every tool hangs inside its own painted outline. Tacked above them is a
postcard of a ship in a bottle. The back says THINKING OF YOU - RAY. There
is one for each year.

That gives you something to say.

You could say:
  1. follow eyes      Come stand by the furnace, and look at them both at
                      once.
  2. follow fibs      If tapes make things up, what did you cut her planks
                      to?
  3. restore neighbor I brought your ladder back, by the way. I oiled the
                      hinges.
  4. ease fit         Never mind Ray. I've had a sofa stuck on my stairs
                      since 2019.
  5. strengthen sums  Whatever became of Miss Halvorsen?
  6. strengthen eyes  They say you could spot a short pound of butter from
                      across the store.
  7. strengthen oak   Where did you find oak like this?
  8. strengthen fit   If anyone can get her through there, Lyle, it's you.

(Type a number, or: beliefs, why NAME, look, hint, goodnight, help)

> 4

You say, "Never mind Ray. I've had a sofa stuck on my stairs since 2019."

"The plaid one? I thought that was a landing." You tell him that you climb
over it to go to bed, and that you had measured it first, twice.

"And people still come to the house," he says slowly. "They come to the
house, and they think no less of you." You let that stand.

  | Down by 15:  It will fit somehow. (fit 60)

You could say:
  1. follow eyes      Come stand by the furnace, and look at them both at
                      once.
  2. follow fibs      If tapes make things up, what did you cut her planks
                      to?
  3. restore neighbor I brought your ladder back, by the way. I oiled the
                      hinges.
  4. strengthen sums  Whatever became of Miss Halvorsen?
  5. strengthen eyes  They say you could spot a short pound of butter from
                      across the store.
  6. strengthen oak   Where did you find oak like this?
  7. strengthen fit   If anyone can get her through there, Lyle, it's you.

(Type a number, or: beliefs, why NAME, look, hint, goodnight, help)

> look boat

The Eventually has forty coats of varnish and not one visible screw. On the
transom is a last small cleat, held on with masking tape. There are eleven
other cleats in a coffee can, all perfect, and each has a date on it and the
word NO.

That gives you something to say.

You could say:
  1. follow eyes      Come stand by the furnace, and look at them both at
                      once.
  2. follow fibs      If tapes make things up, what did you cut her planks
                      to?
  3. restore neighbor I brought your ladder back, by the way. I oiled the
                      hinges.
  4. ease fit         Twelve tries at one cleat. What happens when she's
                      finished, Lyle?
  5. strengthen sums  Whatever became of Miss Halvorsen?
  6. strengthen eyes  They say you could spot a short pound of butter from
                      across the store.
  7. strengthen oak   Where did you find oak like this?
  8. strengthen fit   If anyone can get her through there, Lyle, it's you.

(Type a number, or: beliefs, why NAME, look, hint, goodnight, help)

> 4

You say, "Twelve tries at one cleat. What happens when she's finished,
Lyle?"

He picks at the masking tape. "After supper I say, 'Well, I'll be
downstairs.' That's what I say. I don't know what else a person says."

You mention that your porch is coming away from your house, and that you've
been meaning to ask someone. It could take years.

"I've seen that porch," says Lyle, with the first stirrings of hope. "It
could take five."

  | Down by 15:  It will fit somehow. (fit 45)

You could say:
  1. follow eyes      Come stand by the furnace, and look at them both at
                      once.
  2. follow fibs      If tapes make things up, what did you cut her planks
                      to?
  3. restore neighbor I brought your ladder back, by the way. I oiled the
                      hinges.
  4. strengthen sums  Whatever became of Miss Halvorsen?
  5. strengthen eyes  They say you could spot a short pound of butter from
                      across the store.
  6. strengthen oak   Where did you find oak like this?
  7. strengthen fit   If anyone can get her through there, Lyle, it's you.

(Type a number, or: beliefs, why NAME, look, hint, goodnight, help)

> 5

You say, "They say you could spot a short pound of butter from across the
store."

"From the parking lot, once." He tries to look modest, and can't find the
place to start. "Fifteen and a half ounces. The manager cried."

  | Up by 38:    I can trust my own eyes. (eyes 56)

You could say:
  1. follow eyes      Come stand by the furnace, and look at them both at
                      once.
  2. follow fibs      If tapes make things up, what did you cut her planks
                      to?
  3. restore neighbor I brought your ladder back, by the way. I oiled the
                      hinges.
  4. strengthen sums  Whatever became of Miss Halvorsen?
  5. strengthen oak   Where did you find oak like this?
  6. strengthen fit   If anyone can get her through there, Lyle, it's you.

(Type a number, or: beliefs, why NAME, look, hint, goodnight, help)

> 5

You say, "Where did you find oak like this?"

"It's the tree that stopped Ray's Buick. Forty miles an hour, and it never
dropped an acorn." He pats the hull. "Ray was fine. But I thought, there's a
tree with convictions."

  | Up by 24:    Oak does not squash. (oak 57)

You could say:
  1. follow eyes      Come stand by the furnace, and look at them both at
                      once.
  2. follow fibs      If tapes make things up, what did you cut her planks
                      to?
  3. restore neighbor I brought your ladder back, by the way. I oiled the
                      hinges.
  4. strengthen sums  Whatever became of Miss Halvorsen?
  5. strengthen fit   If anyone can get her through there, Lyle, it's you.

(Type a number, or: beliefs, why NAME, look, hint, goodnight, help)

> 1

You say, "Come stand by the furnace, and look at them both at once."

It turns out that he has never stood there. "Huh," he says. "You can't see
the door for the boat. She must be the wider of the two."

  | Concludes:   The boat is wider than the door. (wider 68)

Then he stops. He has seen where this goes, and he doesn't need it laid out
twice.

  | Weighs:      fit 45, eyes 56, oak 57, wider 68
  | Drops:       It will fit somehow. (fit 45)
  | Takes up:    She is not going out that door. (stuck 98)

Lyle turns around. It takes him a while, as he is out of practice in this
room. He stands with his arms at his sides and looks at the door, all
thirty-two inches of it. The furnace comes on, and goes off again. "Well,"
he says. "That was never going to work."

Marked: door. (To return, type: back door)

You could say:
  1. follow fibs      If tapes make things up, what did you cut her planks
                      to?
  2. restore neighbor I brought your ladder back, by the way. I oiled the
                      hinges.
  3. confront         She can't use the door, and she's going to float. So
                      what gives?

(Type a number, or: beliefs, why NAME, look, hint, goodnight, help)

> 3

You say, "She can't use the door, and she's going to float. So what gives?"

You go through it with him. If the wall stays up and the house stays put and
she stays in one piece, then she stays here. And if she stays here, and the
water stays out there...

"Yes, yes," says Lyle. "I'm ahead of you." He takes both pencils from behind
his ears.

  | Weighs:      dry 36, house 43, whole 61, wall 74, float 87, stuck 98
  | Drops:       Water belongs outdoors. (dry 36)

"We've been looking at it backwards," says Lyle. "Why take the boat to the
water?" He is eyeing the hose. "She only draws two feet."

You could say:
  1. follow fibs      If tapes make things up, what did you cut her planks
                      to?
  2. restore neighbor I brought your ladder back, by the way. I oiled the
                      hinges.
  3. restore dry      Aren't those Dot's peaches on the bottom shelf? All
                      sixty jars?
  4. end the evening  I'll get the hose.

(Type a number, or: beliefs, why NAME, look, hint, goodnight, help)

> 3

You say, "Aren't those Dot's peaches on the bottom shelf? All sixty jars?"

"They'd be sealed," he says. You point out that the labels wouldn't. He
pictures a winter of not knowing whether it's peaches or beets, and who
would be blamed.

  | Takes back:  Water belongs outdoors. (dry 89)

Then he stops. He has seen where this goes, and he doesn't need it laid out
twice.

  | Weighs:      house 43, whole 61, wall 74, float 87, dry 89, stuck 98
  | Drops:       A house stays where you put it. (house 43)

"It isn't the boat that's in the wrong place," says Lyle. "It's the house."
He has a catalog of jacks. He seems to have had it for some time.

You could say:
  1. follow fibs      If tapes make things up, what did you cut her planks
                      to?
  2. restore neighbor I brought your ladder back, by the way. I oiled the
                      hinges.
  3. restore house    There are wrens nesting over your porch light. Who's
                      going to tell them?
  4. end the evening  How many jacks would we need?

(Type a number, or: beliefs, why NAME, look, hint, goodnight, help)

> 3

You say, "There are wrens nesting over your porch light. Who's going to tell
them?"

"They'd come home and it would be nine feet higher." He puts down the jack
catalog. "No. You can't do that to a person."

  | Takes back:  A house stays where you put it. (house 91)

Then he stops. He has seen where this goes, and he doesn't need it laid out
twice.

  | Weighs:      whole 61, wall 74, float 87, dry 89, house 91, stuck 98
  | Drops:       A boat should be in one piece. (whole 61)

"It isn't that she won't go through," says Lyle. "It's that she won't go
through all at once." He takes down the big saw, and his hand is almost
steady.

You could say:
  1. follow fibs      If tapes make things up, what did you cut her planks
                      to?
  2. restore neighbor I brought your ladder back, by the way. I oiled the
                      hinges.
  3. restore whole    Go ahead, then. Show me which plank you'd start on.
  4. end the evening  I'll hold the other end of the saw.

(Type a number, or: beliefs, why NAME, look, hint, goodnight, help)

> 3

You say, "Go ahead, then. Show me which plank you'd start on."

He rests the saw on one. No, that's the one he did the week of the blizzard.
He tries another. That one he did with his granddaughter. He goes all the
way around the boat, and hangs the saw back in its outline.

  | Takes back:  A boat should be in one piece. (whole 92)

Then he stops. He has seen where this goes, and he doesn't need it laid out
twice.

  | Weighs:      wall 74, float 87, dry 89, house 91, whole 92, stuck 98
  | Drops:       Dad's wall stays up. (wall 74)

Lyle walks over and lays his hand on the wall, on top of the larger
handprint. It's about the same size now. "It'll have to be you, then," he
says.

You could say:
  1. follow fibs      If tapes make things up, what did you cut her planks
                      to?
  2. restore neighbor I brought your ladder back, by the way. I oiled the
                      hinges.
  3. restore wall     You don't have to lose that wall, Lyle. Nobody's
                      making you.
  4. end the evening  The wall, then.

(Type a number, or: beliefs, why NAME, look, hint, goodnight, help)

> 4

You say, "The wall, then."

"The wall," says Lyle.

* * *

On Saturday Lyle opens up the wall. He doesn't work out the size beforehand,
having lost his faith in that sort of thing, but it's a beautiful job:
square, smooth, and finished with a steel frame set in concrete.

It is eighty-six inches wide.

You stand there together for some time. "You know," says Lyle, "I think
it'll fit somehow."

THE END: Near Enough (ending 9 of 13)

The evening is over. (Type: restart, back NAME, endings, quit)

