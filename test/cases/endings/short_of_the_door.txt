
IT WILL FIT SOMEHOW

Dot from next door catches you at the mailbox. "He's put the last coat on,"
she says. "He wants to launch on Saturday. Would you go down and have a
word? I'd do it, but I have to live here."

So here you are in Lyle's basement, with Lyle, and a twenty-foot boat called
the Eventually. She took him eleven years and she is beautiful. Behind her
is a door, of the sort that you would use for a person.

Lyle spent thirty-one years with County Weights and Measures, and he cannot
abide a contradiction. Show him one and he will give up a belief on the
spot. It will be whichever one he can best spare.

"Come to see her off?" he says.

You could say:
  1. follow tape      Let's put a tape on her, and then on the door.
  2. follow eyes      Come stand by the furnace, and look at them both at
                      once.
  3. follow neighbor  Take it from me. She's wider than that door.
  4. strengthen tape  Tell me again about the time you caught the carpet
                      warehouse.
  5. strengthen sums  Whatever became of Miss Halvorsen?
  6. strengthen eyes  They say you could spot a short pound of butter from
                      across the store.
  7. strengthen oak   Where did you find oak like this?
  8. strengthen fit   If anyone can get her through there, Lyle, it's you.

(Type a number, or: beliefs, why NAME, look, hint, goodnight, help)

> 6

You say, "They say you could spot a short pound of butter from across the
store."

"From the parking lot, once." He tries to look modest, and can't find the
place to start. "Fifteen and a half ounces. The manager cried."

  | Up by 38:    I can trust my own eyes. (eyes 56)

You could say:
  1. follow tape      Let's put a tape on her, and then on the door.
  2. follow eyes      Come stand by the furnace, and look at them both at
                      once.
  3. follow neighbor  Take it from me. She's wider than that door.
  4. strengthen tape  Tell me again about the time you caught the carpet
                      warehouse.
  5. strengthen sums  Whatever became of Miss Halvorsen?
  6. strengthen oak   Where did you find oak like this?
  7. strengthen fit   If anyone can get her through there, Lyle, it's you.

(Type a number, or: beliefs, why NAME, look, hint, goodnight, help)

> 2

You say, "Come stand by the furnace, and look at them both at once."

It turns out that he has never stood there. "Huh," he says. "You can't see
the door for the boat. She must be the wider of the two."

  | Concludes:   The boat is wider than the door. (wider 68)

You could say:
  1. confront         She's wider than the door, she doesn't squash, and
                      she'll fit. Pick two.
  2. follow tape      Let's put a tape on her, and then on the door.
  3. follow neighbor  Take it from me. She's wider than that door.
  4. strengthen tape  Tell me again about the time you caught the carpet
                      warehouse.
  5. strengthen sums  Whatever became of Miss Halvorsen?
  6. strengthen oak   Where did you find oak like this?
  7. strengthen fit   If anyone can get her through there, Lyle, it's you.

(Type a number, or: beliefs, why NAME, look, hint, goodnight, help)

> 1

You say, "She's wider than the door, she doesn't squash, and she'll fit.
Pick two."

"Say it again slower." You say it again slower. He counts it off on three
fingers, and looks at the fingers.

"No," he agrees. "That can't stand."

  | Weighs:      oak 33, eyes 56, wider 68, fit 90
  | Drops:       Oak does not squash. (oak 33)
  | Takes up:    A boat will squeeze through, like a cat. (cat 19)

"Then she must squash," says Lyle, with relief. He leans on the hull.
Nothing whatever happens. "There," he says.

You could say:
  1. follow tape      Let's put a tape on her, and then on the door.
  2. follow neighbor  Take it from me. She's wider than that door.
  3. follow cat       If a door can squeeze her, so can a dock. Or a duck.
  4. strengthen tape  Tell me again about the time you caught the carpet
                      warehouse.
  5. strengthen sums  Whatever became of Miss Halvorsen?
  6. strengthen fit   If anyone can get her through there, Lyle, it's you.
  7. end the evening  Like a cat. Fine. Let's get a winch.

(Type a number, or: beliefs, why NAME, look, hint, goodnight, help)

> 7

You say, "Like a cat. Fine. Let's get a winch."

"Ray has one," says Lyle.

* * *

On Saturday Lyle runs a cable out the basement door to Ray's truck, butters
the frame, and drops his hat as a signal.

Oak does not squash. The Eventually comes out into the sunshine without a
scratch, wearing the door around her bow and followed by most of the wall.
The kitchen settles four inches. Dot, at the sink, goes down with it and
does not turn around.

"There," says Lyle, in the dust. "Somehow."

THE END: The Winch (ending 3 of 13)

The evening is over. (Type: restart, back NAME, endings, quit)

> restart

IT WILL FIT SOMEHOW

Dot from next door catches you at the mailbox. "He's put the last coat on,"
she says. "He wants to launch on Saturday. Would you go down and have a
word? I'd do it, but I have to live here."

So here you are in Lyle's basement, with Lyle, and a twenty-foot boat called
the Eventually. She took him eleven years and she is beautiful. Behind her
is a door, of the sort that you would use for a person.

Lyle spent thirty-one years with County Weights and Measures, and he cannot
abide a contradiction. Show him one and he will give up a belief on the
spot. It will be whichever one he can best spare.

"Come to see her off?" he says.

You could say:
  1. follow tape      Let's put a tape on her, and then on the door.
  2. follow eyes      Come stand by the furnace, and look at them both at
                      once.
  3. follow neighbor  Take it from me. She's wider than that door.
  4. strengthen tape  Tell me again about the time you caught the carpet
                      warehouse.
  5. strengthen sums  Whatever became of Miss Halvorsen?
  6. strengthen eyes  They say you could spot a short pound of butter from
                      across the store.
  7. strengthen oak   Where did you find oak like this?
  8. strengthen fit   If anyone can get her through there, Lyle, it's you.

(Type a number, or: beliefs, why NAME, look, hint, goodnight, help)

> 3

You say, "Take it from me. She's wider than that door."

"Well, if you say so," says Lyle warmly. "You've never steered me wrong."
You have the feeling of having put your thumb under something.

  | Concludes:   The boat is wider than the door. (wider 68)

You could say:
  1. confront         She's wider than the door, she doesn't squash, and
                      she'll fit. Pick two.
  2. follow tape      Let's put a tape on her, and then on the door.
  3. follow eyes      Come stand by the furnace, and look at them both at
                      once.
  4. strengthen tape  Tell me again about the time you caught the carpet
                      warehouse.
  5. strengthen sums  Whatever became of Miss Halvorsen?
  6. strengthen eyes  They say you could spot a short pound of butter from
                      across the store.
  7. strengthen oak   Where did you find oak like this?
  8. strengthen fit   If anyone can get her through there, Lyle, it's you.

(Type a number, or: beliefs, why NAME, look, hint, goodnight, help)

> 3

You say, "Come stand by the furnace, and look at them both at once."

It turns out that he has never stood there. "Huh," he says. "You can't see
the door for the boat. She must be the wider of the two."

  | Concludes:   The boat is wider than the door. (wider 68)

You could say:
  1. confront         She's wider than the door, she doesn't squash, and
                      she'll fit. Pick two.
  2. follow tape      Let's put a tape on her, and then on the door.
  3. strengthen tape  Tell me again about the time you caught the carpet
                      warehouse.
  4. strengthen sums  Whatever became of Miss Halvorsen?
  5. strengthen eyes  They say you could spot a short pound of butter from
                      across the store.
  6. strengthen oak   Where did you find oak like this?
  7. strengthen fit   If anyone can get her through there, Lyle, it's you.

(Type a number, or: beliefs, why NAME, look, hint, goodnight, help)

> 2

You say, "Let's put a tape on her, and then on the door."

You get the dumb end. "Eighty-eight inches," he says, with pride. "And
thirty-two." He writes both on his cuff, a good way apart.

  | Concludes:   The boat is 88 inches and the door is 32. (inches 69)

You could say:
  1. confront         She's wider than the door, she doesn't squash, and
                      she'll fit. Pick two.
  2. follow inches    Which is more, Lyle, eighty-eight or thirty-two?
  3. strengthen tape  Tell me again about the time you caught the carpet
                      warehouse.
  4. strengthen sums  Whatever became of Miss Halvorsen?
  5. strengthen eyes  They say you could spot a short pound of butter from
                      across the store.
  6. strengthen oak   Where did you find oak like this?
  7. strengthen fit   If anyone can get her through there, Lyle, it's you.

(Type a number, or: beliefs, why NAME, look, hint, goodnight, help)

> 2

You say, "Which is more, Lyle, eighty-eight or thirty-two?"

"Eighty-eight, by fifty-six. So she's wider than the door." He has always
enjoyed a quiz. "Ask me another."

  | Concludes:   The boat is wider than the door. (wider 68)

You could say:
  1. confront         She's wider than the door, she doesn't squash, and
                      she'll fit. Pick two.
  2. strengthen tape  Tell me again about the time you caught the carpet
                      warehouse.
  3. strengthen sums  Whatever became of Miss Halvorsen?
  4. strengthen eyes  They say you could spot a short pound of butter from
                      across the store.
  5. strengthen oak   Where did you find oak like this?
  6. strengthen fit   If anyone can get her through there, Lyle, it's you.

(Type a number, or: beliefs, why NAME, look, hint, goodnight, help)

> 1

You say, "She's wider than the door, she doesn't squash, and she'll fit.
Pick two."

"Say it again slower." You say it again slower. He counts it off on three
fingers, and looks at the fingers.

"No," he agrees. "That can't stand."

  | Weighs:      tape 7, neighbor 12, eyes 18, sums 24, oak 33, wider 68,
                 inches 69, fit 90
  | Drops:       Tape measures tell the truth. (tape 7)
  | With it:     I am five foot eleven. (height 38)
  | With it:     The boat is 88 inches and the door is 32. (inches 69)
  | Keeps:       The boat is wider than the door. (wider has other support)
  | Takes up:    Tape measures make things up. (fibs 14)

"I never did trust these things," says the former Deputy Inspector of
Weights and Measures, and drops his tape in the scrap bin. He is no longer
any particular height.

He checks. The contradiction is still there. He rolls up his sleeves.

  | Weighs:      neighbor 12, eyes 18, oak 33, wider 68, fit 90
  | Drops:       My neighbor talks sense. (neighbor 12)
  | Keeps:       The boat is wider than the door. (wider has other support)

"No offense," says Lyle, "but I think you may be an idiot." He says it
kindly, and moves the chisels to where you can't reach them.

He checks. The contradiction is still there. He rolls up his sleeves.

  | Weighs:      eyes 18, oak 33, wider 68, fit 90
  | Drops:       I can trust my own eyes. (eyes 18)
  | With it:     The boat is wider than the door. (wider 68)
  | Keeps:       There was a moose at the Dairy Queen. (moose has other
                 support)
  | Takes up:    Nothing in a basement is how it looks. (gloom 17)

"Well, there's the trouble," says Lyle. "I've been going by what I see." He
folds his glasses and puts them away, and addresses his next remarks to the
water heater.

You could say:
  1. follow fibs      If tapes make things up, what did you cut her planks
                      to?
  2. follow gloom     Remind me which floor of the church you met Dot on.
  3. restore neighbor I brought your ladder back, by the way. I oiled the
                      hinges.
  4. strengthen sums  Whatever became of Miss Halvorsen?
  5. strengthen oak   Where did you find oak like this?
  6. strengthen fit   If anyone can get her through there, Lyle, it's you.

(Type a number, or: beliefs, why NAME, look, hint, goodnight, help)

> goodnight

You say that it's getting late. "Mind the third step," says Lyle.

* * *

Lyle no longer believes in measurement, the evidence of his senses, or you.
There is not one contradiction in him. He has never slept better.

In the fall he is elected to the county board.

THE END: A Perfectly Consistent Man (ending 2 of 13)

The evening is over. (Type: restart, back NAME, endings, quit)

> restart

IT WILL FIT SOMEHOW

Dot from next door catches you at the mailbox. "He's put the last coat on,"
she says. "He wants to launch on Saturday. Would you go down and have a
word? I'd do it, but I have to live here."

So here you are in Lyle's basement, with Lyle, and a twenty-foot boat called
the Eventually. She took him eleven years and she is beautiful. Behind her
is a door, of the sort that you would use for a person.

Lyle spent thirty-one years with County Weights and Measures, and he cannot
abide a contradiction. Show him one and he will give up a belief on the
spot. It will be whichever one he can best spare.

"Come to see her off?" he says.

You could say:
  1. follow tape      Let's put a tape on her, and then on the door.
  2. follow eyes      Come stand by the furnace, and look at them both at
                      once.
  3. follow neighbor  Take it from me. She's wider than that door.
  4. strengthen tape  Tell me again about the time you caught the carpet
                      warehouse.
  5. strengthen sums  Whatever became of Miss Halvorsen?
  6. strengthen eyes  They say you could spot a short pound of butter from
                      across the store.
  7. strengthen oak   Where did you find oak like this?
  8. strengthen fit   If anyone can get her through there, Lyle, it's you.

(Type a number, or: beliefs, why NAME, look, hint, goodnight, help)

> 6

You say, "They say you could spot a short pound of butter from across the
store."

"From the parking lot, once." He tries to look modest, and can't find the
place to start. "Fifteen and a half ounces. The manager cried."

  | Up by 38:    I can trust my own eyes. (eyes 56)

You could say:
  1. follow tape      Let's put a tape on her, and then on the door.
  2. follow eyes      Come stand by the furnace, and look at them both at
                      once.
  3. follow neighbor  Take it from me. She's wider than that door.
  4. strengthen tape  Tell me again about the time you caught the carpet
                      warehouse.
  5. strengthen sums  Whatever became of Miss Halvorsen?
  6. strengthen oak   Where did you find oak like this?
  7. strengthen fit   If anyone can get her through there, Lyle, it's you.

(Type a number, or: beliefs, why NAME, look, hint, goodnight, help)

> 2

You say, "Come stand by the furnace, and look at them both at once."

It turns out that he has never stood there. "Huh," he says. "You can't see
the door for the boat. She must be the wider of the two."

  | Concludes:   The boat is wider than the door. (wider 68)

You could say:
  1. confront         She's wider than the door, she doesn't squash, and
                      she'll fit. Pick two.
  2. follow tape      Let's put a tape on her, and then on the door.
  3. follow neighbor  Take it from me. She's wider than that door.
  4. strengthen tape  Tell me again about the time you caught the carpet
                      warehouse.
  5. strengthen sums  Whatever became of Miss Halvorsen?
  6. strengthen oak   Where did you find oak like this?
  7. strengthen fit   If anyone can get her through there, Lyle, it's you.

(Type a number, or: beliefs, why NAME, look, hint, goodnight, help)

> 1

You say, "She's wider than the door, she doesn't squash, and she'll fit.
Pick two."

"Say it again slower." You say it again slower. He counts it off on three
fingers, and looks at the fingers.

"No," he agrees. "That can't stand."

  | Weighs:      oak 33, eyes 56, wider 68, fit 90
  | Drops:       Oak does not squash. (oak 33)
  | Takes up:    A boat will squeeze through, like a cat. (cat 19)

"Then she must squash," says Lyle, with relief. He leans on the hull.
Nothing whatever happens. "There," he says.

You could say:
  1. follow tape      Let's put a tape on her, and then on the door.
  2. follow neighbor  Take it from me. She's wider than that door.
  3. follow cat       If a door can squeeze her, so can a dock. Or a duck.
  4. strengthen tape  Tell me again about the time you caught the carpet
                      warehouse.
  5. strengthen sums  Whatever became of Miss Halvorsen?
  6. strengthen fit   If anyone can get her through there, Lyle, it's you.
  7. end the evening  Like a cat. Fine. Let's get a winch.

(Type a number, or: beliefs, why NAME, look, hint, goodnight, help)

> 3

You say, "If a door can squeeze her, so can a dock. Or a duck."

"A large duck," he says. "Going fast." But he is an honest man, and you can
see him picturing the dent.

  | Concludes:   I have built a soft boat. (soft 27)

You could say:
  1. follow tape      Let's put a tape on her, and then on the door.
  2. follow neighbor  Take it from me. She's wider than that door.
  3. confront         Your life's best work, and she's soft?
  4. strengthen tape  Tell me again about the time you caught the carpet
                      warehouse.
  5. strengthen sums  Whatever became of Miss Halvorsen?
  6. strengthen fit   If anyone can get her through there, Lyle, it's you.
  7. end the evening  Like a cat. Fine. Let's get a winch.

(Type a number, or: beliefs, why NAME, look, hint, goodnight, help)

> 3

You say, "Your life's best work, and she's soft?"

Lyle picks up the big mallet and hits the Eventually as hard as he can. The
head comes off the mallet.

  | Weighs:      cat 19, soft 27, craft 84
  | Drops:       A boat will squeeze through, like a cat. (cat 19)
  | With it:     I have built a soft boat. (soft 27)

"Like a cat," he says with disgust, watching the mallet head roll under the
furnace. "I've never even liked cats."

You could say:
  1. follow tape      Let's put a tape on her, and then on the door.
  2. follow neighbor  Take it from me. She's wider than that door.
  3. restore oak      Look at the mallet, Lyle. Now look at the boat.
  4. strengthen tape  Tell me again about the time you caught the carpet
                      warehouse.
  5. strengthen sums  Whatever became of Miss Halvorsen?
  6. strengthen fit   If anyone can get her through there, Lyle, it's you.

(Type a number, or: beliefs, why NAME, look, hint, goodnight, help)

> 3

You say, "Look at the mallet, Lyle. Now look at the boat."

"Not a mark," he says tenderly. "You couldn't squash her with a train."

  | Takes back:  Oak does not squash. (oak 58)

Then he stops. He has seen where this goes, and he doesn't need it laid out
twice.

  | Weighs:      eyes 56, oak 58, wider 68, craft 84, fit 90
  | Drops:       I can trust my own eyes. (eyes 56)
  | With it:     The boat is wider than the door. (wider 68)
  | Keeps:       There was a moose at the Dairy Queen. (moose has other
                 support)
  | Takes up:    Nothing in a basement is how it looks. (gloom 17)

"Well, there's the trouble," says Lyle. "I've been going by what I see." He
folds his glasses and puts them away, and addresses his next remarks to the
water heater.

You could say:
  1. follow tape      Let's put a tape on her, and then on the door.
  2. follow neighbor  Take it from me. She's wider than that door.
  3. follow gloom     Remind me which floor of the church you met Dot on.
  4. strengthen tape  Tell me again about the time you caught the carpet
                      warehouse.
  5. strengthen sums  Whatever became of Miss Halvorsen?
  6. strengthen oak   Where did you find oak like this?
  7. strengthen fit   If anyone can get her through there, Lyle, it's you.

(Type a number, or: beliefs, why NAME, look, hint, goodnight, help)

> 3

You say, "Remind me which floor of the church you met Dot on."

"The basement. So strictly speaking she could have looked like anything." He
has always been brave about following an argument. The footsteps overhead
have stopped.

  | Concludes:   Dot may have been a trick of the light. (plain 26)

You could say:
  1. follow tape      Let's put a tape on her, and then on the door.
  2. follow neighbor  Take it from me. She's wider than that door.
  3. confront         So was she a vision, or was it the lighting?
  4. strengthen tape  Tell me again about the time you caught the carpet
                      warehouse.
  5. strengthen sums  Whatever became of Miss Halvorsen?
  6. strengthen oak   Where did you find oak like this?
  7. strengthen fit   If anyone can get her through there, Lyle, it's you.

(Type a number, or: beliefs, why NAME, look, hint, goodnight, help)

> 3

You say, "So was she a vision, or was it the lighting?"

"It was NOT the lighting," says Lyle. "The lighting was terrible. She had to
do it all herself."

  | Weighs:      gloom 17, plain 26, dance 99
  | Drops:       Nothing in a basement is how it looks. (gloom 17)
  | With it:     Dot may have been a trick of the light. (plain 26)

"There is nothing the matter with basements," he says. Overhead the
footsteps start again, and there may be some humming.

You could say:
  1. follow tape      Let's put a tape on her, and then on the door.
  2. follow neighbor  Take it from me. She's wider than that door.
  3. restore eyes     Two hundred Lutherans, and those eyes picked her out.
  4. strengthen tape  Tell me again about the time you caught the carpet
                      warehouse.
  5. strengthen sums  Whatever became of Miss Halvorsen?
  6. strengthen oak   Where did you find oak like this?
  7. strengthen fit   If anyone can get her through there, Lyle, it's you.

(Type a number, or: beliefs, why NAME, look, hint, goodnight, help)

> 3

You say, "Two hundred Lutherans, and those eyes picked her out."

"From behind a pillar," he admits. He puts his glasses back on. "Oh, you're
over there."

  | Takes back:  I can trust my own eyes. (eyes 79)

You could say:
  1. follow tape      Let's put a tape on her, and then on the door.
  2. follow neighbor  Take it from me. She's wider than that door.
  3. follow eyes      Go out in the yard, and tell me what you see through
                      the door.
  4. strengthen tape  Tell me again about the time you caught the carpet
                      warehouse.
  5. strengthen sums  Whatever became of Miss Halvorsen?
  6. strengthen oak   Where did you find oak like this?
  7. strengthen fit   If anyone can get her through there, Lyle, it's you.

(Type a number, or: beliefs, why NAME, look, hint, goodnight, help)

> 3

You say, "Go out in the yard, and tell me what you see through the door."

"Boat," he calls. And to the left? "More boat. It goes on behind the wall on
both sides." He comes in and wipes his feet for some time.

  | Concludes:   The boat is wider than the door. (wider 68)

Then he stops. He has seen where this goes, and he doesn't need it laid out
twice.

  | Weighs:      oak 58, wider 68, eyes 79, craft 84, fit 90, dance 99
  | Drops:       Oak does not squash. (oak 58)

He knows the way by now, and gives it up without a speech. "Sorry," he says.
"It's still the cheapest."

You could say:
  1. follow tape      Let's put a tape on her, and then on the door.
  2. follow neighbor  Take it from me. She's wider than that door.
  3. strengthen tape  Tell me again about the time you caught the carpet
                      warehouse.
  4. strengthen sums  Whatever became of Miss Halvorsen?
  5. strengthen fit   If anyone can get her through there, Lyle, it's you.
  6. follow dot       Dot? Could you come to the top of the stairs a minute?

(Type a number, or: beliefs, why NAME, look, hint, goodnight, help)

> 6

You say, "Dot? Could you come to the top of the stairs a minute?"

She was already there. She has been saving this for nine years, and she
takes no pleasure in it.

"It won't fit, dear," she says.

  | Concludes:   It won't fit, dear. (verdict 96)

You could say:
  1. follow tape      Let's put a tape on her, and then on the door.
  2. follow neighbor  Take it from me. She's wider than that door.
  3. strengthen tape  Tell me again about the time you caught the carpet
                      warehouse.
  4. strengthen sums  Whatever became of Miss Halvorsen?
  5. strengthen fit   If anyone can get her through there, Lyle, it's you.
  6. confront         You say it will, and Dot says it won't. One of you is
                      wrong.

(Type a number, or: beliefs, why NAME, look, hint, goodnight, help)

> 6

You say, "You say it will, and Dot says it won't. One of you is wrong."

It is so quiet that you can hear the varnish curing.

  | Weighs:      dot 72, fit 90, verdict 96
  | Drops:       Dot is never wrong. (dot 72)
  | With it:     There was a moose at the Dairy Queen. (moose 39)
  | With it:     It won't fit, dear. (verdict 96)

"Dorothy," says Lyle, in a voice that he has never used before, "I think you
may be mistaken."

* * *

The door at the top of the stairs closes, quite gently. A minute later it
opens, and a pillow comes down.

The Eventually sleeps two, and it's a comfort to Lyle to learn that the
berths are well made. On the ninth night he calls up the laundry chute that
he has been looking into it, and might be open to a new reason. A sandwich
comes down.

You are not asked to have a word again.

THE END: Berth (ending 4 of 13)

The evening is over. (Type: restart, back NAME, endings, quit)

> endings

Endings found: 3 of 13. (For a nudge, type: clue NUMBER)
  1. ?
  2. A Perfectly Consistent Man
  3. The Winch
  4. Berth
  5. ?
  6. ?
  7. ?
  8. ?
  9. ?
 10. ?
 11. ?
 12. ?
 13. ?

