# It Will Fit Somehow

Your neighbor Lyle has spent eleven years building a boat in his basement. The boat is 88 inches
wide and the door is 32. Go down and have a word.

Lyle can't abide a contradiction. Show him one and he gives up a belief on the spot: whichever one
he cherishes least, such as his trust in tape measures. So you'll have to make the sensible beliefs
dear to him, and find out why the other one hurts. There are thirteen endings, and four of them
involve the wall.

## Playing

    stet build
    tmp/main

It reads and prints whole lines, and saves nothing. Type one of these:

| Type | To |
|-|-|
| a number | say one of the things listed |
| `say`, or an empty line | see that list again |
| `beliefs` | see what he believes, and how dearly |
| `why tape` | ask about one belief, and see what it rests on |
| `look`, `look door` | look around, which gives you more to say |
| `hint` | get advice from his wife, Dot |
| `goodnight` | go home, and let him act on what he now believes |
| `help`, `quit` | |

Typing `1` three times gets you this far:

      | Weighs:      tape 7, sums 24, oak 33, wider 68, inches 69, fit 90
      | Drops:       Tape measures tell the truth. (tape 7)
      | With it:     I am five foot eleven. (height 38)
      | With it:     The boat is 88 inches and the door is 32. (inches 69)
      | With it:     The boat is wider than the door. (wider 68)
      | Takes up:    Tape measures make things up. (fibs 14)

## What's proved

These hold of Lyle's mind (src/mind.stet and src/support.stet), for any reasons and contradictions
in any order.

- He never holds all of a contradiction that has been laid out for him, and never forgets one.
- Each drop is over such a contradiction, while he still holds all of it. He weighs exactly the
  clashing beliefs and what they rest on, and drops the least cherished.
- Anything else that he loses has lost its support. Every conclusion that he keeps rests on beliefs
  that he still holds, and never on a circle.
- As he makes each drop, he records exactly what fell with it, and what was kept by other support.
  That this record gets to the page unchanged is only tested.
- A belief that he has dropped comes back only by a reason that he has never accepted before.

These hold of a whole evening (src/evening.stet, src/endings.stet and src/game.stet), whatever
remarks the script has.

- He always finishes thinking about a remark. If it lays out a contradiction he drops something, and
  every belief that he loses is in the account that's passed on to be told.
- A remark gives him no reason or contradiction but its own, apart from the theories that he takes
  up. Each of those is the one that src/lyle.stet lists for a belief that he has just dropped, and
  hadn't dropped before that remark. It makes only its own belief dearer or cheaper, by just its
  amount.
- From one typed line to the next, he forgets no contradiction and gets nothing back without a new
  reason. Only saying a numbered remark changes his mind. Asking and looking never end the game, or
  make a remark unsayable.
- Each of the thirteen endings comes only when he believes what its story takes for granted, as
  `fits` in src/endings.stet lists it. So he never chooses to open the wall, saw up the boat, lift
  the house, flood the basement or give up the lake while he holds the belief against it. (The winch
  is an accident.) Nor is he called perfectly consistent while he holds all of a contradiction in
  the script. That he has only one plan at a time is only tested.

The proofs stop before anything is put into words. They don't cover how a typed line is read, what
the script's remarks say or which of them are offered, or the hints. Nor do they rule out a panic.

## What's only tested

In every case:

- That he can still be brought to face the door, and that Dot's hint leads on toward it.
  test/every_evening.stet visits all of the 429,000 or so states that come before the door, with
  everything looked at. It counts two states as one if only the order of events differs.
- That no two beliefs can ever be cherished equally, whichever remarks are made.
- That the one new reason for tape, sums, eyes or oak waits for its theory to go, and the script's
  other rules about when comfort and Dot are offered (src/script.tests).
- That he quotes the boat's width only while he believes it. Nothing checks the rest of his words
  against his beliefs.

On random games, typed a line at a time and compared with a simple model (src/transcript.tests):

- That the menus, the notes in the margin, `beliefs` and `why` tell you truly what he did and what
  he believes, and that the ending that's printed is the right one. These games get to every remark
  and every ending. The model reads the same script, so it can't tell if a remark's words don't
  match what the remark does.
- That each hint can be typed, and doesn't end the evening.

On sample games:

- That Dot's hints lead to a plan after random play, even if you haven't looked around.
- That once he's asked what gives, he always has just one plan, and agreeing to it gets that plan's
  ending. And that Dot says he can be talked out of a plan only when he can. The ways out are tried
  in every order, after one route to the door.
- The exit codes.

It's checked at run time that a remark is on offer when it's said, and so that none is made twice.
The proofs about a remark rely on that check.

## The code

src/beliefs.stet lists the beliefs, src/script/ has what you can say, and src/lyle.stet has his side.
src/evening.stet applies a remark to his mind, and src/game.stet turns each line into a page of
text. Only src/main.stet reads or prints.

`stet prove` checks the proofs, and `stet test --scripts` runs the tests and the search of every
state, which takes about ten seconds on four cores.
