# It Will Fit Somehow

Your neighbor Lyle has spent eleven years building a boat in his basement. The boat is 88 inches
wide and the door is 32. Go down and have a word.

Lyle can't abide a contradiction. Show him one and he gives up a belief on the spot: whichever one
he cherishes least, such as his trust in tape measures. So you'll have to make the sensible beliefs
dear to him, and find out why the other one hurts. There are thirteen endings, and four of them
involve the wall.

## Playing

    stet build
    tmp/main

It reads and prints whole lines, and saves nothing. Type one of these:

| Type | To |
|-|-|
| a number | say one of the things listed |
| `say`, or an empty line | see that list again |
| `beliefs` | see what he believes, and how dearly |
| `why tape` | ask about one belief, and see what it rests on |
| `look`, `look door` | look around, which gives you more to say |
| `hint` | get advice from his wife, Dot |
| `goodnight` | go home, and let him act on what he now believes |
| `help`, `quit` | |

Typing `1` three times gets you this far:

      | Weighs:      tape 7, sums 24, oak 33, wider 68, inches 69, fit 90
      | Drops:       Tape measures tell the truth. (tape 7)
      | With it:     I am five foot eleven. (height 38)
      | With it:     The boat is 88 inches and the door is 32. (inches 69)
      | With it:     The boat is wider than the door. (wider 68)
      | Takes up:    Tape measures make things up. (fibs 14)

## What's proved

These hold of Lyle's mind (src/mind.stet and src/support.stet), for any reasons and contradictions
in any order.

- He never holds all of a contradiction that has been laid out for him, and never forgets one.
- He drops nothing unless there's such a contradiction. Each belief that he chooses to drop is the
  least cherished of those that he weighs, and for a given contradiction he weighs exactly the
  clashing beliefs and what they rest on.
- Anything else that he loses has lost its support. Every conclusion that he keeps rests on beliefs
  that he still holds, and never on a circle.
- A belief that he has dropped comes back only by a reason that he has never accepted before.
- Strengthening or easing a belief moves that belief alone, by just that amount.

Of the endings, it's proved that he never chooses to open the wall, saw up the boat, lift the house,
flood the basement or give up the lake while he holds the belief against it. (The winch is an
accident.)

## What's only tested

- That he finishes thinking, and takes up the right contradiction at each step of a run of drops.
  Both are tested against a simple model of the rules.
- That the script hands his mind the right reasons and contradictions, and that the text tells you
  truly what he did. That's tested on sample games.
- That no two beliefs can ever be cherished equally, whichever remarks are made.
- That each ending can be reached, and that each remark can come up.
- That after random play which hasn't ended the evening, Dot's hints still lead him to face the door
  and settle on a plan.

It's checked at run time that a remark is on offer when it's said.

## The code

src/beliefs.stet lists the beliefs, src/script/ has what you can say, and src/lyle.stet has his side.
src/evening.stet applies a remark to his mind, and src/game.stet turns each line into a page of
text. Only src/main.stet reads or prints.
