# It Will Fit Somehow

This is a short comedy that you play in a terminal, by reasoning with a man who would rather you
didn't. Your neighbor Lyle has spent eleven years building a boat in his basement. The boat is 88
inches wide and the door is 32. Your job is to go down and help him face that.

Lyle can't abide a contradiction. Show him one and he gives up a belief on the spot: whichever one
he cherishes least, such as his trust in tape measures. So you'll have to make the sensible beliefs
dear to him, and find out why the other one hurts. There are thirteen endings, and four of them
involve the wall.

## Playing an evening

Build the game and start it:

    stet build
    tmp/main

It sets the scene, and lists some things that you could say. Type a number and press Enter to say
one. For example, this command types `1` three times, and shows the last answer:

    $ printf '1\n1\n1\n' | tmp/main | tail -n 33
    You say, "She's wider than the door, she doesn't squash, and she'll fit.
    Pick two."

    "Say it again slower." You say it again slower. He counts it off on three
    fingers, and looks at the fingers.

    "No," he agrees. "That can't stand."

      | Weighs:      tape 7, sums 24, oak 33, wider 68, inches 69, fit 90
      | Drops:       Tape measures tell the truth. (tape 7)
      | With it:     I am five foot eleven. (height 38)
      | With it:     The boat is 88 inches and the door is 32. (inches 69)
      | With it:     The boat is wider than the door. (wider 68)
      | Takes up:    Tape measures make things up. (fibs 14)

    "I never did trust these things," says the former Deputy Inspector of
    Weights and Measures, and drops his tape in the scrap bin. He is no longer
    any particular height.

    You could say:
      1. follow eyes      Come stand by the furnace, and look at them both at
                          once.
      2. follow neighbor  Take it from me. She's wider than that door.
      3. follow fibs      If tapes make things up, what did you cut her planks
                          to?
      4. strengthen sums  Whatever became of Miss Halvorsen?
      5. strengthen eyes  They say you could spot a short pound of butter from
                          across the store.
      6. strengthen oak   Where did you find oak like this?
      7. strengthen fit   If anyone can get her through there, Lyle, it's you.

    (Type a number, or: beliefs, why NAME, look, hint, goodnight, help)

The notes in the margin show what happened in his mind. Each belief has a name, and a figure for how
dearly he holds it. He weighed six beliefs and dropped the cheapest, which was not the one that you
had hoped for.

An evening goes on until you agree to a plan, say `goodnight` or push him too far, and then you get
an ending. If you're stuck, type `hint`. These are the commands:

| Type | To |
|-|-|
| a number | say one of the things listed |
| `say`, or an empty line | see that list again |
| `beliefs` | see what he believes, and how dearly |
| `why tape` | ask about one belief, and see what it rests on |
| `look`, `look door` | look around, which gives you more to say |
| `praise house` | make a belief that he holds dearer by 10, once in an evening |
| `hint` | get advice from his wife, Dot |
| `goodnight` | go home, and let him act on what he now believes |
| `mark quiz` | remember the evening as it stands, by a name of 1 to 20 ASCII letters or digits |
| `back quiz`, `back` | return to that mark, or list your marks |
| `restart` | begin a fresh evening |
| `endings` | see which endings you've found |
| `clue 3` | get a nudge from Dot toward that ending |
| `help` | list these commands |
| `quit` | stop playing, with no ending |

Full stops, question marks, exclamation marks and spaces at the end of a line are ignored, so `1.`
and `why tape?` work too. A line with nothing else is read as it stands, and `?` is `help`.

### Your one compliment

`praise NAME` makes a belief that he holds dearer by 10 for the rest of the evening, even past 99.
He takes one in an evening. Marks and the notebook keep it, and you can pay it again after `restart`,
or by going `back` to before it.

That may make two figures equal, at once or later. The praised belief then counts as the dearer of
the two, even if he has dropped it and taken it back. So he always drops the lowest figure, and of
two equal ones, the one that you didn't praise.

He takes a compliment for any belief that he holds, unless it would leave no way to get him to face
the door. That's only so of the cat, until Dot can be asked or he has faced the door. If he lets one
go by, you still have it.

A compliment can close off a remark or an ending for that evening, and he won't warn you. Praise
fibs, and he may never take his tape back. Praise float, and he may never give up the lake. **Dot's
clues assume no compliment.**

### Trying another way

An ending finishes the evening, but not the game. You can `restart`, or go `back` to a mark as often
as you like, and Lyle will remember nothing of what came after it. Using a name again moves its
mark. Whenever he faces the door the game sets the mark `door`, so you needn't have that argument
twice. Marks and found endings outlast both `back` and `restart`.

## Keeping a notebook

Start the game with `--notebook FILE` to keep the evening, your marks and your found endings between
runs. Without that option, nothing is written. A missing or empty file becomes a new notebook, and
each change is saved before it's answered, so you can stop whenever you like. To go on, start the
game with the same file. Here one run begins a notebook and reaches an ending, and the next run
remembers it:

    $ echo goodnight | tmp/main --notebook tmp/lyle.notes | grep 'THE END'
    THE END: Somehow (ending 1 of 13)
    $ echo endings | tmp/main --notebook tmp/lyle.notes | grep 'Endings found'
    Endings found: 1 of 13. (For a nudge, type: clue NUMBER)

That's all that you need in order to play. The rest of this page says how far you can rely on the
game.

## The limits of a notebook

The game stops with a message and exit code 2 if it can't save, or if the file can't be read, isn't
a notebook, or holds an evening or mark that no play could have reached. It leaves a refused file
untouched.

A notebook lists what you said, praised and looked at, and the game plays that again to open it. So
if you reword a remark's line in the script, a notebook that has the old wording is refused, and so
is one whose compliment he would no longer take. Its list of found endings is taken on trust.

Any number of games can have a notebook open, but none saves over a file that has changed since it
last read or wrote it. It leaves the file untouched, says that it has changed in place of its answer,
and exits with 2. Start it again to go on from what the notebook now holds. A line that changes
nothing is still answered, and a file that has gone missing or empty is saved afresh.

Games take turns to save, but other programs don't, so what one of those writes in the very instant
of a save can be lost. There's one such gap between games too. If a disk fails at the last step of a
save, the game puts the old notebook back. Should a second game open the notebook in that instant,
and save its way back to the very same contents, its lines would be taken back as well.

A save that fails leaves the notebook as it was before that line, with one exception. If the new file
is already in place and the disk won't save the old one again, the notebook keeps the unanswered
line, and the message says that it may have.

## What's proved

These hold of Lyle's mind (src/mind.stet and src/support.stet), for any reasons and contradictions
in any order.

- He never holds all of a contradiction that has been laid out for him, and never forgets one.
- Each drop is over such a contradiction, while he still holds all of it. He weighs exactly the
  clashing beliefs and what they rest on, and drops one with the lowest figure. That's never the
  praised belief if another has the same figure.
- Anything else that he loses has lost its support. Every conclusion that he keeps rests on beliefs
  that he still holds, and never on a circle.
- As he makes each drop, he records exactly what fell with it, and what was kept by other support.
- A belief that he has dropped comes back only by a reason that he has never accepted before.

These hold of a whole evening (src/evening.stet, src/compliment.stet, src/endings.stet and
src/game.stet), whatever remarks the script has. Like the rules above, they hold in any evening that
a notebook opens, whatever its file contains.

- He always finishes thinking about a remark. If it lays out a contradiction he drops something, and
  every belief that he loses is in the account that's passed on to be told.
- A remark changes the worth of no belief but its own, and of that one by just its amount.
- A remark gives him no reason or contradiction but its own, except that he may take up the theory
  that src/lyle.stet lists for a belief that he has just dropped.
- Apart from `back` and `restart`, only a numbered remark or a compliment changes his mind. Neither
  makes him forget a contradiction, or gives him a belief back without a new reason.
- Asking, looking and praising never end the evening or the game, or make a remark unsayable.
- A compliment that he takes adds 10 to the named belief, makes it the dearer of two equals for the
  rest of the evening, and changes nothing else in his mind. One that he doesn't take changes nothing
  at all.
- He takes a compliment only for a belief that he holds. While you have yours and the evening isn't
  over, he takes it for any of those but the cat.
- He takes one compliment at most in an evening. No line but `back` or `restart` gives it back.
- Each of the thirteen endings comes only when he believes what its story takes for granted, as
  `fits` in src/endings.stet lists it. So he never chooses to open the wall, saw up the boat, lift
  the house, flood the basement or give up the lake while he holds the belief against it. (The winch
  is an accident.) Nor is he called perfectly consistent while he holds all of a contradiction in
  the script.

These hold of marks, endings and saving, within one run (src/game.stet, src/main.stet and
src/notebook_file.stet).

- `mark`, with a name that's allowed, keeps exactly the evening as it stands, and so does the mark
  `door` when he faces it. A mark is never lost, and moves only when it's set again. `back` gives
  exactly the evening that was marked and changes nothing else.
- No line loses a found ending. An ending is added when the evening comes to it, and only then.
- With a notebook, a change isn't answered until a save has succeeded.
- A save is made only over a file that has just been found missing, empty, as the game remembers it,
  or holding what the game was trying to save.

## What's only tested

**The proofs cover one run of the game, and they stop before anything is put into words.** They don't
cover how a typed line is read, what the script's remarks say or which of them are offered, or the
hints. Nor do they rule out a panic. The proofs about a remark rely on a check, made at run time,
that it's on offer when it's said, and so that none is made twice.

These are tested in every case.

- He can still be brought to face the door, and Dot's hint leads on toward it.
  test/every_evening.stet visits all of the 429,000 or so states that come before the door, with
  everything looked at. It counts two states as one if only the order of events differs. It also
  tries a compliment for the cat at every point, and slow/every_compliment.stet tries all the others.
- Only the praised belief can ever have the same figure as another, whichever remarks are made.
- The one new reason for tape, sums, eyes or oak waits for its theory to go, and the script keeps its
  other rules about when comfort and Dot are offered (src/script.tests).
- He quotes the boat's width only while he believes it. Nothing checks the rest of his words against
  his beliefs.

These are tested on random games, which are typed a line at a time and compared with a simple model
(src/transcript.tests). The games get to every remark and every ending. The model reads the same
script, so it can't tell if a remark's words don't match what the remark does.

- The menus, the notes in the margin, `beliefs` and `why` tell you truly what he did and what he
  believes, so his record of each drop gets to the page unchanged. The ending that's printed is the
  right one.
- He takes up a belief's theory just the first time that he drops that belief.
- Each hint can be typed, and doesn't end the evening.
- He takes just the compliments that he should, including one for the cat, and equal figures are
  listed in the right order.

These are tested on other random games (src/record.tests and src/notebook.tests), and on a simulated
machine (src/notebook_file.tests).

- The right game is saved, and the next run gets it back, with your marks, your endings and whether
  you've paid your compliment. A game that's written down and read back after every line is the same
  game, and gives the same answers.
- A game remembers the right contents for its file. Among three games' random lines, and edits to the
  file, it saves or stops just when it should.
- No other game gets in between a save's check and its write. Just one of the games that save at the
  same moment is answered, and a failed save isn't taken back over another game's.
  test/two_games.sh tries saving at the same moment with real processes.

These are tested on sample games.

- Dot's hints lead to a plan after random play, even if you haven't looked around, and whatever
  you've praised.
- Once he's asked what gives, he always has just one plan, and agreeing to it gets that plan's
  ending. Dot says that he can be talked out of a plan only when he can. The ways out are tried in
  every order, after one route to the door.
- Doing what a clue says gets its ending. The test's steps were written from the clues by hand.
- A shown ending outlasts a kill, a power cut or a failing disk, and a failed save leaves the
  notebook as it was, on a simulated machine. "The limits of a notebook" has the exceptions.
- Damaged and forged notebooks are refused, including one with a compliment that he wouldn't have
  taken.
- A mark can have just the names that are allowed, and the commands in "Trying another way" print
  what they should.
- Stops and spaces at the end of a line are ignored, for each command (src/command.tests).
- The game exits with the right code.
- Whole runs print just what the transcripts in test/cases show.

## The code

src/beliefs.stet lists the beliefs, src/script/ has what you can say, and src/lyle.stet has his side.
src/evening.stet applies a remark to his mind, and src/compliment.stet has the compliment.
src/game.stet does what each line asks, src/promises.stet spells out its claims, and src/marks.stet
has the rules about marks. The pages are worded in the modules narration, survey, menu, greeting,
help, progress, hints and clues.

src/record.stet writes an evening down and plays it again, and src/notebook.stet has the file's
form. Only src/notebook_file.stet touches that file, and only src/main.stet reads lines or prints
pages.

Tests share the routes in src/routes.tests, and the helpers in src/playing.tests and
src/typing.tests. test/cases.sh plays each transcript in test/cases through the built game.

`stet prove` checks the proofs, and `stet test --scripts` runs the tests and the search of every
state, which takes about fifteen seconds on four cores. After changing the script or a worth, also
run `stet run slow/every_compliment.stet`, which takes about three minutes.
