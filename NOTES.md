# Notes

## Rules that must always hold
Lyle's rules, 1 to 7, hold within each evening, whatever a notebook's file contains. `back` and
`restart` put another evening in its place.

1. He never keeps a contradiction once it has been laid out for him, however much later it returns.
2. He gives up nothing without a contradiction, and I can always tell what he'll drop: the belief
   involved that has the lowest figure, and of two equal ones, the one that I didn't praise. So only
   a compliment may make two figures equal.
3. A conclusion falls when it has no other support, and only then. Beliefs can't hold each other up
   in a circle.
4. Whatever he has dropped stays dropped until he is given a new reason for it.
5. He takes one compliment at most in an evening, however I come back to it. It changes how dear
   that one belief is, and nothing else in his mind.
6. Until the evening is over, I can still get him to face the door, however badly I've argued and
   whatever I've praised.
7. Every ending can be reached, and the one I get fits what he believes.
8. Coming back, to a mark or in a later run, gives exactly the evening that I had. Whatever I say
   next goes as it would have gone then.
9. Play never lists an ending that I haven't reached. With a notebook, one that I've been shown is
   never lost, however many games are open on it, and even if the game is killed or the disk is full.

   There is one exception, which I accept. A save that fails at its last step is taken back, and the
   game doesn't lock the notebook's folder. So a second game loses its ending if, in the instant
   before that, it opens the notebook, leaves that ending, and reaches it again with the very same
   contents.
10. Each change is saved before its answer is printed, and never over a file whose bytes have changed
    since the game last read or wrote them, unless the file is now missing or empty. If the save
    fails, the game stops in place of that answer, and leaves the notebook as it was before that
    line. But if the new file is already in place, and the disk won't save the old one again, the
    notebook keeps the unanswered line, and the message says that it may have.

## Other rules that a player would notice

### Lyle's mind
- The beliefs "involved" in a contradiction are the ones that clash, and everything that those rest
  on. A conclusion has its own worth, and is dropped itself if it's the cheapest.
- If one drop isn't enough, he drops the cheapest of what's still involved, and so on until the
  contradiction is gone. He doesn't take the earlier ones back.
- A "new reason" is one that he has never accepted before, for that very belief. So getting a belief
  back neither revives the conclusions that fell with it, nor holds up the ones that survived.
- A belief can be strengthened or eased only while he holds it. A new reason also makes it dearer.
- The first time that he drops tape, sums, eyes or oak, he takes up a theory in its place. The one
  new reason for that belief is offered once the theory is gone, so a second drop is for good.

### The conversation
- Each remark can be made once, and is offered only while he believes what it relies on.
- The last comfort about the fit is offered only after he has dropped something.
- Dot can be asked to speak only after a second try at an argument has failed. If he then drops
  "Dot is never wrong", the evening ends at once.
- The arguments about the door, the comforts and the winch are offered only until he faces it, and
  the ways out only after. Nothing talks him back into the fit.
- Once he faces the door, the belief that he drops next is his plan. A new reason for it moves him
  on to the next cheapest, unless it's the cheapest even then. Dot says whether he can still be
  talked out of it. Her hints never call for a compliment.

### Endings
- He ends as "A Perfectly Consistent Man" only if no contradiction is left to lay out for him.
- The wall and the lake each have a gentler ending if that belief was eased first. If he opens the
  wall while he doubts tape or sums, the hole is too small.
- Lyle's rules don't bind the last line of "Near Enough", where he says that it'll fit somehow.
- After an ending, one line saying that the evening is over answers a number, `say`, an empty line,
  `look`, `hint`, `goodnight`, `mark` and `praise`.
- `endings` counts each ending once. A clue is true of what its ending takes, never gives its title,
  and is the same whether or not it has been found.

### Commands
- Some commands have other forms: `talk` for `say`, `say 2` for `2`, `b` for `beliefs`, `w` or `ask`
  for `why`, `l`, `x` or `examine` for `look`, `leave` or `good night` for `goodnight`, and `q` or
  `exit` for `quit`.
- A tab counts as a space, at the end of a line as it does between words.
- The praised belief comes after its equal in "Weighs", and before its equal in either part of
  `beliefs`.
- With anything but one mark's name, `back` lists the marks in ASCII order and changes nothing.
- The mark `door` is set just after each remark that makes him face the door, and at no other time.
- `quit`, or the end of the input, stops the game with no ending and exit code 0. Input that can't be
  read, an operand, or any option but `--notebook`, `-h` or `--help`, exits with 2. Output that can't
  be written exits with 101, or 141 for a closed pipe.

### The notebook
- A notebook has to be an ordinary file, or a link to one, so a pipe or a device is refused. When a
  file is refused or can't be saved, only a message that names it is printed, on standard error.
- A new notebook is written at once, and of two games that begin one at the same moment, one opens
  the other's. After that, a line that changes nothing writes nothing.
- Reformatting a notebook stops a game that has it open, and so does another game's save of the very
  same line. A file that's changed and changed back doesn't.
- A game that opens just before a failed save is taken back starts from the unanswered line. If it
  saves first, that line stays.
