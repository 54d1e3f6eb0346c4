# Notes

## Open questions about the spec
- **Should a save that fails at its last step still be taken back?** It is, so that the notebook is
  as it was before that line. That leaves one gap in rule 9: in the instant before it's taken back, a
  second game would have to open the notebook, leave that ending, and reach it again with the very
  same contents. Keeping the unanswered line would close the gap. So would a lock on the notebook's
  folder, which the game may not touch today.

## Rules that must always hold
Lyle's rules, 1 to 7, are about one evening. `back` and `restart` put another evening in its place.

1. He never keeps a contradiction once it has been laid out for him, however much later it returns.
2. What he gives up is the least cherished belief involved, and he gives up nothing without a
   contradiction.
3. A conclusion falls when it has no other support, and only then. Beliefs can't hold each other up
   in a circle.
4. Whatever he has dropped stays dropped until he is given a new reason for it.
5. I can always tell what he'll drop: the lowest figure, and of two equal ones, the one that I didn't
   praise. So only a compliment may make two figures equal.
6. Until the evening is over, I can still get him to face the door, however badly I've argued and
   whatever I've praised.
7. Every ending can be reached, and the one I get fits what he believes.
8. Coming back, to a mark or in a later run, gives exactly the evening that I had. Whatever I say
   next goes as it would have gone then.
9. With a notebook, an ending that I've been shown is never lost, however many games are open on it,
   and even if the game is killed or the disk is full. Play never lists one that I haven't reached.
10. Lyle's rules hold in every evening, whatever a notebook's file contains.
11. A compliment changes how dear that one belief is, and nothing else in his mind.
12. He takes one compliment at most in an evening, however I come back to it.
13. A game never saves over a file whose contents have changed since it last read or wrote them,
    unless the file is now missing or empty.

## Other rules that a player would notice
- The beliefs "involved" in a contradiction are the ones that clash, and everything that those rest
  on. A conclusion has its own worth, and is dropped itself if it's the cheapest.
- If one drop isn't enough, he drops the cheapest of what's still involved, and so on until the
  contradiction is gone. He doesn't take the earlier ones back.
- A "new reason" is one that he has never accepted before, for that very belief. So getting a belief
  back neither revives the conclusions that fell with it, nor holds up the ones that survived.
- The rules don't bind the last line of "Near Enough", where he says that it'll fit somehow.
- Each remark can be made once, and is offered only while he believes what it relies on.
- A belief can be strengthened or eased only while he holds it. A new reason also makes it dearer.
- A compliment isn't a remark. Its 10 stay with the belief even if he drops it and takes it back.
- The praised belief comes after its equal in "Weighs", and before its equal in either part of
  `beliefs`.
- The first time that he drops tape, sums, eyes or oak, he takes up a theory in its place. The one
  new reason for that belief is offered once the theory is gone, so a second drop is for good.
- The last comfort about the fit is offered only after he has dropped something.
- Dot can be asked to speak only after a second try at an argument has failed. If he then drops
  "Dot is never wrong", the evening ends at once.
- The arguments about the door, the comforts and the winch are offered only until he faces it, and
  the ways out only after. Nothing talks him back into the fit.
- Once he faces the door, the belief that he drops next is his plan. A new reason for it moves him
  on to the next cheapest, unless it's the cheapest even then. Dot says whether he can still be
  talked out of it. Her hints and clues never call for a compliment.
- He ends as "A Perfectly Consistent Man" only if no contradiction is left to lay out for him.
- The wall and the lake each have a gentler ending if that belief was eased first. If he opens the
  wall while he doubts tape or sums, the hole is too small.
- After an ending, one line saying that the evening is over answers a number, `say`, an empty line,
  `look`, `hint`, `goodnight`, `mark` and `praise`. The other commands still work.
- A tab counts as a space, at the end of a line as it does between words.
- `endings` counts each ending once. A clue is true of what its ending takes, never gives its title,
  and is the same whether or not it has been found.
- `back` isn't a remark. With anything but one mark's name, it lists the marks in ASCII order and
  changes nothing.
- The mark `door` is set just after each remark that makes him face the door, and at no other time.
- A missing or empty notebook becomes a new one at once. Each change is saved before its answer is
  printed, and a line that changes nothing writes nothing.
- A file that can't be read, isn't a notebook, or holds an evening or mark that no play could have
  reached is left untouched. Only a message that names it is printed, on standard error.
- A notebook has to be an ordinary file, or a link to one. A pipe or a device is refused.
- If saving fails, the game stops with such a message in place of that answer, and the notebook is
  as it was before that line. But if the new file is already in place, and the disk won't save the
  old one again, the notebook keeps the unanswered line, and the message says that it may have.
- A game that opens just before such a save is taken back starts from the unanswered line. If it
  saves first, that line stays.
- "Changed" goes by the file's bytes. So reformatting a notebook stops a game that has it open, and
  so does another game's save of the very same line. A file that's changed and changed back doesn't.
- Of two games that begin a new notebook at the same moment, one opens the other's.
- `quit`, or the end of the input, stops the game with no ending and exit code 0. Input that can't be
  read, a notebook that's refused or can't be saved, an operand, or any option but `--notebook`, `-h`
  or `--help`, exits with 2. Output that can't be written exits with 101, or 141 for a closed pipe.
