# Notes

## Open questions about the spec
- **Which beliefs are "involved" in a contradiction?** Here: the ones that clash, and everything
  that those rest on. So Lyle can get out of "the boat is wider than the door" by giving up tape
  measures. A conclusion has its own worth, and is dropped itself if it's the cheapest.
- **What if dropping the cheapest isn't enough,** because the awkward conclusion has other support?
  Here: he drops the cheapest of what's still involved, and so on until the contradiction is gone.
  He doesn't take the earlier ones back, even though giving them up got him nowhere.
- **What is a "new reason"?** Here: one that he has never accepted before, for that very belief. So
  getting a belief back doesn't bring back the conclusions that fell with it. Nor does it hold up
  the ones that survived: with his eyes restored, the moose still rests on Dot alone.
- **Do the rules bind the endings' stories?** Here: not the last line of "Near Enough", where he
  says "I think it'll fit somehow" of the new hole. The alternative is to cut that joke.

## Rules that must always hold
1. He never keeps a contradiction once it has been laid out for him, however much later it returns.
2. What he gives up is the least cherished belief involved, and he gives up nothing without a
   contradiction.
3. A conclusion falls when it has no other support, and only then. Beliefs can't hold each other up
   in a circle.
4. Whatever he has dropped stays dropped until he is given a new reason for it.
5. No two beliefs are ever cherished equally, so I can always tell what he'll drop.
6. Until the evening is over, I can still get him to face the door, however badly I've argued.
7. Every ending can be reached, and the one I get fits what he believes.

## Other rules that a player would notice
- Each remark can be made once, and is offered only while he believes what it relies on.
- A belief can be strengthened or eased only while he holds it. A new reason also makes it dearer.
- The first time that he drops tape, sums, eyes or oak, he takes up a theory in its place. The one
  new reason for that belief is offered once the theory is gone, so a second drop is for good.
- The last comfort about the fit is offered only after he has dropped something.
- Dot can be asked to speak only after a second try at an argument has failed. If he then drops
  "Dot is never wrong", the evening ends at once.
- The arguments about the door, the comforts and the winch are offered only until he faces it, and
  the ways out only after. Nothing talks him back into the fit.
- Once he faces the door, the belief that he drops next is his plan. A new reason for it moves him
  on to the next cheapest, unless it was eased and is the cheapest even then. Dot says whether he
  can still be talked out of it.
- He ends as "A Perfectly Consistent Man" only if no contradiction is left to lay out for him.
- The wall and the lake each have a gentler ending if that belief was eased first. If he opens the
  wall while he doubts tape or sums, the hole is too small.
- `quit`, or the end of the input, stops the game with no ending and exit code 0. Input that can't be
  read, an operand, or any option but `-h` or `--help`, exits with 2. Output that can't be written
  exits with 101, or 141 for a closed pipe.
