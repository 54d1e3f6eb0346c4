# Notes

## Open questions about the spec
- **Which beliefs are "involved" in a contradiction?** Here: the ones that clash, and everything
  that those rest on. So Lyle can get out of "the boat is wider than the door" by giving up tape
  measures. A conclusion has its own worth, and is dropped itself if it's the cheapest.
- **What if dropping the cheapest isn't enough,** because the awkward conclusion has other support?
  Here: he drops the cheapest of what's still involved, and so on until the contradiction is gone.
  He doesn't take the earlier ones back, even though giving them up got him nowhere.
- **What is a "new reason"?** Here: one that he has never accepted before, for that very belief. So
  getting a belief back doesn't bring back the conclusions that fell with it.

## Rules that must always hold
1. He never keeps a contradiction once it has been laid out for him, however much later it returns.
2. What he gives up is the least cherished belief involved, and he gives up nothing without a
   contradiction.
3. A conclusion falls when it has no other support, and only then. Beliefs can't hold each other up
   in a circle.
4. Whatever he has dropped stays dropped until he is given a new reason for it.
5. No two beliefs are ever cherished equally, so I can always tell what he'll drop.
6. Until the evening is over, I can still get him to face the door, however badly I've argued.
7. Every ending can be reached, and the one I get fits what he believes.
