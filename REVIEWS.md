# Reviews

## 2027-01-09, at 8958a57, after the compliment was added

**No bug found.**

### What I tried
- About a million random lines through the built program, against a separate model written from
  NOTES.md, with marks, compliments and 25,000 kills and reopenings of a notebook. Menus, worths and
  drops all agreed, and no tie came up. The model also agreed on taking or refusing 38,000
  compliments. Another 1,700 were too deep for it to decide.
- Every position past the door after one route there, with every compliment. He has at most one plan,
  and Dot is right about whether he can be talked out of it. In 300 evenings with random play and a
  try at a compliment, her hints led to a plan.
- 200 notebooks from the build before `praise`. They open, and go on with the same answers.
- A notebook cut short at each length, doubled, or with forged compliments and repeated fields. One
  reached through a link, a dangling link or a loop, or with an odd name. A save that fails.
- Bad bytes, CR LF, huge numbers, a closed input or output, and the game piped into itself.

### For the owner to decide
These are all gaps that README.md or NOTES.md names, or that follow from one. Worst first.

1. **He refuses the kind of compliment that the ticket asks for.** Type `1`, `1`, `4`, `praise sums`,
   `1`. He lets the compliment go by, and drops sums 24, where 34 would have outweighed oak 33. The
   reason is that six more remarks could put sums and eyes both at 56, and the answer doesn't say so.
   As the evening opens he refuses 13 of his 17 beliefs. That keeps rule 5, and is the first open
   question in NOTES.md.
2. **A game saves over whatever has happened to its notebook since it opened.** Start two games on one
   new notebook, and type `goodnight` in the first and then `1` in the second. The next run lists 0
   of 13 endings, though "Somehow" was shown, and nothing warns of it. A letter that's put in the
   notebook's place during a game is overwritten too. You asked for one game at a time, but a
   forgotten terminal is enough to break that.
3. **Rewording one remark would lock a player out of all their endings and marks.** A notebook in
   which one line differs from the script by a word is refused whole, as "no play could have reached
   what it holds". The file is left as it was.
4. **Slow compliments add up when a notebook opens.** One takes up to 0.7 s, and it's decided again in
   each run. Ten marks, each with `praise sums` after a different start, took 4 s to open.
