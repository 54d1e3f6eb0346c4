# Reviews

## 2027-01-09, at 8958a57, after the compliment was added

**No bug found.**

### What I tried
- About a million random lines through the built program, against a separate model written from
  NOTES.md, with marks, compliments and 25,000 kills and reopenings of a notebook. Menus, worths and
  drops all agreed, and no tie came up. The model also agreed on taking or refusing 38,000
  compliments. Another 1,700 were too deep for it to decide.
- Every position past the door after one route there, with every compliment. He has at most one plan,
  and Dot is right about whether he can be talked out of it. In 300 evenings with random play and a
  try at a compliment, her hints led to a plan.
- 200 notebooks from the build before `praise`. They open, and go on with the same answers.
- A notebook cut short at each length, doubled, or with forged compliments and repeated fields. One
  reached through a link, a dangling link or a loop, or with an odd name. A save that fails.
- Bad bytes, CR LF, huge numbers, a closed input or output, and the game piped into itself.

### For the owner to decide
These are all gaps that README.md or NOTES.md names, or that follow from one. Worst first.

1. **He refuses the kind of compliment that the ticket asks for.** Type `1`, `1`, `4`, `praise sums`,
   `1`. He lets the compliment go by, and drops sums 24, where 34 would have outweighed oak 33. The
   reason is that six more remarks could put sums and eyes both at 56, and the answer doesn't say so.
   As the evening opens he refuses 13 of his 17 beliefs. That keeps rule 5, and is the first open
   question in NOTES.md.
2. **A game saves over whatever has happened to its notebook since it opened.** Start two games on one
   new notebook, and type `goodnight` in the first and then `1` in the second. The next run lists 0
   of 13 endings, though "Somehow" was shown, and nothing warns of it. A letter that's put in the
   notebook's place during a game is overwritten too. You asked for one game at a time, but a
   forgotten terminal is enough to break that.
3. **Rewording one remark would lock a player out of all their endings and marks.** A notebook in
   which one line differs from the script by a word is refused whole, as "no play could have reached
   what it holds". The file is left as it was.
4. **Slow compliments add up when a notebook opens.** One takes up to 0.7 s, and it's decided again in
   each run. Ten marks, each with `praise sums` after a different start, took 4 s to open.

## 2027-01-09, at f0f9944, a second look at the same code

**No bug found.** The four points above are still open.

### What I tried
The review above played at random, so I searched every state of a throwaway model of the script, and
played samples from it through the built program. The model has 5.8 million states with no
compliment, counting two as one if they differ only in what no longer matters.

- Every compliment in every state, with no limit on depth. A copy of the game's quicker look ahead
  agreed in every state before the door, and in one in fifty after. So did the built program on 1,494
  cases, with the hardest for each belief among them. The slowest took 0.7 s.
- Everything that can follow a compliment that he takes: no tie, no dead end, never two plans.
- Dot's hint in all of those states, whatever has been looked at. She never speaks of a plan when
  there's none, ends the evening, or is wrong about talking him out of it. The built program gave the
  same hint in 6,033 samples.
- Clues 5 to 13, followed after three routes to the door, with and without a compliment. I also read
  what he says as he drops each belief that he can drop.
- A real terminal, with Ctrl-D in mid-line, Ctrl-C, a hangup, and a stop and resume. Odd options.
- A notebook that's deleted in play, has its folder moved, meets a limit on file size, or is the
  game's own input. One that's reformatted, padded with zeros, deeply nested, or has a million entries.
  One with 4,000 marks opens in 0.1 s.

### For the owner to decide
Both follow from the rules in NOTES.md, but nothing tells the player.

1. **`praise dry` is never taken, in any evening.** Its one new reason would bring it to 99, level
   with dance. So the compliment can never save "Water belongs outdoors", though at 36 it's the first
   thing that he drops past the door, and 46 would outweigh house 43. This is the sharpest case of
   the first open question in NOTES.md.
2. **A compliment can close a path for the rest of the evening.** Only `back` or `restart` reopens it.
   - Type `1`, `1`, `1`, `3`, `4`, `praise fibs`, `3`. He drops crooked 22 and keeps fibs 24, so
     "restore tape" is never offered. Praising opinion or gloom does the same for sums or eyes.
   - Type `3`, `1`, `look door`, `4`, `look bench`, `4`, `look boat`, `4`, `6`, `6`, `2`,
     `praise float`, and then `2` five times, as clue 12 says to. The lake at 97 never comes up, and
     `goodnight` gives "Inland Waters" where the clue leads you to expect "The Tarp".
