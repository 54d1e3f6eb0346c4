
IT WILL FIT SOMEHOW

Dot from next door catches you at the mailbox. "He's put the last coat on,"
she says. "He wants to launch on Saturday. Would you go down and have a
word? I'd do it, but I have to live here."

So here you are in Lyle's basement, with Lyle, and a twenty-foot boat called
the Eventually. She took him eleven years and she is beautiful. Behind her
is a door, of the sort that you would use for a person.

Lyle spent thirty-one years with County Weights and Measures, and he cannot
abide a contradiction. Show him one and he will give up a belief on the
spot. It will be whichever one he can best spare.

"Come to see her off?" he says.

You could say:
  1. follow tape      Let's put a tape on her, and then on the door.
  2. follow eyes      Come stand by the furnace, and look at them both at
                      once.
  3. follow neighbor  Take it from me. She's wider than that door.
  4. strengthen tape  Tell me again about the time you caught the carpet
                      warehouse.
  5. strengthen sums  Whatever became of Miss Halvorsen?
  6. strengthen eyes  They say you could spot a short pound of butter from
                      across the store.
  7. strengthen oak   Where did you find oak like this?
  8. strengthen fit   If anyone can get her through there, Lyle, it's you.

(Type a number, or: beliefs, why NAME, look, hint, goodnight, help)

> help

Help Lyle face the door. You can type:
  1, 2, 3...  say one of the numbered things
  say         list them again, as an empty line also does
  beliefs     list what he believes, and how dearly
  why NAME    ask about one belief, as in: why tape
  look THING  look at something, as in: look door
  praise NAME make a belief that he holds dearer by 10, once an evening, as
              in: praise house. Of two equal figures, the praised one counts
              as the dearer. He lets it go by if it would leave no way to
              get him to face the door
  hint        get advice from upstairs
  goodnight   go home, and let him act on what he now believes
  mark NAME   remember the evening as it stands, as in: mark quiz
  back NAME   return to that mark. The mark door is set for you when he
              faces the door
  back        list your marks
  restart     begin a fresh evening
  endings     list the endings that you have found
  clue NUMBER get a nudge toward that ending, as in: clue 3
  quit        stop playing, with no ending

Full stops, question marks and exclamation marks at the end of a command are
ignored.

Each thing that you could say is labeled with what it does:
  follow      shows him a consequence of what he believes
  confront    lays out a contradiction. He drops the cheapest belief that it
              rests on, and any conclusion that has no other support
  strengthen  makes a belief dearer to him
  ease        makes one easier to give up. You'll have to look around first
  restore     gives him a new reason for one that he has dropped

> ?

Help Lyle face the door. You can type:
  1, 2, 3...  say one of the numbered things
  say         list them again, as an empty line also does
  beliefs     list what he believes, and how dearly
  why NAME    ask about one belief, as in: why tape
  look THING  look at something, as in: look door
  praise NAME make a belief that he holds dearer by 10, once an evening, as
              in: praise house. Of two equal figures, the praised one counts
              as the dearer. He lets it go by if it would leave no way to
              get him to face the door
  hint        get advice from upstairs
  goodnight   go home, and let him act on what he now believes
  mark NAME   remember the evening as it stands, as in: mark quiz
  back NAME   return to that mark. The mark door is set for you when he
              faces the door
  back        list your marks
  restart     begin a fresh evening
  endings     list the endings that you have found
  clue NUMBER get a nudge toward that ending, as in: clue 3
  quit        stop playing, with no ending

Full stops, question marks and exclamation marks at the end of a command are
ignored.

Each thing that you could say is labeled with what it does:
  follow      shows him a consequence of what he believes
  confront    lays out a contradiction. He drops the cheapest belief that it
              rests on, and any conclusion that has no other support
  strengthen  makes a belief dearer to him
  ease        makes one easier to give up. You'll have to look around first
  restore     gives him a new reason for one that he has dropped

> q

You remember something in the oven.

> help
