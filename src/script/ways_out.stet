// What's to be done once he has faced the door. Each belief that he can drop is a plan, and a new
// reason for it talks him out of that plan and on to the next cheapest.
import /src/remark { Remark }
import /src/support { Reason }

pub const remarks: List<Remark> = [
  Remark {
    move: :contradiction([:stuck, :float, :wall, :whole, :house, :dry]),
    line: "She can't use the door, and she's going to float. So what gives?",
    reply: """
      You go through it with him. If the wall stays up and the house stays put and she stays in one piece, then she stays here. And if she stays here, and the water stays out there...
      "Yes, yes," says Lyle. "I'm ahead of you." He takes both pencils from behind his ears.
      """,
  },
  Remark {
    move: :new_reason(Reason { belief: :dry, grounds: "Dot's peaches" }, 53),
    line: "Aren't those Dot's peaches on the bottom shelf? All sixty jars?",
    reply: """
      "They'd be sealed," he says. You point out that the labels wouldn't. He pictures a winter of not knowing whether it's peaches or beets, and who would be blamed.
      """,
  },
  Remark {
    move: :new_reason(Reason { belief: :house, grounds: "the wrens" }, 48),
    line: "There are wrens nesting over your porch light. Who's going to tell them?",
    reply: """
      "They'd come home and it would be nine feet higher." He puts down the jack catalog. "No. You can't do that to a person."
      """,
  },
  Remark {
    move: :new_reason(Reason { belief: :whole, grounds: "he couldn't start the cut" }, 31),
    line: "Go ahead, then. Show me which plank you'd start on.",
    reply: """
      He rests the saw on one. No, that's the one he did the week of the blizzard. He tries another. That one he did with his granddaughter. He goes all the way around the boat, and hangs the saw back in its outline.
      """,
  },
  Remark {
    move: :new_reason(Reason { belief: :wall, grounds: "he isn't ready, and needn't be" }, 19),
    line: "You don't have to lose that wall, Lyle. Nobody's making you.",
    reply: """
      "No," he says. "No, they're not, are they." He hasn't taken his hand off it.
      """,
  },
  Remark {
    move: :new_reason(Reason { belief: :float, grounds: "Dot has bought a hat" }, 10),
    line: "Dot has bought a hat for it, you know. It has an anchor on it.",
    reply: """
      "She hates hats," says Lyle. He has to look at the ceiling for a moment. "Well, then. Well, then, she's got to float."
      """,
  },
  Remark {
    move: :ease(:wall, 26),
    needs: [:has_seen(:wall)],
    line: "Why would your dad put a ten-foot beam over a three-foot door?",
    reply: """
      "He overbuilt. He..." Lyle gets the flashlight. The blocks under the beam aren't toothed into the rest. They never have been. It's a doorway, ten feet wide, filled in as neatly as a drawer.
      There is carpenter's pencil on the steel, and he has to stand on a bucket to read it. It says: FOR WHEN L. BUILDS SOMETHING.
      "I was six," says Lyle, from the bucket. "I'd made one birdhouse. It wouldn't go out the window."
      """,
  },
  Remark {
    move: :ease(:float, 38),
    needs: [:has_seen(:stairs)],
    line: "Whose cushion is that on the stairs? I don't think it's the lake she likes.",
    reply: """
      "That's just where Dot does the crossword." You ask since when. "Oh, since I started the keel. She says the light's better." You both look at the light.
      "She gets sick on the ferry," he says slowly. "She gets sick on the dock."
      """,
  },
]
