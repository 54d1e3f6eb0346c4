// Talking him out of the theories that he takes up. Each has a consequence, which clashes with
// something that he loves, and that in turn is a new reason for the belief that he gave up.
import /src/remark { Remark }
import /src/support { Reason }

pub const oak_again = Reason {
  belief: :oak,
  grounds: "he doesn't build soft boats",
  premises: [:craft],
}

const tape: List<Remark> = [
  Remark {
    move: :consequence(Reason {
      belief: :crooked,
      grounds: "he built her by tape",
      premises: [:fibs],
    }),
    line: "If tapes make things up, what did you cut her planks to?",
    reply: """
      "Why, to the..." He looks at the scrap bin. He looks along the hull. "Four thousand cuts," he says faintly, "and every one a rumor."
      """,
  },
  Remark {
    move: :contradiction([:crooked, :craft]),
    line: "So your best work is a heap of wrong-sized planks?",
    reply: """
      He hands you a cigarette paper and invites you, in a dangerous voice, to get it into any seam you like. You can't.
      """,
  },
  Remark {
    move: :new_reason(
      Reason { belief: :tape, grounds: "it built the boat", premises: [:craft] },
      21,
    ),
    needs: [:has_dropped(:fibs)],
    line: "That tape was right four thousand times running. She's the proof.",
    reply: """
      He fishes it out of the bin and blows the sawdust off. "I said some things," he tells it.
      """,
  },
  Remark {
    move: :new_reason(
      Reason { belief: :height, grounds: "you measured him tonight", premises: [:tape] },
      4,
    ),
    line: "Stand against the post. Let's get you your height back.",
    reply: """
      He stands against the post. It is five foot nine and a half. "Well?" he says. You look at his face, and then you hold the tape a little differently.
      """,
  },
]

const sums: List<Remark> = [
  Remark {
    move: :consequence(Reason {
      belief: :tie,
      grounds: "it's only a number",
      premises: [:opinion],
    }),
    line: "Then six pounds two needn't be more than five pounds fifteen.",
    reply: """
      "Not if a person felt otherwise," Lyle says generously. Then the figures begin to sound familiar.
      """,
  },
  Remark {
    move: :contradiction([:tie, :bass]),
    line: "Shall I call Ray and tell him it's a draw, or was yours bigger?",
    reply: """
      You get as far as taking out your phone. You had no idea that he could move like that.
      """,
  },
  Remark {
    move: :new_reason(
      Reason { belief: :sums, grounds: "three ounces of bass", premises: [:bass] },
      22,
    ),
    needs: [:has_dropped(:opinion)],
    line: "Bigger by three ounces. Where would you be without subtraction?",
    reply: """
      "Level with Ray," says Lyle, and shudders. He runs through a few sums under his breath, like a man counting his children after a fire.
      """,
  },
]

const eyes: List<Remark> = [
  Remark {
    move: :consequence(Reason {
      belief: :plain,
      grounds: "they met in a basement",
      premises: [:gloom],
    }),
    line: "Remind me which floor of the church you met Dot on.",
    reply: """
      "The basement. So strictly speaking she could have looked like anything." He has always been brave about following an argument. The footsteps overhead have stopped.
      """,
  },
  Remark {
    move: :contradiction([:plain, :dance]),
    line: "So was she a vision, or was it the lighting?",
    reply: """
      "It was NOT the lighting," says Lyle. "The lighting was terrible. She had to do it all herself."
      """,
  },
  Remark {
    move: :new_reason(
      Reason { belief: :eyes, grounds: "they picked out Dot", premises: [:dance] },
      23,
    ),
    needs: [:has_dropped(:gloom)],
    line: "Two hundred Lutherans, and those eyes picked her out.",
    reply: """
      "From behind a pillar," he admits. He puts his glasses back on. "Oh, you're over there."
      """,
  },
]

const oak: List<Remark> = [
  Remark {
    move: :consequence(Reason {
      belief: :soft,
      grounds: "what squeezes is soft",
      premises: [:cat],
    }),
    line: "If a door can squeeze her, so can a dock. Or a duck.",
    reply: """
      "A large duck," he says. "Going fast." But he is an honest man, and you can see him picturing the dent.
      """,
  },
  Remark {
    move: :contradiction([:soft, :craft]),
    line: "Your life's best work, and she's soft?",
    reply: """
      Lyle picks up the big mallet and hits the Eventually as hard as he can. The head comes off the mallet.
      """,
  },
  Remark {
    move: :new_reason(oak_again, 25),
    needs: [:has_dropped(:cat)],
    line: "Look at the mallet, Lyle. Now look at the boat.",
    reply: """
      "Not a mark," he says tenderly. "You couldn't squash her with a train."
      """,
  },
]

const neighbor: List<Remark> = [
  Remark {
    move: :new_reason(Reason { belief: :neighbor, grounds: "you brought the ladder back" }, 9),
    line: "I brought your ladder back, by the way. I oiled the hinges.",
    reply: """
      "Both hinges?" He thinks it over. An idiot would have done one. He moves the chisels part of the way back.
      """,
  },
]

pub const remarks: List<Remark> = tape + sums + eyes + oak + neighbor
