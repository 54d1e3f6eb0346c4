// The argument about the door.
import /src/remark { Remark }
import /src/support { Reason }

const measured = Reason { belief: :inches, grounds: "you measured together", premises: [:tape] }
const looked = Reason { belief: :wider, grounds: "he stood back and looked", premises: [:eyes] }

const compared = Reason {
  belief: :wider,
  grounds: "88 is more than 32",
  premises: [:inches, :sums],
}

pub const measured_again = Reason { ..measured, grounds: "you measured again, from the other side" }
pub const compared_again = Reason { ..compared, grounds: "it's worse in metric" }
pub const looked_again = Reason { ..looked, grounds: "he saw her from outside" }

pub const arguments: List<Remark> = [
  Remark {
    move: :contradiction([:fit, :wider, :oak]),
    line: "She's wider than the door, she doesn't squash, and she'll fit. Pick two.",
    reply: """
      "Say it again slower." You say it again slower. He counts it off on three fingers, and looks at the fingers.
      "No," he agrees. "That can't stand."
      """,
  },
  Remark {
    move: :consequence(measured),
    line: "Let's put a tape on her, and then on the door.",
    reply: """
      You get the dumb end. "Eighty-eight inches," he says, with pride. "And thirty-two." He writes both on his cuff, a good way apart.
      """,
  },
  Remark {
    move: :consequence(compared),
    line: "Which is more, Lyle, eighty-eight or thirty-two?",
    reply: """
      "Eighty-eight, by fifty-six. So she's wider than the door." He has always enjoyed a quiz. "Ask me another."
      """,
  },
  Remark {
    move: :consequence(looked),
    line: "Come stand by the furnace, and look at them both at once.",
    reply: """
      It turns out that he has never stood there. "Huh," he says. "You can't see the door for the boat. She must be the wider of the two."
      """,
  },
  Remark {
    move: :consequence(Reason { belief: :wider, grounds: "you said so", premises: [:neighbor] }),
    line: "Take it from me. She's wider than that door.",
    reply: """
      "Well, if you say so," says Lyle warmly. "You've never steered me wrong." You have the feeling of having put your thumb under something.
      """,
  },
  Remark {
    move: :consequence(measured_again),
    needs: [:has_spent_any([measured])],
    line: "Measure twice, you always say. Let's try it from the other side.",
    reply: """
      From the other side it is eighty-eight and thirty-two. "That's quite a coincidence," says Lyle, and writes it on the other cuff.
      """,
  },
  Remark {
    move: :consequence(compared_again),
    needs: [:has_spent_any([compared])],
    line: "Try it in centimeters.",
    reply: """
      "Two hundred twenty-four, and eighty-one. So she's wider in Canada too." He shakes his head. "It's worse there, if anything."
      """,
  },
  Remark {
    move: :consequence(looked_again),
    needs: [:has_spent_any([looked])],
    line: "Go out in the yard, and tell me what you see through the door.",
    reply: """
      "Boat," he calls. And to the left? "More boat. It goes on behind the wall on both sides." He comes in and wipes his feet for some time.
      """,
  },
]

pub const encouragements: List<Remark> = [
  Remark {
    move: :strengthen(:tape, 45),
    line: "Tell me again about the time you caught the carpet warehouse.",
    reply: """
      "Thirty-five-inch yards! For nine years! They did the children's ward!" His color is up. "I walked in there with nothing but this tape." He takes it off his belt and gives it a wipe.
      """,
  },
  Remark {
    move: :strengthen(:sums, 30),
    line: "Whatever became of Miss Halvorsen?",
    reply: """
      "Ninety-six, and in Maple Court. I go Thursdays. She doesn't know me, but if I start the seven times table, she finishes it." He blows his nose. "It's all still in there, and it's all still right."
      """,
  },
  Remark {
    move: :strengthen(:eyes, 38),
    line: "They say you could spot a short pound of butter from across the store.",
    reply: """
      "From the parking lot, once." He tries to look modest, and can't find the place to start. "Fifteen and a half ounces. The manager cried."
      """,
  },
  Remark {
    move: :strengthen(:oak, 24),
    line: "Where did you find oak like this?",
    reply: """
      "It's the tree that stopped Ray's Buick. Forty miles an hour, and it never dropped an acorn." He pats the hull. "Ray was fine. But I thought, there's a tree with convictions."
      """,
  },
  Remark {
    move: :strengthen(:fit, 5),
    line: "If anyone can get her through there, Lyle, it's you.",
    reply: """
      "That means a lot," he says, and it plainly does. Overhead, somebody puts down a saucepan quite hard.
      """,
  },
]
