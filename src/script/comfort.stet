// The things that make "it will fit somehow" easier to give up. None of them is about inches.
import /src/remark { Remark }

pub const remarks: List<Remark> = [
  Remark {
    move: :ease(:fit, 15),
    needs: [:has_seen(:door)],
    line: "I saw the pencil marks. That's a long time to be alone with a number.",
    reply: """
      "That's just a thing I do," says Lyle. "When I can't sleep."
      You don't say anything.
      "The first time, she was only ribs. I could have taken her apart in a weekend. I thought, I'll get to that, and I went ahead and did a plank." He rubs his knee. "It was such a good plank."
      """,
  },
  Remark {
    move: :ease(:fit, 15),
    needs: [:has_seen(:bench)],
    line: "Never mind Ray. I've had a sofa stuck on my stairs since 2019.",
    reply: """
      "The plaid one? I thought that was a landing." You tell him that you climb over it to go to bed, and that you had measured it first, twice.
      "And people still come to the house," he says slowly. "They come to the house, and they think no less of you." You let that stand.
      """,
  },
  Remark {
    move: :ease(:fit, 15),
    needs: [:has_seen(:boat), :has_dodged],
    line: "Twelve tries at one cleat. What happens when she's finished, Lyle?",
    reply: """
      He picks at the masking tape. "After supper I say, 'Well, I'll be downstairs.' That's what I say. I don't know what else a person says."
      You mention that your porch is coming away from your house, and that you've been meaning to ask someone. It could take years.
      "I've seen that porch," says Lyle, with the first stirrings of hope. "It could take five."
      """,
  },
]
