// The last resort. Once a second try at some argument has failed there may be none left, so Dot can
// be asked. It's a risk, since he holds even her less dear than an uneased fit.
import /src/remark { Need, Remark }
import /src/support { Reason }
import ./door
import ./theories

const second_tries: List<Reason> = [
  door.measured_again,
  door.compared_again,
  door.looked_again,
  theories.oak_again,
]

pub const can_be_asked: Need = :has_spent_any(second_tries)

pub const remarks: List<Remark> = [
  Remark {
    move: :strengthen(:dot, 22),
    needs: [:has_seen(:stairs), can_be_asked],
    line: "Has Dot ever been wrong about anything? Even once?",
    reply: """
      "In 1983 she said I'd be no good to her at all," says Lyle. "And then in 1984 she said she'd been wrong. So either way she'd called it."
      """,
  },
  Remark {
    move: :consequence(Reason { belief: :verdict, grounds: "Dot said so", premises: [:dot] }),
    needs: [can_be_asked],
    line: "Dot? Could you come to the top of the stairs a minute?",
    reply: """
      She was already there. She has been saving this for nine years, and she takes no pleasure in it.
      "It won't fit, dear," she says.
      """,
  },
  Remark {
    move: :contradiction([:fit, :verdict]),
    line: "You say it will, and Dot says it won't. One of you is wrong.",
    reply: """
      It is so quiet that you can hear the varnish curing.
      """,
  },
]
