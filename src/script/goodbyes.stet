// Agreeing to a plan. That only ends the evening, since he acts on his beliefs either way.
import /src/remark { Need, Remark }

pub const remarks: List<Remark> = [
  agree(
    [:believes(:fit), :believes(:cat)],
    "Like a cat. Fine. Let's get a winch.",
    "\"Ray has one,\" says Lyle.",
  ),
  agree(
    [:has_dropped(:dry)],
    "I'll get the hose.",
    "\"Cold tap,\" says Lyle. \"We're not millionaires.\"",
  ),
  agree([:has_dropped(:house)], "How many jacks would we need?", "He has folded down the page."),
  agree(
    [:has_dropped(:whole)],
    "I'll hold the other end of the saw.",
    "\"Long strokes,\" says Lyle.",
  ),
  agree([:has_dropped(:wall)], "The wall, then.", "\"The wall,\" says Lyle."),
  agree(
    [:has_dropped(:float)],
    "Then here she stays.",
    "He nods, and turns off the lamp over the bench.",
  ),
]

fn agree(needs: [Need], line: Str, reply: Str) -> Remark {
  Remark { move: :agree, needs, line, reply }
}
