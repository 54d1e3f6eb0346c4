import ./beliefs { Belief }
import ./playing { after, is_offered, play }
import ./routes {
  asking_a_dearer_dot, asking_dot, doubting_eyes, doubting_sums, doubting_tape, like_a_cat,
  losing_oak_twice, losing_tape_twice, redeeming_oak, redeeming_tape, to_the_door,
}

test "the first thing to go is his trust in tape measures" {
  evening = after(doubting_tape)
  expect evening.mind.holds_all([:fit, :sums, :oak])
  for belief in [Belief.tape, :inches, :wider, :height] { expect not evening.mind.holds(belief) }
}

test "once the tape is dear to him, arithmetic goes in its place" {
  evening = after(doubting_sums)
  expect evening.mind.holds_all([:tape, :inches]) and not evening.mind.holds(:sums)
}

test "the moose survives his eyes, because Dot saw it too" {
  evening = after(doubting_eyes)
  expect evening.mind.holds(:moose) and not evening.mind.holds(:eyes)
}

test "a remark is offered once, and only when he believes what it relies on" {
  expect not is_offered(after([]), "Pick two") and not is_offered(after([]), "Which is more")
  expect not is_offered(after(["carpet"]), "carpet")
  expect not is_offered(after(doubting_tape), "carpet")
}

test "comfort takes looking around, and the last of it takes a failed argument too" {
  expect not is_offered(after([]), "pencil") and is_offered(after(["door"]), "pencil")
  expect not is_offered(after(["boat"]), "cleat")
  expect is_offered(after(["boat"] + doubting_eyes), "cleat")
}

test "good evidence isn't enough without comfort" {
  evening = after(["carpet", "Halvorsen", "find oak"] + doubting_tape)
  expect evening.mind.holds(:fit) and not evening.mind.holds(:wider)
}

test "with good evidence and comfort, he gives up the fit" {
  evening = after(to_the_door)
  expect evening.mind.holds(:stuck) and not evening.mind.holds(:fit)
}

test "a theory falls to its own consequence, which makes way for a new reason" {
  var evening = after(doubting_tape)
  expect evening.mind.holds(:fibs) and not is_offered(evening, "four thousand")
  play(edit evening, redeeming_tape)
  expect evening.mind.holds(:tape) and evening.mind.worth(:tape) == 28
  for belief in [Belief.fibs, :crooked, :inches, :height] { expect not evening.mind.holds(belief) }
}

test "a new reason for arithmetic, his eyes or oak waits for its theory to go" {
  (doubting, consequence, clash, new_reason) = each(
    (doubting_sums, "six pounds two", "call Ray", "three ounces"),
    (doubting_eyes, "which floor", "lighting", "Lutherans"),
    (like_a_cat, "duck", "she's soft", "mallet"),
  )

  expect not is_offered(after(doubting), new_reason)
  expect not is_offered(after(doubting + [consequence]), new_reason)
  expect is_offered(after(doubting + [consequence, clash]), new_reason)
}

test "a belief that he gives up twice doesn't bring its theory back" {
  evening = after(losing_tape_twice)
  expect not evening.mind.holds(:tape) and not evening.mind.holds(:fibs)
}

test "restoring a belief can bring the contradiction straight back" {
  evening = after(like_a_cat + redeeming_oak)
  expect evening.mind.holds(:oak) and not evening.mind.holds(:eyes)
}

test "once he faces the door, he tries each way out from the cheapest up" {
  var evening = after(to_the_door)
  steps: List<(Str, Belief)> = [
    ("what gives", :dry),
    ("peaches", :house),
    ("wrens", :whole),
    ("which plank", :wall),
    ("Nobody's making you", :float),
    ("a hat", :dry),
  ]

  for (phrase, plan) in steps {
    play(edit evening, [phrase])
    dropped = [Belief.dry, :house, :whole, :wall, :float].filter(way => not evening.mind.holds(way))
    expect dropped == [plan]
  }
}

test "an eased wall goes before the boat is cut up" {
  evening = after(to_the_door + ["wall", "ten-foot beam", "what gives", "peaches", "wrens"])
  expect evening.mind.holds(:whole) and not evening.mind.holds(:wall)
}

test "Dot can be asked only after a second try has failed" {
  expect not is_offered(after(doubting_tape), "top of the stairs")
  expect is_offered(after(losing_oak_twice), "top of the stairs")
}

test "he gives up even Dot before the fit, unless she's been made dearer" {
  expect not after(losing_oak_twice + asking_dot).mind.holds(:dot)
  expect after(losing_oak_twice + asking_a_dearer_dot).mind.holds_all([:dot, :stuck])
}
