import random
import ./beliefs { Belief }
import ./playing { after }
import ./routes { like_a_cat, to_the_cot, to_the_door, to_the_winch }

fn check_replay(evening: Evening) {
  replayed = Record.of(evening).replay()
  expect replayed == evening

  // `==` ignores the order of a Set, and a record doesn't.
  expect replayed.map(each => Record.of(each)) == Record.of(evening)
}

test "every point of an evening plays again exactly, whenever the looking was done" (seed: u32) {
  var evening = Evening(), rng = random.new(seed)
  check_replay(evening)
  while rng.choice(evening.offers()) is some(remark) {
    if rng.below(3) == 0 { evening.look(Thing.all[rng.below(Thing.all.size)]) }
    check_replay(evening)
    _ = evening.say(remark)
    check_replay(evening)

    var left = copy evening
    left.end()
    check_replay(left)
  }
}

test "a compliment is paid again at the point where it was paid" {
  at = each(0..=to_the_door.size)
  evening = after(to_the_door[..at] + ["praise house"] + to_the_door[at..])
  check_replay(evening)

  var left = copy evening
  left.end()
  check_replay(left)

  check_replay(after(["carpet", "praise tape", "Halvorsen", "put a tape"]))
  check_replay(after(["carpet", "praise bass"]))
  check_replay(after(["praise tape", "carpet"]))
}

test "a record of a compliment that he wouldn't have taken then is refused" {
  (phrases, belief, remarks): (List<Str>, Belief, Int) = each(
    (["carpet"], :house, each(-1, 2, Int.max_value())),
    (["carpet"], :wider, 1),
    (["furnace"], :wider, 0),
    (like_a_cat, :cat, 3),
    (to_the_winch, :house, 4),
  )

  forged = Record { ..Record.of(after(phrases)), compliment: Compliment { belief, after: remarks } }
  expect forged.replay() is none
}

test "a record that no play could have made is refused" {
  real = Record.of(after(to_the_door))
  cot = Record.of(after(to_the_cot))
  expect real.replay() is not none and cot.replay() is not none

  forged = each(
    Record { ..real, said: real.said + ["Nice boat."] },
    Record { ..real, said: real.said + [real.said[0]] },
    Record { ..real, said: real.said.reversed() },
    Record { ..real, seen: [] },
    Record { ..real, seen: real.seen + real.seen },
    Record { ..real, ending: :best_room },
    Record { ..cot, ending: none },
    Record { ..cot, said: cot.said + ["Whatever became of Miss Halvorsen?"] },
  )

  expect forged.replay() is none
}
