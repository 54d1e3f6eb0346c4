import ./beliefs { Belief }
import ./evening { Evening }
import ./playing { after, is_offered, play }
import ./routes {
  doubting_all_sense, like_a_cat, on_to_the_saw, to_the_cot, to_the_door, to_the_door_doubting_sums,
  to_the_door_doubting_tape,
}
import ./typing { answer }

test "each ending has a clue of its own, which gives away no title" {
  clues = Ending.all.map(ending => clue(ending).lower_ascii())
  expect Set.of(clues).size == 13
  for ending in Ending.all {
    title = ending.title.lower_ascii()
    expect not clues.any(words => words.contains(title.trim_prefix("the ")))
  }
}

// Asks what gives, and then talks him out of each plan until he gives up `way`.
fn talk_him_down_to(edit evening: Evening, way: Belief) {
  play(edit evening, ["what gives"])
  for _ in 0..5 {
    if not evening.mind.holds(way) { return }
    objections: List<Str> = ["peaches", "wrens", "which plank", "making you"]
    play(edit evening, objections.filter(phrase => is_offered(evening, phrase)))
  }
}

// Does what the clue says. Where it leaves something open, this tries it each way.
fn follow_clue(ending: Ending) -> Evening {
  var evening = after(match ending {
    :somehow => []
    :consistent => doubting_all_sense
    :winch => like_a_cat
    :cot => to_the_cot
    :by_eye => each(to_the_door_doubting_tape, to_the_door_doubting_sums)
    :blocks | :boat_door => to_the_door
    else => each(to_the_door, to_the_door_doubting_tape, to_the_door_doubting_sums)
  })

  if ending is :thirty_two | :flood | :jacks | :by_eye | :best_room and each(false, true) {
    play(edit evening, ["wall", "beam"])
  }

  if ending is :thirty_two | :flood | :jacks | :boat_door and each(false, true) {
    play(edit evening, ["stairs", "cushion"])
  }

  match ending {
    :somehow | :consistent | :winch | :cot | :thirty_two => {}
    :flood => play(edit evening, ["what gives"])
    :jacks => play(edit evening, ["what gives", "peaches"])
    :saw => play(edit evening, on_to_the_saw)
    :by_eye | :blocks => talk_him_down_to(edit evening, :wall)
    :boat_door => {
      play(edit evening, ["wall", "beam"])
      talk_him_down_to(edit evening, :wall)
    }
    :tarp => talk_him_down_to(edit evening, :float)
    :best_room => {
      play(edit evening, ["stairs", "cushion"])
      talk_him_down_to(edit evening, :float)
    }
  }

  evening
}

test "following a clue gets its ending" {
  ending = each(Ending.all)
  var evening = follow_clue(ending)
  evening.end()
  expect evening.ending == ending
}

test "a clue goes by its ending's number, found or not" {
  ending = each(Ending.all)
  line = "Clue {Int(ending) + 1}"
  expect answer([line]) == "Dot's voice comes down the stairs. \"{clue(ending)}\""
  expect answer(["goodnight", line]) == answer([line])
}

test "anything but one number from 1 to 13 gets no clue" {
  rest = each("", "0", "14", "-1", "1 2", "ending 1", "one", "1.5", "-9223372036854775808")
  expect answer(["clue {rest}"]) == "Dot has clues for endings 1 to 13."
}
