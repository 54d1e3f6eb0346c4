import ./evening { Evening }
import ./hints
import ./playing { after, is_offered, play }
import ./routes {
  asking_a_dearer_dot, doubting_all_sense, each_compliment_at_the_door, like_a_cat_with_dot_to_ask,
  on_to_the_saw, on_to_the_wall, redeeming_eyes, to_the_cot, to_the_door, to_the_door_doubting_sums,
  to_the_door_doubting_tape, to_the_winch,
}
import ./script/ways_out

const to_the_saw: List<Str> = to_the_door + on_to_the_saw
const to_the_wall: List<Str> = to_the_door + on_to_the_wall

fn route(ending: Ending) -> List<Str> {
  match ending {
    :somehow => []
    :consistent => doubting_all_sense
    :winch => to_the_winch
    :cot => to_the_cot
    :thirty_two => to_the_door
    :flood => to_the_door + ["what gives", "the hose"]
    :jacks => to_the_door + ["what gives", "peaches", "How many jacks"]
    :saw => to_the_saw + ["other end of the saw"]
    :by_eye => to_the_door_doubting_tape + on_to_the_wall + ["The wall, then"]
    :blocks => to_the_wall + ["The wall, then"]
    :boat_door => to_the_door + ["wall", "beam", "what gives", "peaches", "wrens", "The wall, then"]
    :tarp => to_the_wall + ["making you", "here she stays"]
    :best_room =>
      to_the_door + ["stairs", "cushion", "what gives", "peaches", "wrens", "here she stays"]
  }
}

test "every ending can be reached" {
  ending = each(Ending.all)
  var evening = after(route(ending))

  // Only these three come of walking out on him.
  expect (evening.ending is none) == (ending is :somehow | :consistent | :thirty_two)
  evening.end()
  expect evening.ending == ending
}

test "leaving him with a plan is as good as agreeing to it" {
  var evening = after(to_the_saw)
  evening.end()
  expect evening.ending == :saw and evening.offers().is_empty()
}

fn ending_after(phrases: [Str]) -> Ending? {
  var evening = after(phrases)
  evening.end()
  evening.ending
}

test "doubting arithmetic spoils the hole in the wall, even if he trusts his tape" {
  phrases = to_the_door_doubting_sums + on_to_the_wall
  expect after(phrases).mind.holds(:tape) and ending_after(phrases) == :by_eye
}

test "any one shred of good sense keeps him off the county board" {
  (kept, arguments) = each(
    (Belief.tape, ["Take it from me", "furnace"][..]),
    (Belief.eyes, ["Take it from me", "put a tape", "Which is more"][..]),
    (Belief.neighbor, ["furnace", "put a tape", "Which is more"][..]),
  )

  phrases = arguments + ["Pick two"]
  mind = after(phrases).mind
  expect [Belief.tape, :eyes, :neighbor].filter(belief => mind.holds(belief)) == [kept]
  expect ending_after(phrases) == :somehow
}

test "he isn't perfectly consistent while he thinks both that it will fit and that it won't" {
  phrases = doubting_all_sense + redeeming_eyes + ["find oak", "in the yard", "top of the stairs"]

  expect after(phrases).mind.holds_all([:fit, :verdict])
  expect ending_after(phrases) == :somehow
}

// What the player says to agree to each plan, and the endings that keep that promise.
fn promised(line: Str) -> List<Ending> {
  match line {
    "I'll get the hose." => [:flood]
    "How many jacks would we need?" => [:jacks]
    "I'll hold the other end of the saw." => [:saw]
    "The wall, then." => [:by_eye, :blocks, :boat_door]
    "Then here she stays." => [:tarp, :best_room]
    else => []
  }
}

// Tries the remarks about the ways out in every order.
fn check_plans(evening: Evening, has_been_asked: Bool) {
  agreements = evening.offers().filter(remark => remark.move is :agree)
  expect agreements.size == if has_been_asked { 1 } else { 0 }
  expect has_been_asked or hints.next(evening) is :say(_)
  for remark in agreements {
    var agreed = copy evening, left = copy evening
    _ = agreed.say(remark)
    left.end()
    expect agreed.ending is some(ending) and promised(remark.line).has(ending)
    expect left.ending == agreed.ending
  }

  for remark in evening.offers() {
    if not ways_out.remarks.any(way => way.line == remark.line) { continue }
    var next = copy evening
    _ = next.say(remark)
    expect next.mind.holds(:stuck) and next.ending is none
    check_plans(next, has_been_asked or remark.move is :contradiction(_))
  }
}

test "once he's asked what gives, he has one plan, and agreeing gets it, compliment or not" {
  check_plans(after(to_the_door + each_compliment_at_the_door() + ["wall", "stairs"]), false)
}

test "there's no agreeing to the winch once he has faced the door" {
  var evening = after(like_a_cat_with_dot_to_ask)
  expect is_offered(evening, "get a winch")
  play(edit evening, asking_a_dearer_dot)
  expect evening.mind.holds_all([:cat, :stuck]) and not is_offered(evening, "get a winch")
}
