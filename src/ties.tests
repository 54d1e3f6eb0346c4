import random
import ./model_evening { ModelEvening }
import ./playing { after, to_the_door }

fn could_tie(phrases: [Str], belief: Belief) -> Bool {
  var evening = after(phrases)
  expect evening.can_praise(belief)
  evening.praise(belief)
  can_arise(evening, belief)
}

test "at first, only four beliefs can be praised without risk of a tie" {
  held = Belief.all.filter(belief => Evening().mind.holds(belief))
  expect held.filter(belief => not could_tie([], belief)) == [:dance, :fit, :whole, :house]
}

test "a tie counts if it's with a theory that he could yet take up" {
  // Tape would be 17, like gloom.
  expect could_tie([], :tape) and after(["furnace", "Pick two"]).mind.worth(:gloom) == 17
  expect not could_tie(["carpet"], :tape) and not could_tie(to_the_door, :tape)
}

test "a tie counts if it's with a belief that he has dropped" {
  // Fibs would be 24, like sums.
  arguing: List<Str> = ["put a tape", "Which is more", "Pick two"]
  expect could_tie(arguing, :fibs) and not could_tie(arguing + ["Halvorsen"], :fibs)

  // Tie would be 33, like oak.
  both: List<Str> = [
    "carpet", "butter", "furnace", "put a tape", "Which is more", "Pick two", "six pounds two",
  ]
  expect not after(both).mind.holds(:oak) and could_tie(both, :tie)
}

test "a tie counts even if it takes something that hasn't been looked at" {
  // Moose would be 49, like float once it's eased.
  expect not after(to_the_door).seen.has(:stairs) and could_tie(to_the_door, :moose)
}

test "figures that could match don't count, if no play could get him there" {
  // Sums could come to 56 by a new reason, but eyes that he has dropped at 18 never can.
  expect not could_tie(["furnace", "Pick two"], :sums)
}

// Says something at random, short of ending the evening. Returns none if there's nothing to say.
fn wander(edit evening: Evening, edit rng: random.Rng) -> Remark? {
  remark = try rng.choice(evening.offers().filter(offer => {
    var imagined = copy evening
    _ = imagined.say(offer)
    imagined.ending is none
  }))

  _ = evening.say(remark)
  remark
}

type Turn = Int where 0 <= it <= 30

test "no worth or belief that's been ruled out ever turns up" (
  seed: u32,
  looking: Turn,
  praising: Turn,
) {
  var evening = Evening(), rng = random.new(seed)
  for turn in 0..script.remarks.size {
    if turn == looking {
      for thing in Thing.all { evening.look(thing) }
    }

    if turn == praising
        and rng.choice(Belief.all.filter(each => evening.can_praise(each))) is some(belief) {
      evening.praise(belief)
    }

    before = copy evening
    _ = wander(edit evening, edit rng)
    for belief in Belief.all {
      worths = possible_worths(before, belief)
      expect possible_worths(evening, belief).all(worth => worths.has(worth))
      expect may_come_up(before, belief) or not may_come_up(evening, belief)
    }
  }
}

// Tries everything, with no shortcut but for the order of events.
fn model_can_tie(model: ModelEvening, edit tried: Set<Text>) -> Bool {
  spent = model.mind.spent.map(reason => "{reason.belief.name} {reason.grounds}")
  if not tried.add("{model.said.sorted()} {spent.sorted()}") { return false }
  if model.has_tie() { return true }
  if model.is_over { return false }
  for remark in model.menu() {
    var next = copy model
    _ = next.say(remark)
    if model_can_tie(next, edit tried) { return true }
  }

  false
}

// Earlier in an evening, there's too much left for the model to try.
type LateTurn = Int where 24 <= it <= 40

test "late in an evening, it finds a tie just when the model does" (seed: u32, turns: LateTurn) {
  var evening = Evening(), model = ModelEvening { seen: Thing.all }, rng = random.new(seed)
  for thing in Thing.all { evening.look(thing) }
  for _ in 0..turns {
    if wander(edit evening, edit rng) is some(remark) { _ = model.say(remark) }
  }

  belief = rng.choice(model.mind.believed().keys()) else panic("he believes nothing")
  evening.praise(belief)
  model.mind.praise(belief)

  var tried = Set<Text>()
  expect can_arise(evening, belief) == model_can_tie(model, edit tried)
}
