import random
import ./beliefs { Belief }
import ./compliment
import ./playing { after }
import ./routes { losing_oak_twice, to_the_door }
import ./script

// Takes her advice until she leaves it to the player.
fn follow(edit evening: Evening) {
  loop {
    match next(evening) {
      :look(thing) => evening.look(thing)
      :say(remark) => _ = evening.say(remark)
      :decide | :accept => return
    }
  }
}

fn has_a_plan(evening: Evening) -> Bool {
  evening.mind.holds_all([:stuck, :dot]) and evening.offers().any(remark => remark.move is :agree)
}

test "her advice leads to a plan, with his good sense intact" {
  var evening = Evening()
  follow(edit evening)
  expect has_a_plan(evening) and evening.mind.holds_all([:tape, :sums, :eyes, :oak, :neighbor])
}

test "she doesn't advise a quarrel that she would lose" {
  var evening = after(losing_oak_twice + ["If anyone can", "top of the stairs"])
  follow(edit evening)
  expect has_a_plan(evening)
}

// Nothing is left to talk about but the ways out.
const to_a_plan: List<Str> = to_the_door + ["ladder", "what gives"]

fn advice(evening: Evening) -> Text { next(evening).words(evening.offers()) }

test "she doesn't suggest a reason that's used up, or one that won't move him" {
  phrases = each(
    ["peaches", "wrens", "which plank", "making you", "a hat", "beam", "cushion"][..],
    ["beam", "cushion", "peaches", "wrens", "making you"][..],
  )

  evening = after(to_a_plan + ["wall", "stairs"] + phrases)
  expect not advice(evening).contains("give him a reason")
}

// Goes on in every order, and returns each plan that can be agreed to, now or later.
fn check_last_words(evening: Evening) -> Set<Text> {
  offers = evening.offers()
  plan = offers.first_where(remark => remark.move is :agree) else panic("he has no plan")
  var plans = Set.of([plan.line]), can_move_on = false
  for remark in offers.filter(each => each != plan) {
    var later = copy evening
    _ = later.say(remark)
    if not later.offers().has(plan) { can_move_on = true }
    plans.add_all(check_last_words(later))
  }

  told = advice(evening)
  if told.contains("It's a plan") {
    expect told.contains("give him a reason") == can_move_on
    expect can_move_on or plans.size == 1
  }

  plans
}

test "she says that he can be talked out of a plan just when he can" {
  expect check_last_words(after(to_a_plan + ["wall", "stairs"])).size == 5
}

test "she's as right about that after a compliment" {
  praise = "praise {each("dry", "house", "whole", "wall", "float", "stuck")}"
  evening = after(to_the_door + [praise, "ladder", "what gives", "wall", "stairs"])
  expect check_last_words(evening).size == 5
}

// A player who says things at random, short of ending the evening. One who never looks around finds
// no comfort to give, and so does the most damage.
fn blunder(edit evening: Evening, edit rng: random.Rng, looks: Bool) {
  if looks and rng.below(4) == 0 { evening.look(Thing.all[rng.below(Thing.all.size)]) }
  remark = rng.choice(evening.offers()) else return
  var imagined = copy evening
  _ = imagined.say(remark)
  if imagined.ending is none { evening = imagined }
}

type Turns = Int where 0 <= it <= 60

test "however badly it has gone, he can still be brought to a plan" (
  seed: u32,
  turns: Turns,
  looks: Bool,
) {
  var evening = Evening(), rng = random.new(seed)
  for _ in 0..turns { blunder(edit evening, edit rng, looks) }
  follow(edit evening)
  expect has_a_plan(evening)
}

test "so he can after any compliment that he takes" (
  seed: u32,
  before: Turns,
  later: Turns,
  looks: Bool,
) {
  var evening = Evening(), rng = random.new(seed)
  for _ in 0..before / 2 { blunder(edit evening, edit rng, looks) }
  for belief in Belief.all {
    if not compliment.would_take(evening, belief) { continue }
    var praised = copy evening
    praised.praise(belief)
    for _ in 0..later / 2 { blunder(edit praised, edit rng, looks) }
    follow(edit praised)
    expect has_a_plan(praised)
  }
}

test "every remark in the script is offered in some evening" {
  var unsaid = Set.of(script.remarks.map(remark => remark.line)), rng = random.new(1)
  for round in 0..40 {
    var evening = Evening()
    for turn in 0..60 {
      for remark in evening.offers() { unsaid.swap_remove(remark.line) }
      blunder(edit evening, edit rng, turn > round)
    }
  }

  expect unsaid.keys() == []
}
