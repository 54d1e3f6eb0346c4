import random
import ./beliefs { Belief }
import ./playing { after }
import ./routes { each_compliment_at_the_door, losing_oak_twice, to_the_door }
import ./typing { answer }

// Takes her advice until she leaves it to the player.
fn follow(edit evening: Evening) {
  loop {
    match next(evening) {
      :look(thing) => evening.look(thing)
      :say(remark) => _ = evening.say(remark)
      :decide | :accept => return
    }
  }
}

fn has_a_plan(evening: Evening) -> Bool {
  evening.mind.holds_all([:stuck, :dot]) and evening.offers().any(remark => remark.move is :agree)
}

test "Dot's advice leads to a plan, with his good sense intact" {
  var evening = Evening()
  follow(edit evening)
  expect has_a_plan(evening) and evening.mind.holds_all([:tape, :sums, :eyes, :oak, :neighbor])
}

test "Dot doesn't advise a quarrel that she would lose" {
  var evening = after(losing_oak_twice + ["If anyone can", "top of the stairs"])
  follow(edit evening)
  expect has_a_plan(evening)
}

// This goes on from the door, and leaves nothing to talk about but the ways out.
const on_to_a_plan: List<Str> = ["ladder", "what gives"]

fn advice(evening: Evening) -> Text { next(evening).words(evening.offers()) }

test "Dot doesn't suggest a reason that's used up, or one that won't move him" {
  phrases = each(
    ["peaches", "wrens", "which plank", "making you", "a hat", "beam", "cushion"][..],
    ["beam", "cushion", "peaches", "wrens", "making you"][..],
  )

  evening = after(to_the_door + on_to_a_plan + ["wall", "stairs"] + phrases)
  expect not advice(evening).contains("give him a reason")
}

// Goes on in every order, and returns each plan that can be agreed to, now or later.
fn check_last_words(evening: Evening) -> Set<Text> {
  offers = evening.offers()
  plan = offers.first_where(remark => remark.move is :agree) else panic("he has no plan")
  var plans = Set.of([plan.line]), can_move_on = false
  for remark in offers.filter(each => each != plan) {
    var later = copy evening
    _ = later.say(remark)
    if not later.offers().has(plan) { can_move_on = true }
    plans.add_all(check_last_words(later))
  }

  told = advice(evening)
  if told.contains("It's a plan") {
    expect told.contains("give him a reason") == can_move_on
    expect can_move_on or plans.size == 1
  }

  plans
}

test "Dot says that he can be talked out of a plan just when he can, with or without a compliment" {
  phrases = to_the_door + each_compliment_at_the_door() + on_to_a_plan + ["wall", "stairs"]
  expect check_last_words(after(phrases)).size == 5
}

// A player who says things at random, short of ending the evening. One who never looks around finds
// no comfort to give, and so does the most damage.
fn blunder(edit evening: Evening, edit rng: random.Rng, looks: Bool) {
  if looks and rng.below(4) == 0 { evening.look(Thing.all[rng.below(Thing.all.size)]) }
  remark = rng.choice(evening.offers()) else return
  var imagined = copy evening
  _ = imagined.say(remark)
  if imagined.ending is none { evening = imagined }
}

type Turns = Int where 0 <= it <= 60

// Blunders on for some turns, and then takes her advice.
fn check_recovery(take evening: Evening, edit rng: random.Rng, turns: Int, looks: Bool) {
  for _ in 0..turns { blunder(edit evening, edit rng, looks) }
  follow(edit evening)
  expect has_a_plan(evening)
}

test "however badly it has gone, Dot's hints lead to a plan, with or without a compliment" (
  seed: u32,
  turns: Turns,
  later: Turns,
  looks: Bool,
) {
  var halfway = Evening(), rng = random.new(seed)
  for _ in 0..turns / 2 { blunder(edit halfway, edit rng, looks) }
  check_recovery(halfway, edit rng, turns - turns / 2, looks)
  for belief in Belief.all {
    if not halfway.takes_compliment(belief) { continue }
    var praised = copy halfway
    praised.praise(belief)
    check_recovery(praised, edit rng, later / 2, looks)
  }
}

test "a hint gives the number to type" {
  expect answer(["hint"]).contains("(Try 4: \"Tell me again")
  expect answer(["4"]).starts_with("You say, \"Tell me again")
}
