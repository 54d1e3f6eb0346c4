import ./playing { after, is_offered, play }
import ./routes {
  asking_a_dearer_dot, doubting_tape, like_a_cat, like_a_cat_with_dot_to_ask, on_to_the_saw,
  to_the_door, to_the_winch, typed_like_a_cat,
}
import ./typing { answer, game_after }

test "as the evening opens, he takes a compliment for any of his 17 beliefs, and no other" {
  taken = Belief.all.filter(belief => Evening().takes_compliment(belief))
  expect taken.size == 17 and taken.all(belief => Evening().mind.holds(belief))
  expect not after(["praise house"]).takes_compliment(:whole)
}

test "he lets a compliment for the cat go by, since nothing could then bring him to the door" {
  var evening = after(like_a_cat)
  expect not evening.takes_compliment(:cat)

  // `praise` can't be called for it, so this does what that would.
  evening.mind.shift(:cat, compliment_worth)
  evening.mind.note_compliment(:cat)
  evening.compliment = Compliment { belief: :cat, after: evening.said.size }
  for thing in Thing.all { evening.look(thing) }
  while evening.offers().first_where(offer => offer.move is not :agree) is some(remark) {
    _ = evening.say(remark)
  }

  expect evening.mind.holds_all([:fit, :cat])
}

test "he takes a compliment for the cat once Dot can be asked, or he has faced the door" {
  var evening = after(like_a_cat_with_dot_to_ask)
  expect is_offered(evening, "top of the stairs") and evening.takes_compliment(:cat)
  play(edit evening, asking_a_dearer_dot)
  expect evening.faces_door() and evening.takes_compliment(:cat)
}

test "a compliment adds 10 to one belief, and leaves the menu as it was" {
  before = after(doubting_tape)
  praised = after(doubting_tape + ["praise dance"])
  expect praised.mind.worth(:dance) == 109 and praised.offers() == before.offers()
  expect Belief.all.filter(belief => praised.mind.worth(belief) != before.mind.worth(belief))
    == [:dance]
}

test "he weighs a praised belief at its new worth" {
  asking: List<Str> = ["wall", "beam", "what gives", "peaches"]
  expect not after(to_the_door + asking).mind.holds(:house)

  mind = after(["praise house"] + to_the_door + asking).mind
  expect mind.holds(:house) and not mind.holds(:wall)
}

test "a compliment outlasts a drop and a new reason" {
  evening = after(["praise house"] + to_the_door + on_to_the_saw)
  expect evening.mind.holds(:house) and evening.mind.worth(:house) == 101
}

test "there's one compliment, for a belief that he holds, until the evening ends" {
  expect after(doubting_tape).takes_compliment(:fibs)
  expect not after(doubting_tape).takes_compliment(each(:tape, :stuck))
  expect not after(["praise house"]).takes_compliment(each(:house, :dance))
  expect not after(to_the_winch).takes_compliment(:house)
}

test "he takes a compliment for sums, and drops oak in its place" {
  expect answer(["1", "1", "4", "praise sums"]).contains("Up by 10: Arithmetic works. (sums 34)")
  expect answer(["1", "1", "4", "praise sums", "1"])
    .contains("Drops: Oak does not squash. (oak 33)")
}

test "a compliment that he doesn't take changes nothing" {
  // No name, no belief, one that he hasn't come to, one that he has dropped, and the cat.
  line = "praise {each("", "boat", "house please", "stuck", "oak", "cat")}"
  expect answer(typed_like_a_cat + [line])
    == "Lyle lets that one go by. You still have your compliment."

  expect game_after(typed_like_a_cat + [line]) == game_after(typed_like_a_cat)
}

test "a second compliment changes nothing, however the evening was come back to" {
  lines: List<Str> = ["praise house", "1", "mark a", each("say", "restart", "goodnight"), "back a"]
  line = each("praise", "praise boat", "praise house", "praise whole", "praise bass")
  expect answer(lines + [line]) == "You've paid your compliment. Another would make him suspicious."
  expect game_after(lines + [line]) == game_after(lines)
}

test "restart, or going back to before the compliment, gives it back" {
  lines: List<Str> = ["mark a", "praise house", each("restart", "back a"), "praise whole"]
  expect game_after(lines).evening == game_after(["praise whole"]).evening
}
