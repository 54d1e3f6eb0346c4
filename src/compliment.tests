import ./basement { Thing }
import ./playing { after, is_offered, play }
import ./routes { asking_a_dearer_dot, like_a_cat, like_a_cat_with_dot_to_ask }

test "as the evening opens, he takes a compliment for any of his 17 beliefs, and no other" {
  taken = Belief.all.filter(belief => would_take(Evening(), belief))
  expect taken.size == 17 and taken.all(belief => Evening().mind.holds(belief))
  expect not would_take(after(["praise house"]), :whole)
}

test "he lets a compliment for the cat go by, since nothing could then bring him to the door" {
  var evening = after(like_a_cat)
  expect not would_take(evening, :cat)

  evening.praise(:cat)
  for thing in Thing.all { evening.look(thing) }
  while evening.offers().first_where(offer => offer.move is not :agree) is some(remark) {
    _ = evening.say(remark)
  }

  expect evening.mind.holds_all([:fit, :cat])
}

test "he takes a compliment for the cat once Dot can be asked, or he has faced the door" {
  var evening = after(like_a_cat_with_dot_to_ask)
  expect is_offered(evening, "top of the stairs") and would_take(evening, :cat)
  play(edit evening, asking_a_dearer_dot)
  expect evening.faces_door() and would_take(evening, :cat)
}
