import ./basement { Thing }
import ./playing { after, is_offered, play }

const like_a_cat: List<Str> = ["butter", "furnace", "Pick two"]

test "he takes one for a belief that he holds, unless it could make a tie" {
  expect would_take(Evening(), each(:house, :fit)) and would_take(after(["carpet"]), :tape)
  expect not would_take(Evening(), each(:wider, :bass, :tape))
  expect not would_take(after(["praise house"]), :whole)
}

test "he lets one for the cat go by, since nothing could then bring him to the door" {
  var evening = after(like_a_cat)
  expect not would_take(evening, :cat)

  evening.praise(:cat)
  for thing in Thing.all { evening.look(thing) }
  while evening.offers().first_where(offer => offer.move is not :agree) is some(remark) {
    _ = evening.say(remark)
  }

  expect evening.mind.holds_all([:fit, :cat])
}

test "he takes that one once Dot can be asked, or he has faced the door" {
  var evening = after(
    ["put a tape", "Which is more", "Pick two", "cut her planks", "wrong-sized", "four thousand"]
      + ["Halvorsen", "Measure twice", "centimeters", "butter", "furnace"]
  )

  expect is_offered(evening, "top of the stairs") and would_take(evening, :cat)
  play(edit evening, ["stairs", "Even once", "top of the stairs", "One of you"])
  expect evening.faces_door() and would_take(evening, :cat)
}
