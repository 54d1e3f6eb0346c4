import ./playing { after }
import ./routes { to_the_door_doubting_tape }
import ./typing { answer }

test "he doesn't explain being stuck by a measurement that he has dropped" {
  mind = after(to_the_door_doubting_tape).mind
  expect mind.has_ever_held(:inches) and not mind.holds(:inches)

  var page = Page()
  explain(edit page, mind, :stuck)
  expect not page.lines.join(" ").contains("Eighty-eight")
}

test "the list of beliefs tells premises that are all needed from separate reasons" {
  told = answer(["1", "1", "2", "beliefs"])
  expect told.contains("wider than the door. (from inches + sums, or eyes)")
}

test "he can't be asked about a belief that hasn't come up" {
  expect answer(["why stuck"]) == answer(["why xyzzy"])
  expect answer(["1", "1", "1", "why tape"]).starts_with("He has dropped")
}
