import ./playing { after }
import ./routes { to_the_door_doubting_tape }

test "he doesn't explain being stuck by a measurement that he has dropped" {
  mind = after(to_the_door_doubting_tape).mind
  expect mind.has_ever_held(:inches) and not mind.holds(:inches)

  var page = Page()
  explain(edit page, mind, :stuck)
  expect not page.lines.join(" ").contains("Eighty-eight")
}
