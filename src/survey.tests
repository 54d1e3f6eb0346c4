import ./playing { after, to_the_door }

test "he doesn't explain being stuck by a measurement that he has dropped" {
  mind = after(["put a tape", "Which is more"] + to_the_door).mind
  expect mind.has_ever_held(:inches) and not mind.holds(:inches)

  var page = Page()
  explain(edit page, mind, :stuck)
  expect not page.lines.join(" ").contains("Eighty-eight")
}
