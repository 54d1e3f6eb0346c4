import ./typing { answer }

test "help explains the compliment" {
  expect answer(["help"]).contains("praise NAME make a belief that he holds dearer by 10, once")
  expect answer(["help"]).contains("Of two equal figures, the praised one counts as the dearer.")
}

test "help says that a full stop is ignored, and a question mark is still help" {
  expect answer(["?"]).contains("at the end of a command are ignored.")
}
