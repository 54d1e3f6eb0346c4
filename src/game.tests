import ./routes { typed_like_a_cat }
import ./typing { answer, game_after }

test "a drop shows what was weighed, what fell and what he took up" {
  told = answer(["1", "1", "1"])
  expect told.contains("Weighs: tape 7, sums 24, oak 33, wider 68, inches 69, fit 90")
  expect told.contains("Drops: Tape measures tell the truth. (tape 7)")
  expect told.contains("With it: I am five foot eleven. (height 38)")
  expect told.contains("Takes up: Tape measures make things up. (fibs 14)")
}

test "the list of beliefs tells premises that are all needed from separate reasons" {
  told = answer(["1", "1", "2", "beliefs"])
  expect told.contains("wider than the door. (from inches + sums, or eyes)")
}

test "a number that isn't on the menu says nothing" {
  number = each("0", "9", "-1", "9223372036854775807", "-9223372036854775808")
  expect answer([number]).starts_with("That isn't one of")
  expect answer([number, "say"]) == answer(["say"])
}

test "a full stop doesn't make a line nonsense" {
  line = each("1.", "why tape?", "look door.", "praise house!")
  expect answer([line]) == answer([line[..line.size - 1]])
}

test "he can't be asked about a belief that hasn't come up" {
  expect answer(["why stuck"]) == answer(["why xyzzy"])
  expect answer(["1", "1", "1", "why tape"]).starts_with("He has dropped")
}

test "a hint gives the number to type" {
  expect answer(["hint"]).contains("(Try 4: \"Tell me again")
  expect answer(["4"]).starts_with("You say, \"Tell me again")
}

test "after an ending, one line answers whatever would carry the evening on, and nothing changes" {
  lines: List<Str> = [each("say", "praise house"), "goodnight"]
  line = each(
    "1",
    "0",
    "say",
    "say 2",
    "",
    "look",
    "look door",
    "hint",
    "goodnight",
    "mark a",
    "mark",
    "praise",
    "praise whole",
  )

  expect answer(lines + [line]) == "The evening is over. (Type: restart, back NAME, endings, quit)"
  expect game_after(lines + [line]) == game_after(lines)
}

test "after an ending, a command that doesn't carry the evening on answers as it did before" {
  line = each("beliefs", "why tape", "why", "back", "restart", "help", "quit", "push boat")
  expect answer(["1", "goodnight", line]) == answer(["1", line])
}

test "restart begins a fresh evening, with the opening" {
  var game = game_after(["1", "look door", "1", "1"])
  expect game.respond("restart") == greeting.opening(Evening()) and game == Game()
}

test "each ending counts once, and outlasts a restart" {
  expect answer(["endings"]).starts_with("Endings found: 0 of 13.")
  expect answer(
    typed_like_a_cat + ["goodnight", "restart", "goodnight", "restart", "goodnight", "endings"]
  )
    == "Endings found: 2 of 13. (For a nudge, type: clue NUMBER) 1. Somehow 2. ? 3. The Winch "
      + "4. ? 5. ? 6. ? 7. ? 8. ? 9. ? 10. ? 11. ? 12. ? 13. ?"
}

test "a clue goes by its ending's number, found or not" {
  ending = each(Ending.all)
  line = "Clue {Int(ending) + 1}"
  expect answer([line]) == "Dot's voice comes down the stairs. \"{clues.clue(ending)}\""
  expect answer(["goodnight", line]) == answer([line])
}

test "anything but one number from 1 to 13 gets no clue" {
  rest = each("", "0", "14", "-1", "1 2", "ending 1", "one", "1.5", "-9223372036854775808")
  expect answer(["clue {rest}"]) == "Dot has clues for endings 1 to 13."
}

test "he takes a compliment for sums, and drops oak in its place" {
  expect answer(["1", "1", "4", "praise sums"]).contains("Up by 10: Arithmetic works. (sums 34)")
  expect answer(["1", "1", "4", "praise sums", "1"])
    .contains("Drops: Oak does not squash. (oak 33)")
}

test "a compliment that he doesn't take changes nothing" {
  // No name, no belief, one that he hasn't come to, one that he has dropped, and the cat.
  line = "praise {each("", "boat", "house please", "stuck", "oak", "cat")}"
  expect answer(typed_like_a_cat + [line])
    == "Lyle lets that one go by. You still have your compliment."

  expect game_after(typed_like_a_cat + [line]) == game_after(typed_like_a_cat)
}

test "a second compliment changes nothing, however the evening was come back to" {
  lines: List<Str> = ["praise house", "1", "mark a", each("say", "restart", "goodnight"), "back a"]
  line = each("praise", "praise boat", "praise house", "praise whole", "praise bass")
  expect answer(lines + [line]) == "You've paid your compliment. Another would make him suspicious."
  expect game_after(lines + [line]) == game_after(lines)
}

test "restart, or going back to before the compliment, gives it back" {
  lines: List<Str> = ["mark a", "praise house", each("restart", "back a"), "praise whole"]
  expect game_after(lines).evening == game_after(["praise whole"]).evening
}

test "help explains the compliment" {
  expect answer(["help"]).contains("praise NAME make a belief that he holds dearer by 10, once")
  expect answer(["help"]).contains("Of two equal figures, the praised one counts as the dearer.")
}

test "help says that a full stop is ignored, and a question mark is still help" {
  expect answer(["?"]).contains("at the end of a command are ignored.")
}

type Choice = Int where 1 <= it <= 8

type Input =
  | say(Choice)
  | why(Belief)
  | look(Thing)
  | praise(Belief)
  | beliefs
  | hint
  | mark(u8)
  | back(u8)
  | restart
  | endings
  | clue(u8)
  | help
  | noise(Text)

test "any line gets an answer that fits an 80-column terminal" (inputs: List<Input>) {
  var game = Game()
  for input in inputs + [Input.noise("goodnight")] {
    page = game.respond(match input {
      :say(number) => "{number}"
      :why(belief) => "why {belief.name}"
      :look(thing) => "look {thing.name}"
      :praise(belief) => "praise {belief.name}"
      :beliefs | :hint | :restart | :endings | :help => "{input.name}"
      :clue(number) => "clue {number % 15}"
      :mark(number) => "mark {number % 3}"
      :back(number) => "back {number % 3}"
      :noise(text) => text
    })

    expect page.lines.any(line => not line.is_blank())
    expect page.lines.all(line => line.size < 80 and line.bytes.all(byte => byte is ' '..='~'))
  }
}
