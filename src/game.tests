import ./routes { typed_like_a_cat }
import ./typing { answer, game_after }

test "a drop shows what was weighed, what fell and what he took up" {
  told = answer(["1", "1", "1"])
  expect told.contains("Weighs: tape 7, sums 24, oak 33, wider 68, inches 69, fit 90")
  expect told.contains("Drops: Tape measures tell the truth. (tape 7)")
  expect told.contains("With it: I am five foot eleven. (height 38)")
  expect told.contains("Takes up: Tape measures make things up. (fibs 14)")
}

test "a number that isn't on the menu says nothing" {
  number = each("0", "9", "-1", "9223372036854775807", "-9223372036854775808")
  expect answer([number]).starts_with("That isn't one of")
  expect answer([number, "say"]) == answer(["say"])
}

test "a full stop doesn't make a line nonsense" {
  line = each("1.", "why tape?", "look door.", "praise house!")
  expect answer([line]) == answer([line[..line.size - 1]])
}

test "after an ending, one line answers whatever would carry the evening on, and nothing changes" {
  lines: List<Str> = [each("say", "praise house"), "goodnight"]
  line = each(
    "1",
    "0",
    "say",
    "say 2",
    "",
    "look",
    "look door",
    "hint",
    "goodnight",
    "mark a",
    "mark",
    "praise",
    "praise whole",
  )

  expect answer(lines + [line]) == "The evening is over. (Type: restart, back NAME, endings, quit)"
  expect game_after(lines + [line]) == game_after(lines)
}

test "after an ending, a command that doesn't carry the evening on answers as it did before" {
  line = each("beliefs", "why tape", "why", "back", "restart", "help", "quit", "push boat")
  expect answer(["1", "goodnight", line]) == answer(["1", line])
}

test "restart begins a fresh evening, with the opening" {
  var game = game_after(["1", "look door", "1", "1"])
  expect game.respond("restart") == greeting.opening(Evening()) and game == Game()
}

test "each ending counts once, and outlasts a restart" {
  expect answer(["endings"]).starts_with("Endings found: 0 of 13.")
  expect answer(
    typed_like_a_cat + ["goodnight", "restart", "goodnight", "restart", "goodnight", "endings"]
  )
    == "Endings found: 2 of 13. (For a nudge, type: clue NUMBER) 1. Somehow 2. ? 3. The Winch "
      + "4. ? 5. ? 6. ? 7. ? 8. ? 9. ? 10. ? 11. ? 12. ? 13. ?"
}

type Choice = Int where 1 <= it <= 8

type Input =
  | say(Choice)
  | why(Belief)
  | look(Thing)
  | praise(Belief)
  | beliefs
  | hint
  | mark(u8)
  | back(u8)
  | restart
  | endings
  | clue(u8)
  | help
  | noise(Text)

test "any line gets an answer that fits an 80-column terminal" (inputs: List<Input>) {
  var game = Game()
  for input in inputs + [Input.noise("goodnight")] {
    page = game.respond(match input {
      :say(number) => "{number}"
      :why(belief) => "why {belief.name}"
      :look(thing) => "look {thing.name}"
      :praise(belief) => "praise {belief.name}"
      :beliefs | :hint | :restart | :endings | :help => "{input.name}"
      :clue(number) => "clue {number % 15}"
      :mark(number) => "mark {number % 3}"
      :back(number) => "back {number % 3}"
      :noise(text) => text
    })

    expect page.lines.any(line => not line.is_blank())
    expect page.lines.all(line => line.size < 80 and line.bytes.all(byte => byte is ' '..='~'))
  }
}
