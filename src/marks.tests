import ./playing { after }
import ./routes { to_the_door, typed_to_the_door }
import ./typing { answer, game_after }

test "a mark's name is 1 to 20 ASCII letters or digits, read in lower case" {
  (typed, name) = each(
    ("A", "a"),
    ("7", "7"),
    ("Doors", "doors"),
    ("ABCDEFGHIJ0123456789", "abcdefghij0123456789"),
  )
  expect answer(["mark {typed}"]) == "Marked: {name}. (To return, type: back {name})"
  expect answer(["mark {name}", "back {typed}"]).starts_with("Back at {name}. Lyle hasn't heard")
}

test "a mark can't be named door, or by anything but 1 to 20 ASCII letters or digits" {
  name = each("", "door", "DOOR", "two words", "a-b", "a_b", "café", "abcdefghij0123456789x")
  expect answer(["mark {name}"])
    == "A mark needs one name of 1 to 20 letters or digits, other than door."

  expect answer(["mark {name}", "back"]) == "You have no marks to go back to."
}

test "back with anything but one mark's name lists the marks, and changes nothing" {
  lines: List<Str> = ["mark b", "mark a", "mark 9", "1", "mark 10", "mark b", "1"]
  line = each("back", "back c", "back door", "back a b", "back to a")
  expect answer(lines + [line]) == "You could go back to: 10, 9, a, b."
  expect game_after(lines + [line]) == game_after(lines)
}

test "back puts the whole evening back, as often as it's asked, even after an ending or a restart" {
  before: List<Str> = ["1", "look door", "1", "mark a"]
  detour: List<Str> = ["1", "look bench", "4", each("say", "goodnight", "restart"), "back a"]
  expect game_after(before + detour).evening == game_after(before).evening
  expect game_after(before + detour + detour).evening == game_after(before).evening
}

test "using a mark's name again moves the mark" {
  expect game_after(["mark a", "1", "mark a", "1", "back a"]).evening == game_after(["1"]).evening
}

test "the mark door is set just after he faces it, and at no other time" {
  marked = "Marked: door. (To return, type: back door)"
  expect answer(typed_to_the_door).contains("never going to work.\" {marked} You could say:")
  expect game_after(typed_to_the_door[..typed_to_the_door.size - 1]).marks.by_name.is_empty()

  later: List<Str> =
    typed_to_the_door + ["look wall", "2", "0", "back door", "2", "goodnight", "restart"]
  expect game_after(later + ["back door"]).evening == game_after(typed_to_the_door).evening
  expect not answer(typed_to_the_door + [each("0", "2", "back door")]).contains("Marked")
}

test "the mark door moves whenever he faces it again" {
  again: List<Str> = ["look wall"] + typed_to_the_door
  both: List<Str> = typed_to_the_door + ["restart"] + again
  expect answer(both).contains("Marked: door.")
  expect game_after(both + ["back door"]).evening == game_after(again).evening
}

test "the mark door has a compliment from before the door, and not one from after" {
  earlier: List<Str> = ["praise house"] + typed_to_the_door
  expect game_after(earlier + ["restart", "back door"]).evening == game_after(earlier).evening
  expect game_after(typed_to_the_door + ["praise stuck", "back door"])
    == game_after(typed_to_the_door)
}

test "he has just faced the door only until the next remark or compliment" {
  expect has_just_faced_door(after(["praise house"] + to_the_door))
  expect not has_just_faced_door(after(to_the_door + ["praise house"]))
  expect has_just_faced_door(after(to_the_door))
  expect not has_just_faced_door(after(to_the_door + ["what gives"]))
  expect not has_just_faced_door(after(to_the_door[..to_the_door.size - 1]))
  expect not has_just_faced_door(Evening())
}
