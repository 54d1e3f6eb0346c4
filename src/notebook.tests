import random
import ./basement { Thing }
import ./beliefs { Belief }
import ./playing { after }
import ./routes { to_the_door, typed_to_the_door }
import ./typing { game_after }

fn random_line(edit rng: random.Rng) -> Text {
  names: List<Str> = ["a", "b", "door"]
  match rng.below(44) {
    0 => "restart"
    1 => "goodnight"
    2..=4 => "mark {names[rng.below(3)]}"
    5..=7 => "back {names[rng.below(3)]}"
    8..=15 => "look {Thing.all[rng.below(Thing.all.size)].name}"
    16..=19 => "praise {Belief.all[rng.below(Belief.all.size)].name}"
    else => "{1 + rng.below(4)}"
  }
}

test "a game that's put away after every line goes just as one that never is" (seed: u32) {
  var steady = Game(), reopened = Game(), rng = random.new(seed)
  var lines: List<Text> = if seed % 2 == 0 { typed_to_the_door.map(line => "{line}") } else { [] }
  for _ in 0..60 { lines.push(random_line(edit rng)) }
  for line in lines {
    expect reopened.respond(line) == steady.respond(line)
    reopened = decode(encode(reopened))
    expect reopened == steady and encode(reopened) == encode(steady)
  }
}

// Later versions have to go on reading this.
const sample = heading
  + `{"evening":{"seen":[],"said":[],"ending":"somehow"},`
  + `"marks":{"a":{"seen":["door"],"said":["Whatever became of Miss Halvorsen?"]}},`
  + `"found":["somehow"]}`
  + "\n"

test "a notebook is written and read in its fixed form" {
  game = game_after(["5", "look door", "mark a", "restart", "goodnight"])
  expect encode(game) == sample and decode(sample) == game
}

const praised_sample = heading
  + `{"evening":{"seen":[],"said":["Whatever became of Miss Halvorsen?"],`
  + `"compliment":{"belief":"sums","after":1}},"marks":{},"found":[]}`
  + "\n"

test "a compliment is written and read in its fixed form, and an older notebook has it unspent" {
  game = decode(praised_sample)
  expect game.evening == after(["Halvorsen", "praise sums"]) and encode(game) == praised_sample
  expect decode(sample).marks.by_name.all((_, marked) => marked.takes_compliment(:house))
}

test "a notebook can't hold two compliments, or one of its own size" {
  (part, replacement) = each(
    (`"compliment"`, `"compliment":{"belief":"house","after":0},"compliment"`),
    (`"after"`, `"worth":50,"after"`),
  )

  expect decode(praised_sample.replace(part, replacement)) fails :not_a_notebook
}

test "a notebook that's cut short is refused" {
  expect decode(sample.bytes[..each(0..sample.size - 1)]) fails :not_a_notebook
}

test "a notebook with a part missing, unknown or repeated is refused" {
  (part, replacement) = each(
    (heading, ""),
    (`,"found":["somehow"]`, ""),
    (`"found"`, `"worths":{},"found"`),
    (`"found"`, `"found":[],"found"`),
    (`["somehow"]`, `["somehow","yacht"]`),
    (`"marks":{`, `"marks":{"a":{"seen":[],"said":["Nice boat."]},`),
  )

  expect decode(sample.replace(part, replacement)) fails :not_a_notebook
}

fn with_marks(evening: Record, marks: [(Text, Record)]) -> Text {
  heading + json.encode(Contents { evening, marks: Map.of_pairs(marks), found: [:somehow] })
}

test "an evening or a mark that no play could have reached is refused" {
  fresh = Record.of(Evening())
  over = Record { ..fresh, ending: :somehow }
  forged = Record { ..fresh, said: ["The wall, then."] }
  at_door = Record.of(after(to_the_door))
  past_door = Record.of(after(to_the_door + ["what gives"]))
  expect decode(with_marks(over, [("door", at_door), ("a", past_door)])).marks.by_name.size == 2

  text = each(
    with_marks(forged, []),
    with_marks(fresh, [("a", forged)]),
    with_marks(fresh, [("a", over)]),
    with_marks(fresh, [(each("", "A", "a b", "a".repeat(21)), fresh)]),
    with_marks(fresh, [("door", fresh)]),
    with_marks(fresh, [("door", past_door)]),
    with_marks(at_door, []),
    with_marks(fresh, [("a", at_door)]),
    sample.replace(`["somehow"]`, "[]"),
  )

  expect decode(text) fails :unreachable
}

test "a notebook's wrong byte is refused, unless it only renames a mark" (at: u16, byte: u8) {
  var damaged = copy sample.bytes
  damaged[at % damaged.size] = byte
  game = decode(damaged) catch _ { return }
  expect game.evening == decode(sample).evening and game.found.keys() == [:somehow]
  expect game.marks.by_name.values() == decode(sample).marks.by_name.values()
}
