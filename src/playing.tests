// Helpers for tests that play an evening.
import ./basement { Thing }
import ./beliefs { Belief }
import ./evening { Evening }

// Says, for each phrase in turn, the one remark on offer that contains it. The name of a thing
// looks at it instead, and "praise NAME" pays the compliment.
pub fn play(edit evening: Evening, phrases: [Str]) {
  for phrase in phrases {
    if Thing.from_name(phrase) is some(thing) {
      evening.look(thing)
      continue
    }

    if phrase.strip_prefix("praise ") is some(name) {
      belief = Belief.from_name(name) else panic("no such belief: {name}")
      if not evening.takes_compliment(belief) { panic("he won't take a compliment for {name}") }

      evening.praise(belief)
      continue
    }

    [remark] = evening.offers().filter(each => each.line.contains(phrase)) else {
      panic("expected one offer to contain: {phrase}")
    }

    _ = evening.say(remark)
  }
}

pub fn after(phrases: [Str]) -> Evening {
  var evening = Evening()
  play(edit evening, phrases)
  evening
}

pub fn is_offered(evening: Evening, phrase: Str) -> Bool {
  evening.offers().any(remark => remark.line.contains(phrase))
}
