// Helpers for tests that play an evening.
import ./evening { Evening }

// Says, for each phrase in turn, the one remark on offer that contains it.
pub fn play(edit evening: Evening, phrases: [Str]) {
  for phrase in phrases {
    [remark] = evening.offers().filter(each => each.line.contains(phrase)) else {
      panic("expected one offer to contain: {phrase}")
    }

    _ = evening.say(remark)
  }
}

pub fn after(phrases: [Str]) -> Evening {
  var evening = Evening()
  play(edit evening, phrases)
  evening
}

pub fn is_offered(evening: Evening, phrase: Str) -> Bool {
  evening.offers().any(remark => remark.line.contains(phrase))
}
