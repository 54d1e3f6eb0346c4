// An evening as the player would write it down: what they did, and nothing of what Lyle believes.
// The only way back to an evening is to play it again, so no record can make him break his rules.
import json { Json }
import ./basement { Thing }
import ./endings { Ending }
import ./evening { Compliment, Evening }

// `said` has the remarks' lines, in order. Their places in the script would be shorter, but would
// come to mean other remarks if the script were edited.
pub data Record { seen: List<Thing>, said: List<Text>, compliment: Compliment?, ending: Ending? }

pub Record is Json

pub fn Record.of(evening: Evening) -> Record {
  Record {
    seen: evening.seen.keys(),
    said: evening.said.keys(),
    compliment: evening.compliment,
    ending: evening.ending,
  }
}

// Returns none if no play could have gone this way.
pub fn Record.replay(self) -> Evening? {
  var evening = Evening()

  // Looking can be done at any time and only adds to what's on offer, so it can all come first.
  for thing in @seen { evening.look(thing) }
  for line in @said {
    @praise_if_due(edit evening)
    offers = evening.offers()
    remark = try offers.first_where(offer => offer.line == line)

    // allow(slow-guard): an evening has a few dozen remarks at most.
    _ = evening.say(remark)
  }

  @praise_if_due(edit evening)
  if @ending is not none { evening.end() }
  if Record.of(evening) == self { evening } else { none }
}

// A compliment that he wouldn't take goes unpaid, and then the evening doesn't match its record.
fn Record.praise_if_due(self, edit evening: Evening) {
  paid = @compliment else return
  if paid.after == evening.said.size and evening.takes_compliment(paid.belief) {
    evening.praise(paid.belief)
  }
}
