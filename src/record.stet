// An evening as the player would write it down: what they did, and nothing of what Lyle believes.
// The only way back to an evening is to play it again, so no record can make him break his rules.
import json { Json }
import ./basement { Thing }
import ./beliefs { Belief }
import ./compliment
import ./endings { Ending }
import ./evening { Compliment, Evening }

// `said` has the remarks' lines, in order. Their places in the script would be shorter, but would
// come to mean other remarks if the script were edited.
pub data Record { seen: List<Thing>, said: List<Text>, compliment: Compliment?, ending: Ending? }

pub Record is Json

pub fn Record.of(evening: Evening) -> Record {
  Record {
    seen: evening.seen.keys(),
    said: evening.said.keys(),
    compliment: evening.compliment,
    ending: evening.ending,
  }
}

// Deciding on a compliment can take most of a second, and any number of marks may share one. So
// this remembers those that he has taken, each with the remarks that came before it.
pub type Replayer { taken: Set<(List<Text>, Belief)> = Set() }

pub fn Replayer.new() -> Replayer { Replayer {} }

pub fn Record.replay(self) -> Evening? {
  var replayer = Replayer()
  replayer.replay(self)
}

// Returns none if no play could have gone this way.
pub fn Replayer.replay(edit self, record: Record) -> Evening? {
  var evening = Evening()

  // Looking can be done at any time and only adds to what's on offer, so it can all come first.
  for thing in record.seen { evening.look(thing) }
  for line in record.said {
    @praise_if_due(edit evening, record)
    offers = evening.offers()
    remark = try offers.first_where(offer => offer.line == line)

    // allow(slow-guard): an evening has a few dozen remarks at most.
    _ = evening.say(remark)
  }

  @praise_if_due(edit evening, record)
  if record.ending is not none { evening.end() }
  if Record.of(evening) == record { evening } else { none }
}

// A compliment that he wouldn't take goes unpaid, and then the evening doesn't match its record.
fn Replayer.praise_if_due(edit self, edit evening: Evening, record: Record) {
  paid = record.compliment else return
  if paid.after != evening.said.size or not evening.can_praise(paid.belief) { return }
  occasion = (evening.said.keys(), paid.belief)
  if @taken.has(occasion) or compliment.would_take(evening, paid.belief) {
    @taken.add(occasion)
    evening.praise(paid.belief)
  }
}

// Whether the last remark made him face the door, and no compliment has come since.
pub fn has_just_faced_door(evening: Evening) -> Bool {
  var earlier = Record.of(evening)
  _ = earlier.said.pop()
  evening.faces_door() and earlier.replay() is some(before) and not before.faces_door()
}
