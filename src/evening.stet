// The state of one conversation: what can be said now, and what saying it does.
import ./basement { Thing }
import ./lyle
import ./mind { Mind, Revision }
import ./remark { Move, Need, Remark }
import ./script

pub type Evening { pub readonly mind: Mind, said: Set<Text> = Set(), seen: Set<Thing> = Set() }

pub fn Evening.new() -> Evening { Evening { mind: lyle.first_mind() } }

pub fn Evening.offers(self) -> List<Remark> { script.remarks.filter(remark => @can_say(remark)) }

fn Evening.can_say(self, remark: Remark) -> Bool {
  not @said.has(remark.line) and @allows(remark.move) and remark.needs.all(need => @meets(need))
}

fn Evening.allows(self, move: Move) -> Bool {
  match move {
    :consequence(reason) => @mind.accepts(reason)
    :contradiction(clash) => @mind.holds_all(clash)
    :strengthen(belief, _) | :ease(belief, _) => @mind.holds(belief)
  }
}

fn Evening.meets(self, need: Need) -> Bool {
  match need {
    :believes(belief) => @mind.holds(belief)
    :has_seen(thing) => @seen.has(thing)
    :has_dodged => @mind.standing.size < @mind.heard.size
    :has_spent(reason) => @mind.heard.has(reason) and not @mind.standing.has(reason)
  }
}

pub fn Evening.look(edit self, thing: Thing) { @seen.add(thing) }

// Returns what he gave up, in order.
pub fn Evening.say(edit self, remark: Remark) -> List<Revision> {
  require @can_say(remark)

  @said.add(remark.line)
  if remark.move.shift() is some((belief, amount)) { @mind.shift(belief, amount) }
  match remark.move {
    :consequence(reason) => @mind.hear(reason)
    :contradiction(clash) => @mind.lay_out(clash)
    :strengthen(_, _) | :ease(_, _) => []
  }
}
