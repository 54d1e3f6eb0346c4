// The state of one conversation: what can be said now, and what saying it does.
import ./basement { Thing }
import ./beliefs { Belief }
import ./endings { Ending }
import ./lyle
import ./mind { Mind, Revision }
import ./remark { Move, Need, Remark }
import ./script
import ./support { Reason }

pub type Evening {
  pub readonly mind: Mind,
  pub readonly ending: Ending? = none,
  said: Set<Text> = Set(),
  seen: Set<Thing> = Set(),
  eased: Set<Belief> = Set(),
  sacrificed: Set<Belief> = Set(),
}

// One belief given up, and what he took up in its place.
pub data Sacrifice { revision: Revision, is_repeat: Bool, theory: Belief? }

pub fn Evening.new() -> Evening { Evening { mind: lyle.first_mind() } }

pub fn Evening.offers(self) -> List<Remark> { script.remarks.filter(remark => @can_say(remark)) }

fn Evening.can_say(self, remark: Remark) -> Bool {
  @ending is none
    and not @said.has(remark.line)
    and @allows(remark.move)
    and remark.needs.all(need => @meets(need))
}

fn Evening.allows(self, move: Move) -> Bool {
  match move {
    :consequence(reason) => @mind.accepts(reason)
    :new_reason(reason, _) => not @mind.holds(reason.belief) and @mind.accepts(reason)
    :contradiction(clash) => @mind.holds_all(clash)
    :strengthen(belief, _) | :ease(belief, _) => @mind.holds(belief)
    :agree => true
  }
}

fn Evening.meets(self, need: Need) -> Bool {
  match need {
    :believes(belief) => @mind.holds(belief)
    :has_dropped(belief) => @mind.has_ever_held(belief) and not @mind.holds(belief)
    :has_seen(thing) => @seen.has(thing)
    :has_dodged => not @sacrificed.is_empty()
    :has_spent_any(reasons) => {
      reasons.any(reason => @mind.heard.has(reason) and not @mind.standing.has(reason))
    }
  }
}

pub fn Evening.look(edit self, thing: Thing) { @seen.add(thing) }

// Returns what he gave up, in order.
pub fn Evening.say(edit self, remark: Remark) -> List<Sacrifice> {
  require @can_say(remark)
  claim terminates

  @said.add(remark.line)
  if remark.move.shift() is some((belief, amount)) { @mind.shift(belief, amount) }
  if remark.move is :ease(belief, _) { @eased.add(belief) }
  revisions: List<Revision> = match remark.move {
    :consequence(reason) | :new_reason(reason, _) => @mind.hear(reason)
    :contradiction(clash) => @mind.lay_out(clash)
    :strengthen(_, _) | :ease(_, _) | :agree => []
  }

  sacrifices = revisions.flat_map(revision => @rationalize(revision))

  // There's no more talking once he has doubted Dot to her face.
  if remark.move is :agree or not @mind.holds(:dot) { @end() }
  sacrifices
}

pub fn Evening.end(edit self) { @ending = endings.choose(@mind, @eased) }

// The first time that he gives a belief up, he may find a theory to put in its place. That's a
// reason like any other, so it could cost him something more.
fn Evening.rationalize(edit self, revision: Revision) -> List<Sacrifice> {
  decreases never_given_up(@sacrificed)
  claim every belief in old @sacrificed { @sacrificed.has(belief) }

  is_repeat = not @sacrificed.add(revision.dropped)
  theory = if is_repeat { none } else { lyle.theory(revision.dropped) }
  var sacrifices: List<Sacrifice> = [Sacrifice { revision, is_repeat, theory }]
  if theory is some(belief) {
    reason = Reason { belief, grounds: "it came to him when he dropped {revision.dropped.name}" }
    for further in @mind.hear(reason) {
      invariant @sacrificed.has(revision.dropped)
      invariant every each in old @sacrificed { @sacrificed.has(each) }

      proof fewer_left(old @sacrificed, @sacrificed, revision.dropped)
      sacrifices += @rationalize(further)
    }
  }

  sacrifices
}

spec fn never_given_up(sacrificed: Set<Belief>) -> Int {
  claim result >= 0

  Belief.all.count(belief => not sacrificed.has(belief))
}

proof fn fewer_left(before: Set<Belief>, after: Set<Belief>, gone: Belief) {
  require after.has(gone) and not before.has(gone), every belief in before { after.has(belief) }
  claim never_given_up(after) < never_given_up(before)

  beliefs.one_fewer(belief => not before.has(belief), belief => not after.has(belief), gone)
}
