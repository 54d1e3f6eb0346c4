// The state of one conversation: what can be said now, and what saying it does.
import ./basement { Thing }
import ./beliefs { Belief }
import ./endings { Ending }
import ./lyle
import ./mind { Mind, Revision, forgets_nothing, gains_only_new_reasons }
import ./remark { Move, Need, Remark }
import ./script
import ./script/dot
import ./support { Reason, is_backed }

part compliment

pub type Evening {
  pub readonly mind: Mind,
  pub readonly ending: Ending? = none,
  pub readonly said: Set<Text> = Set(),
  pub readonly seen: Set<Thing> = Set(),
  pub readonly compliment: Compliment? = none,
  eased: Set<Belief> = Set(),
  sacrificed: Set<Belief> = Set(),
}
  claim if @ending is some(ending) { endings.fits(ending, @mind, @eased) }
  claim @mind.complimented() == @compliment?.belief
  claim every method { forgets_nothing(old @mind, @mind) }
  claim every method { gains_only_new_reasons(old @mind, @mind) }
  claim every method {
    // A remark that has been made stays made.
    every line in old @said { @said.has(line) }
  }
  claim every method { old @ending is none or identical(@mind, old @mind) }
  claim every method { old @compliment is none or @compliment == old @compliment }

// One belief given up, and what he took up in its place.
pub data Sacrifice { revision: Revision, is_repeat: Bool, theory: Belief? }

pub fn Evening.new() -> Evening { Evening { mind: lyle.first_mind() } }

pub fn Evening.faces_door(self) -> Bool { not @mind.holds(:fit) }

pub fn Evening.offers(self) -> List<Remark> { script.remarks.filter(remark => @can_say(remark)) }

fn Evening.can_say(self, remark: Remark) -> Bool {
  @ending is none
    and not @said.has(remark.line)
    and @allows(remark.move)
    and remark.needs.all(need => @meets(need))
}

fn Evening.allows(self, move: Move) -> Bool {
  match move {
    :consequence(reason) => @mind.accepts(reason)
    :new_reason(reason, _) => not @mind.holds(reason.belief) and @mind.accepts(reason)
    :contradiction(clash) => @mind.holds_all(clash)
    :strengthen(belief, _) | :ease(belief, _) => @mind.holds(belief)
    :agree => true
  }
}

pub fn Evening.meets(self, need: Need) -> Bool {
  match need {
    :believes(belief) => @mind.holds(belief)
    :has_dropped(belief) => @mind.has_ever_held(belief) and not @mind.holds(belief)
    :has_seen(thing) => @seen.has(thing)
    :has_dodged => not @sacrificed.is_empty()
    :has_spent_any(reasons) => {
      reasons.any(reason => @mind.heard.has(reason) and not @mind.standing.has(reason))
    }
  }
}

pub spec fn Evening.allows_all_of(self, before: Evening) -> Bool {
  every remark: Remark { @can_say(remark) or not before.can_say(remark) }
}

pub fn Evening.look(edit self, thing: Thing) {
  claim identical(self, Evening { ..old self, seen: @seen })
  claim every other: Thing {
    @seen.has(other) == (other == thing or (old @seen).has(other))
  }

  // Looking never costs the player something to say.
  claim @allows_all_of(old self)

  @seen.add(thing)
}

// Returns what he gave up, in order.
pub fn Evening.say(edit self, remark: Remark) -> List<Sacrifice> {
  require @can_say(remark)
  claim terminates
  claim @said.has(remark.line) and not (old @said).has(remark.line)
  claim (@ending is not none) == (remark.move is :agree or not is_backed(@mind.standing, :dot))

  // A contradiction always costs him something, and all that he loses is in the result.
  claim every sacrifice in result { @mind.stands_by(sacrifice.revision) }
  claim reports_losses(result, old @mind, @mind)
  claim if remark.move is :contradiction(clash) {
    @mind.clashes.has(clash) and not result.is_empty()
  }

  // He takes in the remark and his own theories, and nothing else.
  claim if remark.move is :consequence(reason) | :new_reason(reason, _) { @mind.heard.has(reason) }
  claim every clash in @mind.clashes {
    (old @mind).clashes.has(clash)
      or (remark.move is :contradiction(laid_out) and laid_out == clash)
  }

  claim every reason in @mind.standing {
    (old @mind).standing.has(reason) or remark.move.gives(reason) or takes_up(result, reason.belief)
  }

  // He can't talk himself back into a belief by calling it a theory.
  claim every sacrifice in result { has_proper_theory(sacrifice, old @sacrificed) }

  claim @compliment == old @compliment

  // Only the belief that it's about gets dearer or cheaper.
  claim every belief: Belief {
    @mind.exact_worth(belief) == (old @mind).exact_worth(belief) + remark.move.change_in(belief)
  }

  claim every belief: Belief {
    @eased.has(belief) == ((old @eased).has(belief) or remark.move.change_in(belief) < 0)
  }

  @said.add(remark.line)
  if remark.move.shift() is some((belief, amount)) { @mind.shift(belief, amount) }
  if remark.move is :ease(belief, _) { @eased.add(belief) }
  revisions: List<Revision> = match remark.move {
    :consequence(reason) | :new_reason(reason, _) => @mind.hear(reason)
    :contradiction(clash) => @mind.lay_out(clash)
    :strengthen(_, _) | :ease(_, _) | :agree => []
  }

  sacrifices = @rationalize(revisions)

  // There's no more talking once he has doubted Dot to her face.
  if remark.move is :agree or not @mind.holds(:dot) { @end() }
  sacrifices
}

pub fn Evening.end(edit self) {
  claim @ending is not none and identical(self, Evening { ..old self, ending: @ending })

  @ending = endings.choose(@mind, @eased)
}

// The first time that he gives a belief up, he may find a theory to put in its place. That's a
// reason like any other, so it could cost him something more.
fn Evening.rationalize(edit self, revisions: [Revision]) -> List<Sacrifice> {
  proved require @ending is none and every revision in revisions { @mind.stands_by(revision) }
  decreases never_given_up(@sacrificed)
  claim @ending is none and identical(@eased, old @eased) and identical(@said, old @said)
  claim every belief in old @sacrificed { @sacrificed.has(belief) }
  claim @mind.clashes == (old @mind).clashes
  claim every belief: Belief { @mind.exact_worth(belief) == (old @mind).exact_worth(belief) }
  claim every revision in revisions { reports(result, revision) }
  claim every sacrifice in result { has_proper_theory(sacrifice, old @sacrificed) }
  claim every sacrifice in result { @mind.stands_by(sacrifice.revision) }
  claim reports_losses(result, old @mind, @mind)
  claim every reason in @mind.standing {
    (old @mind).standing.has(reason) or takes_up(result, reason.belief)
  }

  var sacrifices = List<Sacrifice>()
  for revision in revisions {
    invariant every belief in old @sacrificed { @sacrificed.has(belief) }
    invariant reports_losses(sacrifices, old @mind, @mind)

    is_repeat = not @sacrificed.add(revision.dropped)
    theory = if is_repeat { none } else { lyle.theory(revision.dropped) }
    sacrifices.push(Sacrifice { revision, is_repeat, theory })
    if theory is some(belief) {
      reason = Reason { belief, grounds: "it came to him when he dropped {revision.dropped.name}" }
      further = @mind.hear(reason)
      proof fewer_left(old @sacrificed, @sacrificed, revision.dropped)
      sacrifices += @rationalize(further)
    }
  }

  sacrifices
}

spec fn reports(sacrifices: [Sacrifice], revision: Revision) -> Bool {
  any sacrifice in sacrifices { sacrifice.revision == revision }
}

// Each belief that he has lost was dropped in one of the sacrifices, or fell with it.
spec fn reports_losses(sacrifices: [Sacrifice], before: Mind, after: Mind) -> Bool {
  every belief: Belief {
    if is_backed(before.standing, belief) and not is_backed(after.standing, belief) {
      any sacrifice in sacrifices {
        sacrifice.revision.dropped == belief or sacrifice.revision.fallen.has(belief)
      }
    }
  }
}

spec fn takes_up(sacrifices: [Sacrifice], belief: Belief) -> Bool {
  any sacrifice in sacrifices { sacrifice.theory == belief }
}

// Any theory is the one for what he dropped, and he hadn't given that belief up before.
spec fn has_proper_theory(sacrifice: Sacrifice, given_up: Set<Belief>) -> Bool {
  dropped = sacrifice.revision.dropped
  sacrifice.theory is none
    or (sacrifice.theory == lyle.theory(dropped)
      and sacrifice.theory != dropped
      and not given_up.has(dropped))
}

spec fn never_given_up(sacrificed: Set<Belief>) -> Int {
  claim result >= 0

  Belief.all.count(belief => not sacrificed.has(belief))
}

proof fn fewer_left(before: Set<Belief>, after: Set<Belief>, gone: Belief) {
  require after.has(gone) and not before.has(gone), every belief in before { after.has(belief) }
  claim never_given_up(after) < never_given_up(before)

  beliefs.one_fewer(belief => not before.has(belief), belief => not after.has(belief), gone)
}
