// Lyle's mind: what he believes, how dearly, and what he does about a contradiction.
import ./beliefs { Belief }
import ./support { Reason, backs, backs_all, is_backed, is_grounded }

// Beliefs that can't all be true.
pub type Clash = List<Belief> where it.size > 0

// One belief given up. `weighed` is all that was involved, `fallen` had no other support, and
// `spared` lost a reason but had another.
pub data Revision {
  weighed: List<Belief>,
  dropped: Belief,
  fallen: List<Belief>,
  spared: List<Belief>,
}

// `shifts` is how far conversation has moved each belief from its first worth. The `complimented`
// belief counts as the dearer of two that are worth the same.
type Worths { shifts: Map<Belief, Int> = Map(), complimented: Belief? = none }

pub type Mind {
  pub readonly standing: List<Reason> = [],
  // Every reason that he has ever accepted, whether or not it still stands.
  pub readonly heard: List<Reason> = [],
  pub readonly clashes: List<Clash> = [],
  worths: Worths = Worths {},
}
  claim is_consistent(@standing, @clashes)
  claim is_grounded(@standing)
  claim every reason in @standing { @heard.has(reason) }
  claim every method { forgets_nothing(old self, self) }
  claim every method { gains_only_new_reasons(old self, self) }

pub spec fn forgets_nothing(before: Mind, after: Mind) -> Bool {
  before.clashes.is_prefix_of(after.clashes) and before.heard.is_prefix_of(after.heard)
}

// What he didn't believe, he believes only for a reason that he hadn't heard.
pub spec fn gains_only_new_reasons(before: Mind, after: Mind) -> Bool {
  every reason in after.standing { before.standing.has(reason) or not before.heard.has(reason) }
}

spec fn is_consistent(standing: [Reason], clashes: [Clash]) -> Bool {
  every clash in clashes {
    any belief in clash { not is_backed(standing, belief) }
  }
}

pub fn Mind.new() -> Mind { Mind {} }

pub fn Mind.holds(self, belief: Belief) -> Bool {
  claim result == is_backed(@standing, belief)

  backs(@standing, belief)
}

pub fn Mind.holds_all(self, beliefs: [Belief]) -> Bool { backs_all(@standing, beliefs) }

pub fn Mind.has_ever_held(self, belief: Belief) -> Bool { backs(@heard, belief) }

pub fn Mind.worth(self, belief: Belief) -> Int {
  claim result == @exact_worth(belief)

  @worths.of(belief)
}

// Sorts beliefs from the one that he would drop first to the one that he would drop last.
pub fn Mind.rank(self, belief: Belief) -> (Int, Bool) { @worths.rank(belief) }

pub spec fn Mind.exact_worth(self, belief: Belief) -> Int { @worths.exact(belief) }

pub spec fn Mind.complimented(self) -> Belief? { @worths.complimented }

fn Worths.of(self, belief: Belief) -> Int {
  claim result == @exact(belief)

  belief.worth + (@shifts.get(belief) else 0)
}

fn Worths.rank(self, belief: Belief) -> (Int, Bool) { (@of(belief), @complimented == belief) }

pub spec fn Mind.differs_only_in_worths(self, other: Mind) -> Bool {
  identical(self, Mind { ..other, worths: @worths })
}

// Makes a belief dearer, or with a negative amount, easier to give up.
pub fn Mind.shift(edit self, belief: Belief, amount: Int) {
  claim @exact_worth(belief) == (old self).exact_worth(belief) + amount
  claim every other: Belief {
    other == belief or @exact_worth(other) == (old self).exact_worth(other)
  }

  claim @differs_only_in_worths(old self) and @complimented() == (old self).complimented()

  @worths.shifts.get_or_insert(belief, 0) += amount
}

// From now on, this belief counts as the dearer of two that are worth the same.
pub fn Mind.note_compliment(edit self, belief: Belief) {
  claim @differs_only_in_worths(old self) and @complimented() == belief
  claim every other: Belief { @exact_worth(other) == (old self).exact_worth(other) }

  @worths.complimented = belief
}

// He takes a reason only if it's new to him and he believes its premises. It may revive a
// contradiction that he knows of, and then he resolves that at once.
pub fn Mind.hear(edit self, reason: Reason) -> List<Revision> {
  claim if (old self).accepts(reason) {
    @heard.has(reason) and if result.is_empty() { @standing == old @standing + [reason] }
  } else {
    result.is_empty() and identical(self, old self)
  }

  claim every other in @standing { other == reason or (old @standing).has(other) }

  // It costs him nothing unless it completes a contradiction.
  claim if is_consistent(old @standing + [reason], @clashes) { result.is_empty() }
  claim every revision in result { is_cheapest(revision, @worths) }
  claim every other in old @standing { is_accounted_for(other, @standing, result) }
  claim every revision in result { weighs_a_clash(revision, @clashes) }
  claim if (old self).accepts(reason) {
    names_the_losses(result, old @standing + [reason], @standing)
  }

  if not @accepts(reason) { return [] }
  @heard.push(reason)
  @standing.push(reason)
  settle(edit @standing, @clashes, @worths)
}

pub fn Mind.accepts(self, reason: Reason) -> Bool {
  claim result
    == (not @heard.has(reason)
      and every premise in reason.premises { is_backed(@standing, premise) })

  not @heard.has(reason) and @holds_all(reason.premises)
}

pub fn Mind.lay_out(edit self, clash: Clash) -> List<Revision> {
  claim @clashes.has(clash)
  claim if not (old self).holds_all(clash) { result.is_empty() and @standing == old @standing }
  claim every revision in result { is_cheapest(revision, @worths) }
  claim every reason in old @standing { is_accounted_for(reason, @standing, result) }
  claim every revision in result { weighs_a_clash(revision, @clashes) }
  claim names_the_losses(result, old @standing, @standing)

  @clashes.push(clash)
  settle(edit @standing, @clashes, @worths)
}

// It was the cheapest belief that he weighed, over a contradiction that he knows of.
pub spec fn Mind.stands_by(self, revision: Revision) -> Bool {
  is_cheapest(revision, @worths) and weighs_a_clash(revision, @clashes)
}

// It has the lowest figure, and has had the compliment only if no other has that figure too.
spec fn is_cheapest(revision: Revision, worths: Worths) -> Bool {
  dropped = revision.dropped
  revision.weighed.has(dropped) and every belief in revision.weighed {
    if worths.complimented == dropped and belief != dropped {
      worths.exact(dropped) < worths.exact(belief)
    } else {
      worths.exact(dropped) <= worths.exact(belief)
    }
  }
}

spec fn Worths.exact(self, belief: Belief) -> Int { belief.worth + (@shifts.get(belief) else 0) }

spec fn is_accounted_for(reason: Reason, standing: [Reason], revisions: [Revision]) -> Bool {
  standing.has(reason)
    or (any revision in revisions { revision.dropped == reason.belief })
    or any premise in reason.premises { not is_backed(standing, premise) }
}

spec fn weighs_a_clash(revision: Revision, clashes: [Clash]) -> Bool {
  any clash in clashes {
    every belief in clash { revision.weighed.has(belief) }
  }
}

// The revisions name every belief that he has lost, and no other.
pub spec fn names_the_losses(revisions: [Revision], before: [Reason], after: [Reason]) -> Bool {
  every belief: Belief {
    (is_backed(before, belief) and not is_backed(after, belief))
      == any revision in revisions { revision.dropped == belief or revision.fallen.has(belief) }
  }
}

// One drop may not be enough, since what clashes may have other support.
fn settle(edit standing: List<Reason>, clashes: [Clash], worths: Worths) -> List<Revision> {
  proved require is_grounded(standing)
  claim terminates
  claim is_grounded(standing) and is_consistent(standing, clashes)
  claim every reason in standing { (old standing).has(reason) }
  claim result.is_empty() == is_consistent(old standing, clashes)
  claim if result.is_empty() { standing == old standing }
  claim every revision in result { is_cheapest(revision, worths) }
  claim every revision in result { weighs_a_clash(revision, clashes) }
  claim names_the_losses(result, old standing, standing)

  // Each drop is over a contradiction that has been laid out.
  claim before drop_cheapest(_, clash, _) { clashes.has(clash) }

  // Nothing else is lost: only a reason for what he dropped, or one that lacks a premise.
  claim every reason in old standing { is_accounted_for(reason, standing, result) }

  var revisions = List<Revision>()
  while clashes.first_where(clash => backs_all(standing, clash)) is some(clash) {
    decreases Belief.all.count(belief => is_backed(standing, belief))
    invariant every reason in standing { (old standing).has(reason) }
    invariant names_the_losses(revisions, old standing, standing)
    invariant if revisions.is_empty() {
      standing == old standing
    } else {
      not is_consistent(old standing, clashes)
    }

    // The prover can find this by itself, but only by a long search.
    invariant every reason in old standing { is_accounted_for(reason, standing, revisions) }

    spec before = standing
    revision = drop_cheapest(edit standing, clash, worths)
    proof beliefs.one_fewer(
      belief => is_backed(before, belief),
      belief => is_backed(standing, belief),
      revision.dropped,
    )
    revisions.push(revision)
  }

  revisions
}

fn drop_cheapest(edit standing: List<Reason>, clash: Clash, worths: Worths) -> Revision {
  proved require is_grounded(standing)
  proved require every belief in clash { is_backed(standing, belief) }
  claim result.weighed == support.involved(old standing, clash)
  claim is_cheapest(result, worths)
  claim standing == support.surviving(old standing, result.dropped)
  claim is_backed(old standing, result.dropped)
  claim every belief: Belief {
    result.fallen.has(belief)
      == (belief != result.dropped
        and is_backed(old standing, belief)
        and not is_backed(standing, belief))
  }

  claim every belief: Belief {
    result.spared.has(belief)
      == (is_backed(standing, belief)
        and any reason in old standing { reason.belief == belief and not standing.has(reason) })
  }

  weighed = support.involved(standing, clash)
  dropped = weighed.min_by(belief => worths.rank(belief)) else panic("a clash isn't empty")
  kept = support.surviving(standing, dropped)

  var fallen = List<Belief>(), spared = List<Belief>()
  for at, reason in standing {
    invariant every belief: Belief {
      fallen.has(belief)
        == (belief != dropped and is_backed(standing[..at], belief) and not is_backed(kept, belief))
    }

    // Like `fallen`, it's exact for the reasons that have been looked at.
    invariant every belief: Belief {
      spared.has(belief)
        == (is_backed(kept, belief)
          and any lost in standing[..at] { lost.belief == belief and not kept.has(lost) })
    }

    if reason.belief == dropped or kept.has(reason) { continue }
    edit group = if backs(kept, reason.belief) { spared } else { fallen }
    group.push_unique(reason.belief)
  }

  standing = kept
  Revision { weighed, dropped, fallen, spared }
}
