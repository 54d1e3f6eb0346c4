// How beliefs hold each other up. To believe something is to have a standing reason for it.
import ./beliefs { Belief }

// A reason stands only while all of its premises are believed. One with no premises stands alone.
// `grounds` says where it came from, and tells two reasons for the same belief apart.
pub data Reason { belief: Belief, grounds: Text, premises: List<Belief> = [] }

pub spec fn is_backed(reasons: [Reason], belief: Belief) -> Bool {
  any reason in reasons { reason.belief == belief }
}

// Each premise is backed by an earlier reason, so nothing hangs in the air or rests on a circle.
pub spec fn is_grounded(reasons: [Reason]) -> Bool {
  every at, reason in reasons {
    every premise in reason.premises {
      any earlier in 0..at { reasons[earlier].belief == premise }
    }
  }
}

pub fn backs(reasons: [Reason], belief: Belief) -> Bool {
  claim result == is_backed(reasons, belief)

  reasons.any(reason => reason.belief == belief)
}

pub fn backs_all(reasons: [Reason], beliefs: [Belief]) -> Bool {
  claim result == every belief in beliefs { is_backed(reasons, belief) }

  beliefs.all(belief => backs(reasons, belief))
}

// Returns the reasons that still stand once `dropped` is given up. It builds them again from the
// ground, since striking out the unsupported ones would leave a circle of beliefs standing.
pub fn surviving(reasons: [Reason], dropped: Belief) -> List<Reason> {
  claim terminates
  claim is_grounded(result)
  claim every reason in result { reasons.has(reason) and reason.belief != dropped }

  // No other reason is lost while its premises are believed.
  claim every reason in reasons {
    result.has(reason)
      or reason.belief == dropped
      or any premise in reason.premises { not is_backed(result, premise) }
  }

  var kept = List<Reason>()
  loop {
    decreases reasons.count(reason => not kept.has(reason))

    next = reasons.first_where(reason => {
      reason.belief != dropped and not kept.has(reason) and backs_all(kept, reason.premises)
    }) else return kept

    kept.push(next)
  }
}

pub spec fn rests_on(reasons: [Reason], belief: Belief, premise: Belief) -> Bool {
  any reason in reasons { reason.belief == belief and reason.premises.has(premise) }
}

// Returns the clashing beliefs and all that they rest on, directly or not.
pub fn involved(reasons: [Reason], clash: [Belief]) -> List<Belief> {
  claim terminates
  claim every belief in clash { result.has(belief) }
  claim every reason in reasons {
    if result.has(reason.belief) {
      every premise in reason.premises { result.has(premise) }
    }
  }

  // Nothing else is dragged in.
  claim every at, belief in result {
    clash.has(belief) or any earlier in 0..at { rests_on(reasons, result[earlier], belief) }
  }

  var found = copy clash
  loop {
    decreases Belief.all.count(belief => not found.has(belief))

    premise = overlooked_premise(reasons, found) else return found
    spec before = found
    found.push(premise)
    proof beliefs.one_fewer(
      belief => not before.has(belief),
      belief => not found.has(belief),
      premise,
    )
  }
}

// Returns a premise that isn't in `found`, of a belief that is.
fn overlooked_premise(reasons: [Reason], found: [Belief]) -> Belief? {
  claim if result is some(premise) {
    not found.has(premise) and any belief in found { rests_on(reasons, belief, premise) }
  } else {
    every reason in reasons {
      if found.has(reason.belief) {
        every premise in reason.premises { found.has(premise) }
      }
    }
  }

  reason = try reasons.first_where(reason => {
    found.has(reason.belief) and reason.premises.any(premise => not found.has(premise))
  })

  reason.premises.first_where(premise => not found.has(premise))
}
