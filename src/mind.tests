import ./model { Drop, Model }
import ./support { because }

// He has measured the boat and looked at it, and still thinks that it will fit.
fn measured() -> Mind {
  var mind = Mind {}
  for belief in [Belief.fit, :tape, :eyes] { _ = mind.hear(because(belief)) }
  _ = mind.hear(because(:inches, [:tape]))
  _ = mind.hear(because(:wider, [:inches]))
  mind
}

fn dropped(revisions: [Revision]) -> List<Belief> { revisions.map(revision => revision.dropped) }

test "he drops the cheapest belief involved, and the conclusions that needed it" {
  var mind = measured()
  [revision] = mind.lay_out([:fit, :wider]) else panic("expected one drop")
  expect revision.dropped == :tape and revision.fallen == [:inches, :wider]
  expect mind.holds_all([:fit, :eyes])
}

test "he goes on dropping while the contradiction has other support" {
  var mind = measured()
  _ = mind.hear(because(:wider, [:eyes]))
  revisions = mind.lay_out([:fit, :wider])
  expect dropped(revisions) == [:tape, :eyes]
  expect revisions[0].spared == [:wider] and revisions[1].fallen == [:wider]
}

test "strengthening and easing change what he drops" {
  var mind = measured()
  mind.shift(:tape, 70)
  var eased = copy mind
  eased.shift(:fit, -30)
  expect dropped(mind.lay_out([:fit, :wider])) == [:wider]
  expect dropped(eased.lay_out([:fit, :wider])) == [:fit]
}

test "of two that are worth the same, he keeps the one that had the compliment" {
  (complimented, other) = each((Belief.tape, Belief.eyes), (Belief.eyes, Belief.tape))
  var mind = measured()
  mind.shift(:tape, 11)
  mind.note_compliment(complimented)
  expect dropped(mind.lay_out([:tape, :eyes])) == [other]
}

test "only a new reason brings a belief back, and its old conclusions stay dropped" {
  var mind = measured()
  _ = mind.lay_out([:fit, :wider])
  _ = mind.hear(because(:tape))
  expect not mind.holds(:tape)
  _ = mind.hear(because(:tape, grounds: "a new one"))
  expect mind.holds(:tape) and not mind.holds(:inches)
}

test "he resolves a contradiction that returns, without being shown it again" {
  var mind = measured()
  _ = mind.lay_out([:fit, :wider])
  expect dropped(mind.hear(because(:wider, [:eyes]))) == [:eyes]
}

// The comparison with the model uses five beliefs, so that random steps often meet.
type Topic = Int where 0 <= it < 5

type Step =
  | assert(Topic, Bool)
  | argue(Topic, Topic, Topic?)
  | confront(Topic, Topic)
  | shift(Topic, i8)
  | match_with(Topic, Topic)

fn as_drop(revision: Revision) -> Drop {
  Drop {
    involved: Set.of(revision.weighed),
    dropped: revision.dropped,
    fallen: Set.of(revision.fallen),
    spared: Set.of(revision.spared),
  }
}

test "a mind agrees with the model" (steps: List<Step>) {
  var mind = Mind {}, model = Model {}
  all = Belief.all
  for step in [Step.assert(0, true), :assert(1, true)] + steps {
    var revisions = List<Revision>()
    match step {
      :assert(topic, is_first) => {
        reason = because(all[topic], grounds: "{is_first}")
        revisions = mind.hear(reason)
        model.argue(reason)
      }
      :argue(topic, first, second) => {
        reason = because(all[topic], [all[first], all[second else first]])
        revisions = mind.hear(reason)
        model.argue(reason)
      }
      :confront(first, second) => {
        revisions = mind.lay_out([all[first], all[second]])
        model.clashes.push([all[first], all[second]])
      }
      // These five worths differ by less than 100, so a tie can only be with the praised belief.
      :shift(topic, hundreds) => {
        mind.shift(all[topic], Int(hundreds) * 100)
        model.worths[topic] += Int(hundreds) * 100
      }
      // One belief is praised, by just enough to equal another.
      :match_with(topic, other) => if model.praised is none {
        mind.shift(all[topic], model.worths[other] - model.worths[topic])
        mind.note_compliment(all[topic])
        model.worths[topic] = model.worths[other]
        model.praised = all[topic]
      }
    }

    expect revisions.map(revision => as_drop(revision)) == model.resolve()
    expect Set.of(all.filter(belief => mind.holds(belief))) == model.believed()
  }
}
