// The rules in NOTES.md that the script has to keep. These look at every remark, so they hold of
// any evening.
import ./beliefs { Belief }
import ./lyle
import ./support { Reason }

const replacements: List<(Belief, Belief)> = [
  (:tape, :fibs),
  (:sums, :opinion),
  (:eyes, :gloom),
  (:oak, :cat),
]

fn reason_given(remark: Remark) -> Reason? {
  match remark.move {
    :consequence(reason) | :new_reason(reason, _) => reason
    :contradiction(_) | :strengthen(_, _) | :ease(_, _) | :agree => none
  }
}

fn arguing_for(belief: Belief) -> List<Remark> {
  remarks.filter(remark => reason_given(remark)?.belief == belief)
}

test "four beliefs have a theory to replace them, and the fit has the truth" {
  found = Belief.all.filter_map(belief => lyle.theory(belief).map(theory => (belief, theory)))
  expect Set.of(found) == Set.of(replacements + [(Belief.fit, Belief.stuck)])
}

test "the one new reason for a belief waits until its theory is gone, for good" {
  for (belief, theory) in replacements {
    [remark] = arguing_for(belief) else panic("expected one reason for {belief.name}")
    expect remark.move is :new_reason(_, _) and remark.needs.has(:has_dropped(theory))
    expect arguing_for(theory).is_empty()
  }
}

test "the new reason for a replaced belief rests on the belief that its theory fell foul of" {
  for (belief, theory) in replacements {
    reasons = remarks.filter_map(remark => reason_given(remark))
    restoring = reasons.first_where(each => each.belief == belief) else panic("no new reason")
    following = reasons.first_where(each => each.premises == [theory]) else panic("nothing follows")
    expect remarks.any(remark => {
      remark.move is :contradiction(clash) and clash == [following.belief] + restoring.premises
    })
  }
}

test "nothing talks him back into the fit" { expect arguing_for(:fit).is_empty() }

test "a conclusion has premises, so that it can fall" {
  for remark in remarks {
    if remark.move is :consequence(reason) { expect not reason.premises.is_empty() }
  }
}

test "no reason is given twice, or is one that he starts with" {
  reasons = lyle.first_mind().heard + remarks.filter_map(remark => reason_given(remark))
  expect Set.of(reasons.map(reason => (reason.belief, reason.grounds))).size == reasons.size
}

test "easing takes looking around, and only the last comfort takes a dropped belief" {
  for remark in remarks {
    if remark.move is :ease(_, _) { expect remark.needs.any(need => need is :has_seen(_)) }
  }

  comforts = remarks.filter(remark => remark.move is :ease(:fit, _))
  expect comforts.map(remark => remark.needs.has(:has_dodged)) == [false, false, true]
}

test "Dot is asked only after a second try, and a second try comes only after the first" {
  [asking] = arguing_for(:verdict) else panic("expected one way to ask Dot")
  [:has_spent_any(second_tries), :believes(:fit)] = asking.needs else panic("she has other needs")
  expect second_tries.map(reason => reason.belief) == [:inches, :wider, :wider, :oak]
  for second in second_tries {
    [remark] = remarks.filter(each => reason_given(each) == second) else panic("nobody says it")
    if remark.move is :new_reason(_, _) { continue }
    [:has_spent_any([first]), ..] = remark.needs else panic("it can be said at once")
    expect first.belief == second.belief and first.premises == second.premises and first != second
  }
}

test "Dot can be made dearer as soon as she can be asked, by one who has seen the stairs" {
  [asking] = arguing_for(:verdict) else panic("expected one way to ask Dot")
  [praise] = remarks.filter(each => each.move is :strengthen(:dot, _)) else panic("expected one")
  expect praise.needs == [Need.has_seen(:stairs)] + asking.needs
}

// Dot tries one thing at a time, so she'd never point to a remark that waited on two.
test "no remark takes looking at more than one thing" {
  for remark in remarks { expect remark.needs.count(need => need is :has_seen(_)) <= 1 }
}

test "no reason can bring back two contradictions at once" {
  for belief in Belief.all.filter(each => not arguing_for(each).is_empty()) {
    expect remarks.count(remark => remark.move is :contradiction(clash) and clash.has(belief)) <= 1
  }
}

test "the door is argued only until he faces it, and the ways out only after" {
  for remark in door.arguments + comfort.remarks + door.encouragements + dot.remarks {
    expect remarks.any(each => each.line == remark.line and each.needs.has(:believes(:fit)))
  }

  for remark in ways_out.remarks {
    expect remarks.any(each => each.line == remark.line and each.needs.has(:believes(:stuck)))
  }
}

// So trying them in every order after one route to the door does for all routes.
test "nothing but the ways out touches a belief that could be his plan" {
  plans = Set.of([Belief.dry, :house, :whole, :wall, :float])
  for remark in remarks.filter(each => not ways_out.remarks.any(way => way.line == each.line)) {
    touched: List<Belief> = match remark.move {
      :consequence(reason) | :new_reason(reason, _) => [reason.belief] + reason.premises
      :contradiction(clash) => clash
      :strengthen(belief, _) | :ease(belief, _) => [belief]
      :agree => []
    }

    expect not plans.has_any(Set.of(touched))
  }
}

fn quotes_her_width(words: Str) -> Bool {
  words.lower_ascii().contains("eighty-eight") or words.contains("88")
}

// He defends a belief, or gives it up, in the same words whatever else he believes.
test "he quotes her width only when he's sure to believe the measurement" {
  quoting = Belief.all.filter(belief => {
    quotes_her_width(lyle.defense(belief)) or quotes_her_width(lyle.farewell(belief))
  })

  // For `opinion`, he's only repeating what you said.
  expect quoting.filter(belief => belief is not :inches | :opinion) == []
  for remark in remarks.filter(each => quotes_her_width(each.reply)) {
    expect reason_given(remark) is some(reason)
      and (reason.belief == :inches or reason.premises.has(:inches))
  }
}
