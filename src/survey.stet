// Shows the player the web of beliefs, as a whole or one at a time.
import ./beliefs { Belief }
import ./lyle
import ./mind { Mind }
import ./page { Page }

pub fn list_beliefs(edit page: Page, mind: Mind) {
  known = Belief.all
    .filter(belief => mind.has_ever_held(belief))
    .sorted_by(belief => mind.rank(belief))
    .reversed()

  page.prose("What Lyle believes, dearest first:")
  for belief in known.filter(each => mind.holds(each)) { add_row(edit page, mind, belief) }

  dropped = known.filter(belief => not mind.holds(belief))
  if dropped.is_empty() { return }
  page.prose("What he has dropped:")
  for belief in dropped { add_row(edit page, mind, belief) }
}

fn add_row(edit page: Page, mind: Mind, belief: Belief) {
  worth = "{mind.worth(belief)}".pad_start(4)
  supports = mind.standing
    .filter(reason => reason.belief == belief and not reason.premises.is_empty())
    .map(reason => reason.premises.map(premise => premise.name).join(" + "))

  basis = if supports.is_empty() { "" } else { " (from {supports.join(", or ")})" }
  page.item("{worth}  {belief.name.pad_end(10)}", "{belief.statement}{basis}")
}

pub fn answer_why(edit page: Page, mind: Mind, name: Str) {
  if Belief.from_name(name) is some(belief) and mind.has_ever_held(belief) {
    explain(edit page, mind, belief)
  } else {
    page.prose("\"Why what?\" (Use a name from the list of beliefs, as in: why tape)")
  }
}

fn explain(edit page: Page, mind: Mind, belief: Belief) {
  if not mind.holds(belief) {
    page.prose("He has dropped \"{belief.statement}\" It would take a new reason to bring it back.")
    return
  }

  page.prose(lyle.defense(belief))
  page.gap()
  page.item("  Belief:     ", belief.statement)
  page.item("  Cherished:  ", "{mind.worth(belief)}")
  for reason in mind.standing.filter(each => each.belief == belief) {
    basis = if reason.premises.is_empty() { "" } else { " (needs {names(reason.premises)})" }
    page.item("  Reason:     ", "{reason.grounds}{basis}")
  }

  resting = mind.standing.filter(reason => reason.premises.has(belief)).map(reason => reason.belief)
  if not resting.is_empty() { page.item("  Holds up:   ", names(resting)) }
  for clash in mind.clashes.filter(each => each.has(belief)) {
    page.item("  Clash:      ", "he knows he can't keep all of {names(clash)}")
  }
}

// Lists each name once.
fn names(beliefs: [Belief]) -> Text { Set.of(beliefs).map(belief => belief.name).join(", ") }
