// Tells the player what a remark did. Lyle's side is in prose, and the bookkeeping is in the
// margin.
import ./beliefs { Belief }
import ./evening { Evening }
import ./lyle
import ./mind { Mind, Revision }
import ./page { Page }
import ./remark { Move, Remark }

pub fn tell(edit page: Page, remark: Remark, revisions: [Revision], after: Evening) {
  page.prose("You say, \"{remark.line}\"")
  page.prose(remark.reply)
  tell_move(edit page, remark.move, after.mind)
  for at, revision in revisions {
    if at > 0 {
      page.prose("He checks. The contradiction is still there. He rolls up his sleeves.")
    } else if remark.move is not :contradiction(_) {
      page.prose(
        "Then he stops. He has seen where this goes, and he doesn't need it laid out twice."
      )
    }

    tell_revision(edit page, revision, after.mind)
  }
}

fn tell_move(edit page: Page, move: Move, mind: Mind) {
  match move {
    :consequence(reason) => {
      page.gap()
      note(edit page, "Concludes", mind, reason.belief)
    }
    :strengthen(belief, amount) => {
      page.gap()
      note(edit page, "Up by {amount}", mind, belief)
    }
    :ease(belief, amount) => {
      page.gap()
      note(edit page, "Down by {amount}", mind, belief)
    }
    :contradiction(_) => {}
  }
}

fn tell_revision(edit page: Page, revision: Revision, mind: Mind) {
  scales = revision.weighed
    .sorted_by(belief => mind.worth(belief))
    .map(belief => "{belief.name} {mind.worth(belief)}")

  page.gap()
  page.item(margin("Weighs"), scales.join(", "))
  note(edit page, "Drops", mind, revision.dropped)
  for belief in revision.fallen { note(edit page, "With it", mind, belief) }
  for belief in revision.spared {
    page.item(margin("Keeps"), "{belief.statement} ({belief.name} has other support)")
  }

  page.prose(lyle.farewell(revision.dropped))
}

fn note(edit page: Page, label: Str, mind: Mind, belief: Belief) {
  page.item(margin(label), "{belief.statement} ({belief.name} {mind.worth(belief)})")
}

fn margin(label: Str) -> Text { "  | {label}:".pad_end(17) }
