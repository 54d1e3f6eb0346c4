// Tells the player what they can type next.
import ./evening { Evening }
import ./page { Page }

pub const evening_is_over = "The evening is over. (Type: restart, back NAME, endings, quit)"

// Lists the remarks on offer, or says that the evening is over.
pub fn add(edit page: Page, evening: Evening) {
  if evening.ending is not none { return page.prose(evening_is_over) }
  offers = evening.offers()
  page.prose(
    if offers.is_empty() { "You can't think of anything to say." } else { "You could say:" }
  )
  for at, remark in offers {
    number = "{at + 1}.".pad_start(4)
    page.item("{number} {remark.move.label().pad_end(17)}", remark.line)
  }

  page.prose("(Type a number, or: beliefs, why NAME, look, hint, goodnight, help)")
}
