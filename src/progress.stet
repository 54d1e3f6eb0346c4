// Tells the player about what outlasts an evening: their marks, and the endings that they've found.
import ./endings { Ending }
import ./page { Page }

pub fn tell_marked(edit page: Page, name: Str) {
  page.prose("Marked: {name}. (To return, type: back {name})")
}

pub fn refuse_mark_name(edit page: Page) {
  page.prose("A mark needs one name of 1 to 20 letters or digits, other than door.")
}

pub fn tell_back_at(edit page: Page, name: Str) {
  page.prose("Back at {name}. Lyle hasn't heard the rest.")
}

pub fn list_marks(edit page: Page, names: [Text]) {
  if names.is_empty() {
    page.prose("You have no marks to go back to.")
  } else {
    page.prose("You could go back to: {names.sorted().join(", ")}.")
  }
}

pub fn list_endings(edit page: Page, found: Set<Ending>) {
  page.prose("Endings found: {found.size} of {Ending.all.size}. (For a nudge, type: clue NUMBER)")
  for at, ending in Ending.all {
    page.item("{at + 1}. ".pad_start(5), if found.has(ending) { ending.title } else { "?" })
  }
}
