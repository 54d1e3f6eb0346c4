// The first page of an evening, and of a later run.
import ./evening { Evening }
import ./menu
import ./page { Page }

const title = "IT WILL FIT SOMEHOW"

const introduction = """
  Dot from next door catches you at the mailbox. "He's put the last coat on," she says. "He wants to launch on Saturday. Would you go down and have a word? I'd do it, but I have to live here."
  So here you are in Lyle's basement, with Lyle, and a twenty-foot boat called the Eventually. She took him eleven years and she is beautiful. Behind her is a door, of the sort that you would use for a person.
  Lyle spent thirty-one years with County Weights and Measures, and he cannot abide a contradiction. Show him one and he will give up a belief on the spot. It will be whichever one he can best spare.
  "Come to see her off?" he says.
  """

pub fn opening(evening: Evening) -> Page {
  var page = Page()
  page.prose(title)
  page.prose(introduction)
  menu.add(edit page, evening)
  page
}

pub fn welcome_back(evening: Evening) -> Page {
  var page = Page()
  page.prose(title)
  page.prose("Lyle is right where you left him.")
  menu.add(edit page, evening)
  page
}
