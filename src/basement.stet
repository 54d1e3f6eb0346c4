// What the player can look at. Some of it gives them something to say.

pub table Thing | sight: Str {
  boat          | "The Eventually has forty coats of varnish and not one visible screw. On the transom is a last small cleat, held on with masking tape. There are eleven other cleats in a coffee can, all perfect, and each has a date on it and the word NO."
  door          | "Thirty-two inches, painted green. Low down on the frame, where you'd have to be kneeling, someone has penciled 32, and the date, nine years ago. Under it is another 32, from the next day. They go on down to the floor."
  wall          | "Concrete block, with the back yard sloping away on the other side. Every joint is the same to a hair. Near the door, one block has two handprints in it, a large and a small. Above them a steel beam runs along ten feet of wall, for no reason that you can see."
  bench         | "Every tool hangs inside its own painted outline. Tacked above them is a postcard of a ship in a bottle. The back says THINKING OF YOU - RAY. There is one for each year."
  stairs        | "Thirteen steps up to the kitchen. The third from the top is worn pale, and has a cushion on it, a crossword, and a ring from a teacup. From there you could see the whole boat, and the back of Lyle's head."
  lyle          | "Seventy-one, cardigan, pencil behind each ear. He has arranged the whole shop so that there is no job in it that he has to do facing the door."
}
