// When the evening is over, Lyle acts on whatever he believes.
import ./beliefs { Belief }
import ./mind { Mind }
import ./script
import ./support { is_backed }

pub table Ending | title: Str {
  somehow        | "Somehow"
  consistent     | "A Perfectly Consistent Man"
  winch          | "The Winch"
  cot            | "Berth"
  thirty_two     | "Thirty-Two Inches"
  flood          | "Inland Waters"
  jacks          | "The House Gets Out of the Way"
  saw            | "Port, Starboard and Middle"
  by_eye         | "Near Enough"
  blocks         | "Block by Block"
  boat_door      | "For When L. Builds Something"
  tarp           | "The Tarp"
  best_room      | "The Best Room in the House"
}

// What each ending's story takes for granted about him.
pub spec fn fits(ending: Ending, mind: Mind, eased: Set<Belief>) -> Bool {
  is_in_denial = believes(mind, :dot) and believes(mind, :fit)
  faces_door = believes(mind, :dot) and not believes(mind, :fit)
  has_some_sense = believes(mind, :tape) or believes(mind, :eyes) or believes(mind, :neighbor)
  is_untroubled = not has_some_sense and not contradicts_himself(mind)
  opens_wall = faces_door and not believes(mind, :wall)
  can_measure = believes(mind, :tape) and believes(mind, :sums)
  stays_ashore = faces_door and not believes(mind, :float)
  match ending {
    :somehow => is_in_denial and not believes(mind, :cat) and not is_untroubled
    :consistent => is_in_denial and not believes(mind, :cat) and is_untroubled
    :winch => is_in_denial and believes(mind, :cat)
    :cot => not believes(mind, :dot)
    :thirty_two => faces_door
      and every way in [Belief.dry, :house, :whole, :wall, :float] { believes(mind, way) }
    :flood => faces_door and not believes(mind, :dry)
    :jacks => faces_door and not believes(mind, :house)
    :saw => faces_door and not believes(mind, :whole)
    :by_eye => opens_wall and not can_measure
    :blocks => opens_wall and can_measure and not eased.has(:wall)
    :boat_door => opens_wall and can_measure and eased.has(:wall)
    :tarp => stays_ashore and not eased.has(:float)
    :best_room => stays_ashore and eased.has(:float)
  }
}

spec fn believes(mind: Mind, belief: Belief) -> Bool { is_backed(mind.standing, belief) }

// He may hold a contradiction for as long as nobody lays it out.
spec fn contradicts_himself(mind: Mind) -> Bool {
  any remark in script.remarks {
    remark.move is :contradiction(clash) and every belief in clash { believes(mind, belief) }
  }
}

const good_sense: List<Belief> = [:tape, :eyes, :neighbor]

// `eased` has the beliefs that the player has made easier to give up.
pub fn choose(mind: Mind, eased: Set<Belief>) -> Ending {
  claim fits(result, mind, eased)

  if not mind.holds(:dot) { return :cot }
  if mind.holds(:fit) {
    if mind.holds(:cat) { return :winch }
    if good_sense.any(belief => mind.holds(belief)) { return :somehow }
    can_be_confronted =
      script.remarks.any(remark => remark.move is :contradiction(clash) and mind.holds_all(clash))

    return if can_be_confronted { :somehow } else { :consistent }
  }

  if not mind.holds(:wall) {
    if not mind.holds(:tape) or not mind.holds(:sums) { return :by_eye }
    return if eased.has(:wall) { :boat_door } else { :blocks }
  }

  if not mind.holds(:float) {
    return if eased.has(:float) { :best_room } else { :tarp }
  }

  if not mind.holds(:whole) { return :saw }
  if not mind.holds(:house) { return :jacks }
  if not mind.holds(:dry) { return :flood }
  :thirty_two
}

pub fn Ending.story(self) -> Str {
  match self {
    :somehow => """
      On Saturday there's a chance of rain, so Lyle puts off the launch. The Saturday after, he notices something about a cleat.
      You see the basement light from your kitchen, most nights. It's a nice light. Dot waves to you at the mailbox and doesn't mention it, and goes on not mentioning it for years.
      """
    :consistent => """
      Lyle no longer believes in measurement, the evidence of his senses, or you. There is not one contradiction in him. He has never slept better.
      In the fall he is elected to the county board.
      """
    :winch => """
      On Saturday Lyle runs a cable out the basement door to Ray's truck, butters the frame, and drops his hat as a signal.
      Oak does not squash. The Eventually comes out into the sunshine without a scratch, wearing the door around her bow and followed by most of the wall. The kitchen settles four inches. Dot, at the sink, goes down with it and does not turn around.
      "There," says Lyle, in the dust. "Somehow."
      """
    :cot => """
      The door at the top of the stairs closes, quite gently. A minute later it opens, and a pillow comes down.
      The Eventually sleeps two, and it's a comfort to Lyle to learn that the berths are well made. On the ninth night he calls up the laundry chute that he has been looking into it, and might be open to a new reason. A sandwich comes down.
      You are not asked to have a word again.
      """
    :thirty_two => """
      You leave him sitting on a bucket, looking at the door. Nothing has been decided.
      Around midnight you see the basement light go off, and then, for the first time that you can remember, the one in the living room go on. Dot tells you later that he came up and said, "It won't fit," and she said, "No," and they had some toast.
      """
    :flood => """
      It takes the hose three days. At ten past four on Tuesday, with no fuss at all, the Eventually lifts off her blocks.
      She doesn't leak a drop, which is more than can be said for the basement. Lyle takes Dot out on Sundays. It's four feet to the furnace and four feet back, and he wears the cap. Your own basement is now a little damp, and you have decided to think of it as waterfront.
      """
    :jacks => """
      It takes twelve jacks and a permit that the county has to invent. Dot declines to get out, and does the crossword at an altitude of nine feet while a crane slides the boat out from under her.
      The Eventually is the loveliest thing on Lake Osgood. The house comes down again very nearly where it was. The front steps now lead to a window, but as Lyle says, you can get through it if you turn sideways.
      """
    :saw => """
      She goes out the door in three long slices, like a loaf, with two and a half inches to spare.
      Lyle reckons that putting her back together will take six years, and you have never seen a man so bravely bear good news. He has begun already, in the garage.
      You've had a look at the garage door. You are going to give it a while.
      """
    :by_eye => """
      On Saturday Lyle opens up the wall. He doesn't work out the size beforehand, having lost his faith in that sort of thing, but it's a beautiful job: square, smooth, and finished with a steel frame set in concrete.
      It is eighty-six inches wide.
      You stand there together for some time. "You know," says Lyle, "I think it'll fit somehow."
      """
    :blocks => """
      He won't have help, and he won't use the sledge. He takes it down with a cold chisel, a block at a time, over three weeks, and numbers each one.
      She floats. Of course she floats. He's quiet on the lake, and Dot lets him be. The blocks are stacked behind the garage in order, and now and then you see him out there with the one that has the handprints.
      You wonder if there was something about that wall that you might have noticed for him.
      """
    :boat_door => """
      The blocks come out like books off a shelf. His father had mixed that mortar weak, sixty-five years ago, and never said a word about it.
      The whole street turns out on Saturday. Ray brings rollers, and says nothing at all, which he must have practiced. The Eventually goes under the beam with sixteen inches clear on either side. Lyle measures it twice.
      She floats dead level. There are sandwiches, and Dot is radiantly seasick. The block with the handprints goes along as ballast, and on Monday after supper there's a knock, and it's Lyle, come to have a look at your porch.
      """
    :tarp => """
      He buys a good tarp, and ties it down properly.
      He's perfectly pleasant about it. He watches a fair amount of television. Dot takes her cushion off the stairs, and when you meet at the mailbox she says that you were quite right, and that somebody had to.
      You keep thinking about that cushion. It seems to you that there was something else you could have said.
      """
    :best_room => """
      He asks Dot if she would mind very much not going to the lake. She has to sit down, she's so relieved.
      They have supper aboard on Fridays now, with the lamp lit and a recording of loons. You're often asked. The furnace ticks, nobody is sick, and Ray has been seen in the yard, on his knees at the little window, hoping to be noticed.
      "Never taken on a drop," Lyle tells visitors. "Not many can say that."
      """
  }
}
