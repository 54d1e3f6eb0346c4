// What Lyle believes when the evening begins, and how he talks about each belief.
import ./beliefs { Belief }
import ./mind { Mind }
import ./support { Reason }

const first_reasons: List<Reason> = [
  Reason { belief: :dance, grounds: "having been there" },
  Reason { belief: :fit, grounds: "eleven years" },
  Reason { belief: :float, grounds: "a promise to Dot" },
  Reason { belief: :craft, grounds: "running his hand along her" },
  Reason { belief: :bass, grounds: "the summer of 1987" },
  Reason { belief: :wall, grounds: "who built it" },
  Reason { belief: :dot, grounds: "forty-four years of checking" },
  Reason { belief: :whole, grounds: "every boat he has seen" },
  Reason { belief: :house, grounds: "experience" },
  Reason { belief: :dry, grounds: "common decency" },
  Reason { belief: :oak, grounds: "a lifetime of hitting it" },
  Reason { belief: :sums, grounds: "Miss Halvorsen, third grade" },
  Reason { belief: :eyes, grounds: "habit" },
  Reason { belief: :neighbor, grounds: "the way you keep your gutters" },
  Reason { belief: :tape, grounds: "not having thought about it" },
  Reason { belief: :height, grounds: "a measurement in 1974", premises: [:tape] },
  Reason { belief: :moose, grounds: "he saw it", premises: [:eyes] },
  Reason { belief: :moose, grounds: "Dot saw it too", premises: [:dot] },
]

pub fn first_mind() -> Mind {
  var mind = Mind()
  for reason in first_reasons { _ = mind.hear(reason) }
  mind
}

// What he says when he's asked about a belief that he holds.
pub table defense(belief: Belief) -> Str {
  :dance    => `"Lutheran church basement, February. Green dress. That one is not up for discussion."`
  :fit      => `"I don't say I know how. I say somehow. It's a perfectly good word."`
  :float    => `"I told Dot I'd take her across Lake Osgood with sandwiches. She has picked out the sandwiches."`
  :craft    => `"Thirty-one years of checking other people's work. This one's mine. Go on, find a gap."`
  :bass     => `"Six pounds two, to his five pounds fifteen. He doesn't bring it up. I have to."`
  :wall     => `"He laid it himself, evenings, after the creamery. He wasn't a talker. That's most of what he said, right there."`
  :dot      => `"I kept a tally the first few years. It was a waste of a column."`
  :whole    => `"It's practically the whole idea."`
  :house    => `"It's what I've always liked about them."`
  :moose    => `"1994. It was waiting its turn."`
  :height   => `"Call it six feet. I don't, but you could."`
  :dry      => `"Pipes excepted. I'm not a fanatic."`
  :oak      => `"White oak, inch and a quarter." He knocks on her, and then holds his hand under his arm for a bit.`
  :sums     => `"I've had no complaints so far."`
  :eyes     => `"They came with the head."`
  :neighbor => `"You're all right. You were sound on the storm drain."`
  :tape     => `"I suppose they do. It was a job, you know. You don't marry it."`
  :inches   => `"I wrote it down myself. I don't care for it, but that's my handwriting."`
  :wider    => `"It's an interesting fact about two separate objects."`
  :verdict  => `"Dot says so. I'm just holding it for her."`
  :fibs     => `"Think about it. Who checks them? I did, and what did I check them with? Another tape."`
  :crooked  => `"It follows," he says miserably. "I don't have to like it."`
  :opinion  => `"You say eighty-eight's the big one. Fine. I respect that. I was raised different."`
  :tie      => `"I'd as soon this stayed in the basement."`
  :gloom    => `"It's the one bulb. It flatters some things and it has it in for others."`
  :plain    => `"Keep your voice down."`
  :cat      => `"Once she gets her whiskers through, the rest follows."`
  :soft     => `"Yielding," he says. "I'd prefer yielding."`
  :stuck    => `"I keep checking, and she keeps not going. It's almost restful."`
}

// What he says as he gives a belief up.
pub table farewell(belief: Belief) -> Str {
  :tape     => `"I never did trust these things," says the former Deputy Inspector of Weights and Measures, and drops his tape in the scrap bin. He is no longer any particular height.`
  :fit      => `Lyle turns around. It takes him a while, as he is out of practice in this room. He stands with his arms at his sides and looks at the door, all thirty-two inches of it. The furnace comes on, and goes off again. "Well," he says. "That was never going to work."`
  :neighbor => `"No offense," says Lyle, "but I think you may be an idiot." He says it kindly, and moves the chisels to where you can't reach them.`
  :eyes     => `"Well, there's the trouble," says Lyle. "I've been going by what I see." He folds his glasses and puts them away, and addresses his next remarks to the water heater.`
  :sums     => `"It's the arithmetic," he says. "I've suspected for some time. It's all a bit too neat, isn't it?"`
  :oak      => `"Then she must squash," says Lyle, with relief. He leans on the hull. Nothing whatever happens. "There," he says.`
  :wider    => `"I agree with every step," says Lyle, "and I've enjoyed the walk. But I'm not going in."`
  :fibs     => `"Made up," he scoffs. "Look at that seam. Who told you tapes make things up?" You let it go.`
  :opinion  => `"Some things are not a matter of opinion," says Lyle, breathing hard, and gives you back your phone.`
  :gloom    => `"There is nothing the matter with basements," he says. Overhead the footsteps start again, and there may be some humming.`
  :cat      => `"Like a cat," he says with disgust, watching the mallet head roll under the furnace. "I've never even liked cats."`
  :dot      => `"Dorothy," says Lyle, in a voice that he has never used before, "I think you may be mistaken."`
  :dry      => `"We've been looking at it backwards," says Lyle. "Why take the boat to the water?" He is eyeing the hose. "She only draws two feet."`
  :house    => `"It isn't the boat that's in the wrong place," says Lyle. "It's the house." He has a catalog of jacks. He seems to have had it for some time.`
  :whole    => `"It isn't that she won't go through," says Lyle. "It's that she won't go through all at once." He takes down the big saw, and his hand is almost steady.`
  :wall     => `Lyle walks over and lays his hand on the wall, on top of the larger handprint. It's about the same size now. "It'll have to be you, then," he says.`
  :float    => `"Then she doesn't float," says Lyle. He tries it again, to hear how it sounds. "She's a boat that doesn't go anywhere."`
  else      => `"Well, that's that," says Lyle, and lets it go.`
}

pub const second_farewell = `He knows the way by now, and gives it up without a speech. "Sorry," he says. "It's still the cheapest."`

// What he takes up in place of a belief, the first time that he gives it up.
pub table theory(dropped: Belief) -> Belief? {
  :tape => :fibs
  :sums => :opinion
  :eyes => :gloom
  :oak  => :cat
  :fit  => :stuck
  else  => none
}

pub fn is_theory(belief: Belief) -> Bool { Belief.all.any(each => theory(each) == belief) }

test "he accepts all of his own first reasons" { expect first_mind().standing == first_reasons }
