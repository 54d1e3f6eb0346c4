// The one compliment of an evening: what it's worth, when he takes it and what it does.
part of evening

// `after` is how many remarks had been made when he took it.
pub data Compliment { belief: Belief, after: Int }

pub const compliment_worth = 10

// Ask this before `praise`.
pub fn Evening.takes_compliment(self, belief: Belief) -> Bool {
  claim if result { @is_open_to_compliment(belief) }

  // The cat is the only belief that he holds and may not be praised for.
  claim if @is_open_to_compliment(belief) and belief != :cat { result }

  @ending is none
    and @compliment is none
    and @mind.holds(belief)
    and not @would_shut_the_door(belief)
}

spec fn Evening.is_open_to_compliment(self, belief: Belief) -> Bool {
  @ending is none and @compliment is none and is_backed(@mind.standing, belief)
}

// A praised cat outweighs the soft boat, so he would never get oak back, and every argument about
// the door needs oak but Dot's. slow/every_compliment.stet shows that there's no other such trap.
fn Evening.would_shut_the_door(self, belief: Belief) -> Bool {
  belief == :cat and not @faces_door() and not @meets(dot.can_be_asked)
}

pub fn Evening.praise(edit self, belief: Belief) {
  proved require @takes_compliment(belief)
  claim @is_praised_from(old self, belief)

  @mind.shift(belief, compliment_worth)
  @mind.note_compliment(belief)
  @compliment = Compliment { belief, after: @said.size }
}

// This is `before`, with its one compliment spent on a belief that he holds. That belief is dearer
// by 10 and wins a tie, and nothing else is different.
pub spec fn Evening.is_praised_from(self, before: Evening, belief: Belief) -> Bool {
  before.compliment is none
    and is_backed(before.mind.standing, belief)
    and @compliment is some(paid)
    and paid.belief == belief
    and identical(self, Evening { ..before, mind: @mind, compliment: @compliment })
    and @mind.differs_only_in_worths(before.mind)
    and @mind.complimented() == belief
    and every other: Belief {
      @mind.exact_worth(other)
        == before.mind.exact_worth(other) + if other == belief { 10 } else { 0 }
    }
}
