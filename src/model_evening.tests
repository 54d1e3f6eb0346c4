// A model of a whole evening, written from NOTES.md. It takes the script and his first reasons as
// data, and shares no logic with the real evening.
import ./basement { Thing }
import ./beliefs { Belief }
import ./endings { Ending }
import ./lyle
import ./model { Drop, Model }
import ./remark { Need, Remark }
import ./script
import ./support { Reason }

pub data ModelEvening {
  mind: Model = Model { arguments: lyle.first_mind().standing },
  said: List<Text> = [],
  seen: List<Thing> = [],
  eased: List<Belief> = [],
  dropped: List<Belief> = [],
  is_over: Bool = false,
}

pub data Turn { drop: Drop, is_repeat: Bool, theory: Belief? }

pub fn ModelEvening.worth(self, belief: Belief) -> Int { @mind.worths[Int(belief)] }

pub fn ModelEvening.lost(self) -> Set<Belief> {
  Set.of(@mind.spent.map(reason => reason.belief)).difference(@mind.believed())
}

pub fn ModelEvening.menu(self) -> List<Remark> {
  held = @mind.believed()
  lost = @lost()
  script.remarks.filter(remark => {
    relies_on: List<Belief> = match remark.move {
      :consequence(reason) | :new_reason(reason, _) => reason.premises
      :contradiction(clash) => clash
      :strengthen(belief, _) | :ease(belief, _) => [belief]
      :agree => []
    }

    not @said.has(remark.line)
      and relies_on.all(belief => held.has(belief))
      and not (remark.move is :new_reason(reason, _) and not lost.has(reason.belief))
      and remark.needs.all(need => @meets(need, held, lost))
  })
}

fn ModelEvening.meets(self, need: Need, held: Set<Belief>, lost: Set<Belief>) -> Bool {
  match need {
    :believes(belief) => held.has(belief)
    :has_dropped(belief) => lost.has(belief)
    :has_seen(thing) => @seen.has(thing)
    :has_spent_any(reasons) => reasons.any(reason => @mind.spent.has(reason))
    :has_dodged => not @dropped.is_empty()
  }
}

pub fn ModelEvening.say(edit self, remark: Remark) -> List<Turn> {
  @said.push(remark.line)
  match remark.move {
    :consequence(reason) => @mind.argue(reason)
    :contradiction(clash) => @mind.clashes.push(clash)
    :strengthen(belief, amount) => @mind.worths[Int(belief)] += amount
    :ease(belief, amount) => {
      @mind.worths[Int(belief)] -= amount
      @eased.push(belief)
    }
    :new_reason(reason, amount) => {
      @mind.worths[Int(reason.belief)] += amount
      @mind.argue(reason)
    }
    :agree => @is_over = true
  }

  var turns = List<Turn>()
  for drop in @mind.resolve() {
    is_repeat = @dropped.has(drop.dropped)
    @dropped.push(drop.dropped)
    theory = if is_repeat { none } else { lyle.theory(drop.dropped) }
    if theory is some(belief) {
      @mind.argue(Reason { belief, grounds: "it came to him when he dropped {drop.dropped.name}" })
    }

    turns.push(Turn { drop, is_repeat, theory })
  }

  // In this script, a theory never contradicts anything by itself.
  if not @mind.resolve().is_empty() { panic("a theory cost him a belief") }
  if @dropped.has(:dot) { @is_over = true }
  turns
}

// He takes one for any belief that he holds, but for the cat not until he has faced the door or Dot
// can be asked.
pub fn ModelEvening.takes_compliment(self, belief: Belief) -> Bool {
  is_past_the_cat = @lost().has(:fit)
    or @said.any(line => line.starts_with("Dot? "))
    or @menu().any(remark => remark.line.starts_with("Dot? "))

  @mind.praised is none and @mind.believed().has(belief) and (belief != :cat or is_past_the_cat)
}

// Whether, of any two equal figures in `beliefs`, one is the praised belief's.
pub fn ModelEvening.has_only_praised_ties(self) -> Bool {
  others = @mind.believed().union(@lost()).filter(belief => @mind.praised != belief)
  Set.of(others.map(belief => @worth(belief))).size == others.size
}

pub fn ModelEvening.ending(self) -> Ending {
  lost = @lost()
  held = @mind.believed()
  if lost.has(:dot) { return :cot }
  if held.has(:fit) {
    if held.has(:cat) { return :winch }
    if @menu().any(remark => remark.move is :contradiction(_)) { return :somehow }
    return if lost.has_all(Set.of([Belief.tape, :eyes, :neighbor])) {
      :consistent
    } else {
      :somehow
    }
  }

  match [Belief.dry, :house, :whole, :wall, :float].filter(way => lost.has(way)) {
    [] => :thirty_two
    [:dry] => :flood
    [:house] => :jacks
    [:whole] => :saw
    [:wall] if lost.has(:tape) or lost.has(:sums) => :by_eye
    [:wall] => if @eased.has(:wall) { :boat_door } else { :blocks }
    [:float] => if @eased.has(:float) { :best_room } else { :tarp }
    else => panic("he has two plans at once")
  }
}
