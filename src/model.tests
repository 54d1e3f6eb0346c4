// A slow model of Lyle's mind, written from the spec's words. It shares no logic with the real one.
import ./beliefs { Belief }
import ./support { Reason }

pub data Model {
  arguments: List<Reason> = [],
  spent: List<Reason> = [],
  clashes: List<List<Belief>> = [],
  worths: List<Int> = Belief.all.map(belief => belief.worth),
  praised: Belief? = none,
}

pub data Drop { involved: Set<Belief>, dropped: Belief, fallen: Set<Belief>, spared: Set<Belief> }

pub fn Model.believed(self) -> Set<Belief> {
  var believed = Set<Belief>()
  loop {
    count = believed.size
    for argument in @arguments {
      if argument.premises.all(premise => believed.has(premise)) { believed.add(argument.belief) }
    }

    if believed.size == count { return believed }
  }
}

pub fn Model.praise(edit self, belief: Belief) {
  @worths[Int(belief)] += 10
  @praised = belief
}

// The praised belief counts as half a point dearer than its figure.
pub fn Model.half_points(self, belief: Belief) -> Int {
  2 * @worths[Int(belief)] + if @praised == belief { 1 } else { 0 }
}

pub fn Model.is_new(self, argument: Reason) -> Bool {
  not @arguments.has(argument) and not @spent.has(argument)
}

pub fn Model.argue(edit self, argument: Reason) {
  if @is_new(argument) and @believed().has_all(Set.of(argument.premises)) {
    @arguments.push(argument)
  }
}

pub fn Model.resolve(edit self) -> List<Drop> {
  held = @believed()
  clash = @clashes.first_where(each => held.has_all(Set.of(each))) else return []
  var involved = Set.of(clash)
  for _ in @arguments {
    for argument in @arguments {
      if involved.has(argument.belief) { involved.extend(argument.premises) }
    }
  }

  cheapest = involved.keys().sorted_by(belief => @half_points(belief))[0]
  before = copy @arguments
  @arguments.retain(argument => argument.belief != cheapest)
  left = @believed()
  @arguments.retain(argument => left.has_all(Set.of(argument.premises)))
  lost = before.filter(argument => not @arguments.has(argument))
  @spent += lost

  fallen = held.difference(left).difference(Set.of([cheapest]))
  spared = left.intersection(Set.of(lost.map(argument => argument.belief)))
  [Drop { involved, dropped: cheapest, fallen, spared }] + @resolve()
}
