// Checks that he can always still be brought to face the door, by visiting every state that an
// evening can be in before he does.
//
// Each remark is made once, so an evening can't go on for ever. It's therefore enough that each of
// these states has some remark on offer that doesn't end it. Looking only adds to what's on offer,
// and can be done at any time, so the search starts with everything looked at.
//
// Here the only compliment is for the cat. slow/every_compliment.stet tries them all.
import parallel
import /src/basement { Thing }
import /src/beliefs { Belief }
import /src/evening { Evening }
import /src/hints
import /src/remark { Remark }
import /src/script

// A remark, by its position in the script, or the compliment.
type Step = say(Int) | praise(Belief)

// The steps so far. The search keeps these and plays them again, since whole evenings would take
// over a gigabyte.
type Route = List<Step>

data Visit { evening: Evening = Evening(), route: Route = [], dropped: List<Belief> = [] }

fn Visit.new(route: Route) -> Visit {
  var visit = Visit {}
  for thing in Thing.all { visit.evening.look(thing) }
  for step in route { visit.follow(step) }
  visit
}

fn Visit.follow(edit self, step: Step) {
  @route.push(step)
  match step {
    :say(at) => {
      // allow(slow-guard): the search relies on that check.
      sacrifices = @evening.say(script.remarks[at])
      @dropped += sacrifices.map(sacrifice => sacrifice.revision.dropped)
    }
    :praise(belief) => if @evening.takes_compliment(belief) {
      @evening.praise(belief)
    } else {
      panic("he can't be praised for {belief.name}")
    }
  }
}

fn Visit.after(self, step: Step) -> Visit {
  var next = copy self
  next.follow(step)
  next
}

fn saying(remark: Remark) -> Step {
  :say(script.remarks.find(remark) else panic("it isn't in the script"))
}

// Two visits with the same key differ only in the order that things happened in. That order could
// only matter if two unpraised beliefs tied, or two contradictions came back at once, and the
// script's own tests rule out both.
fn Visit.key(self) -> Text {
  mind = @evening.mind
  spent = mind.heard.filter(reason => not mind.standing.has(reason))
  lost = spent.map(reason => "{reason.belief.name}: {reason.grounds}")
  said = @route.filter_map(step => if step is :say(at) { at } else { none })
  praised = @evening.compliment?.belief.name else ""
  "{said.sorted()} {praised} {@dropped.map(belief => Int(belief)).sorted()} {lost.sorted()}"
}

data Trouble { problem: Text, route: Route }

fn Visit.trouble(self, problem: Str) -> Trouble { Trouble { problem, route: @route } }

// Checks this state, and returns those that are one step on and still short of the door.
fn Visit.explore(self, praisable: [Belief]) -> List<(Text, Route)> {
  ways_on = @evening.offers()
    .map(remark => @after(saying(remark)))
    .filter(next => next.evening.ending is none)
  if ways_on.is_empty() { fail @trouble("there's no way on") }

  :say(advice) = hints.next(@evening) else fail @trouble("Dot has no advice")
  if @after(saying(advice)).evening.ending is not none {
    fail @trouble("Dot's advice ends the evening")
  }

  praised = praisable
    .filter(belief => @evening.takes_compliment(belief))
    .map(belief => @after(:praise(belief)))

  var onward = List<(Text, Route)>()
  for next in ways_on + praised {
    if next.evening.mind.holds(:fit) {
      onward.push((next.key(), next.route))
    } else if not next.evening.mind.holds(:stuck) {
      fail next.trouble("he dropped the fit without facing the door")
    }
  }

  onward
}

fn count_states(praisable: [Belief]) -> Int {
  var routes: List<Route> = [[]], total = 0
  while not routes.is_empty() {
    total += routes.size
    var longer = Map<Text, Route>()
    for batch in routes.chunks(1024) {
      for onward in take parallel.map(batch, route => Visit(route).explore(praisable)) {
        for (key, route) in take onward { longer[key] = route }
      }
    }

    routes = longer.values()
  }

  total
}

// Returns the exit code.
pub fn check(praisable: [Belief]) -> u8 {
  total = count_states(praisable) catch trouble {
    Console.print("After looking at everything and saying these, {trouble.problem}:")
    for step in trouble.route {
      match step {
        :say(at) => Console.print("  {script.remarks[at].line}")
        :praise(belief) => Console.print("  praise {belief.name}")
      }
    }

    return 1
  }

  Console.print("He can be brought to the door from all {total.with_commas()} states.")
  0
}

fn main() -> u8 { check([:cat]) }
