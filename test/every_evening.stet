// Checks that he can always still be brought to face the door, by visiting every state that an
// evening can be in before he does.
//
// Each remark is made once, so an evening can't go on for ever. It's therefore enough that each of
// these states has some remark on offer that doesn't end it. Looking only adds to what's on offer,
// and can be done at any time, so the search starts with everything looked at.
import parallel
import /src/basement { Thing }
import /src/beliefs { Belief }
import /src/evening { Evening }
import /src/hints
import /src/remark { Remark }
import /src/script

// The positions in the script of the remarks made so far. The search keeps these and plays them
// again, since whole evenings would take over a gigabyte.
type Route = List<Int>

data Visit { evening: Evening = Evening(), route: Route = [], dropped: List<Belief> = [] }

fn Visit.new(route: Route) -> Visit {
  var visit = Visit {}
  for thing in Thing.all { visit.evening.look(thing) }
  for at in route { visit.say(at) }
  visit
}

fn Visit.say(edit self, at: Int) {
  @route.push(at)

  // allow(slow-guard): the search relies on that check.
  for sacrifice in @evening.say(script.remarks[at]) { @dropped.push(sacrifice.revision.dropped) }
}

fn Visit.after(self, remark: Remark) -> Visit {
  var next = copy self
  next.say(script.remarks.find(remark) else panic("it isn't in the script"))
  next
}

// Two visits with the same key differ only in the order that things happened in. That order could
// only matter if beliefs tied, or two contradictions came back at once, and the script's own tests
// rule out both.
fn Visit.key(self) -> Text {
  mind = @evening.mind
  spent = mind.heard.filter(reason => not mind.standing.has(reason))
  lost = spent.map(reason => "{reason.belief.name}: {reason.grounds}")
  "{@route.sorted()} {@dropped.map(belief => Int(belief)).sorted()} {lost.sorted()}"
}

data Trouble { problem: Text, route: Route }

fn Visit.trouble(self, problem: Str) -> Trouble { Trouble { problem, route: @route } }

// Checks this state, and returns those that are one remark on and still short of the door.
fn Visit.explore(self) -> List<(Text, Route)> {
  ways_on =
    @evening.offers().map(remark => @after(remark)).filter(next => next.evening.ending is none)
  if ways_on.is_empty() { fail @trouble("there's no way on") }

  :say(advice) = hints.next(@evening) else fail @trouble("Dot has no advice")
  if @after(advice).evening.ending is not none { fail @trouble("Dot's advice ends the evening") }

  var onward = List<(Text, Route)>()
  for next in ways_on {
    if next.evening.mind.holds(:fit) {
      onward.push((next.key(), next.route))
    } else if not next.evening.mind.holds(:stuck) {
      fail next.trouble("he dropped the fit without facing the door")
    }
  }

  onward
}

fn count_states() -> Int {
  var routes: List<Route> = [[]], total = 0
  while not routes.is_empty() {
    total += routes.size
    var longer = Map<Text, Route>()
    for batch in routes.chunks(1024) {
      for onward in take parallel.map(batch, route => Visit(route).explore()) {
        for (key, route) in take onward { longer[key] = route }
      }
    }

    routes = longer.values()
  }

  total
}

fn main() -> u8 {
  total = count_states() catch trouble {
    Console.print("After looking at everything and saying these, {trouble.problem}:")
    for at in trouble.route { Console.print("  {script.remarks[at].line}") }
    return 1
  }

  Console.print("He can be brought to the door from all {total.with_commas()} states.")
  0
}
