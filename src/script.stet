// All that the player can say, in the order that it's offered.
import ./beliefs
import ./remark { Need, Remark }
import ./script/comfort
import ./script/door
import ./script/dot
import ./script/goodbyes
import ./script/theories
import ./script/ways_out

pub const remarks: List<Remark> = only_if(:believes(:fit), door.arguments)
  + theories.remarks
  + only_if(:believes(:fit), comfort.remarks + door.encouragements + dot.remarks)
  + only_if(:believes(:stuck), ways_out.remarks)
  + goodbyes.remarks

fn only_if(need: Need, group: [Remark]) -> List<Remark> {
  group.map(remark => Remark { ..remark, needs: remark.needs + [need] })
}

test "no two remarks have the same line, which is how an evening remembers them" {
  expect Set.of(remarks.map(remark => remark.line)).size == remarks.size
}

test "without a compliment, no two beliefs can ever be cherished equally" {
  var taken = Set<Int>()
  for belief in beliefs.Belief.all {
    var worths = Set.of([belief.worth])
    for remark in remarks {
      if remark.move.shift() is some((shifted, amount)) and shifted == belief {
        worths.extend(worths.map(worth => worth + amount))
      }
    }

    expect taken.intersection(worths).is_empty()
    expect worths.all(worth => 0 < worth < 100)
    taken.add_all(worths)
  }
}
