pub fn because(belief: Belief, premises: [Belief] = [], grounds: Str = "a test") -> Reason {
  Reason { belief, grounds, premises }
}

fn left_after(reasons: [Reason], dropped: Belief) -> List<Belief> {
  surviving(reasons, dropped).map(reason => reason.belief)
}

fn measurement() -> List<Reason> {
  [because(:tape), because(:sums), because(:inches, [:tape]), because(:wider, [:inches, :sums])]
}

test "a whole chain of conclusions falls with its first premise" {
  expect left_after(measurement(), :tape) == [:sums]
}

test "dropping a conclusion leaves its premises" {
  expect left_after(measurement(), :wider) == [:tape, :sums, :inches]
}

test "support that came later still holds up what was concluded earlier" {
  reasons = measurement() + [because(:eyes), because(:inches, [:eyes])]
  expect left_after(reasons, :tape) == [:sums, :eyes, :inches, :wider]
}

test "two beliefs can't hold each other up" {
  reasons = measurement() + [because(:inches, [:wider])]
  expect left_after(reasons, :tape) == [:sums]
}

test "a clash involves what it rests on, and not what rests on it" {
  reasons = measurement() + [because(:fit), because(:height, [:tape])]
  expect Set.of(involved(reasons, [:fit, :wider]))
    == Set.of([Belief.fit, :wider, :inches, :sums, :tape])
}
