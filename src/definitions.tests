import ./helpers { defined }

fn savory_bread() -> Definition {
  :unless(:all_of([:has(:bread), :any_of([:has(:meat), :has(:cheese)])]), :has(:sweet))
}

test "and, or and unless mean what they do in English" {
  expect savory_bread().admits([:bread, :meat])
  expect savory_bread().admits([:cheese, :meat, :bread])
  expect not savory_bread().admits([:bread])
  expect not savory_bread().admits([:meat])
  expect not savory_bread().admits([:bread, :meat, :sweet])
  expect not savory_bread().admits([:sweet])
}

test "only the features that matter are given as reasons" {
  expect savory_bread().deciding_features([:bread, :meat, :hot]) == [:bread, :meat, :sweet]
  expect savory_bread().deciding_features([:bread]) == [:meat, :cheese]
  expect savory_bread().deciding_features([:bread, :meat, :sweet]) == [:sweet]
}

test "anything that shares the reasons shares the verdict" (
  definition: Definition,
  thing: List<Feature>,
  other: List<Feature>,
) {
  reasons = definition.deciding_features(thing)
  alike = thing.filter(feature => reasons.has(feature))
    + other.filter(feature => not reasons.has(feature))
  expect definition.admits(alike) == definition.admits(thing)
}

test "an added clause applies to the whole definition" (
  definition: Definition,
  clause: Definition,
  thing: List<Feature>,
) {
  (was_admitted, holds) = (definition.admits(thing), clause.admits(thing))
  expect definition.extended(:condition, clause).admits(thing) == (was_admitted and holds)
  expect definition.extended(:alternative, clause).admits(thing) == (was_admitted or holds)
  expect definition.extended(:exception, clause).admits(thing) == (was_admitted and not holds)
}

expect savory_bread().extended(:exception, :has(:hot)).extended(:condition, :has(:edible)).wording()
  == "has bread and (has meat or has cheese) and is edible, unless it is sweet or is hot"

expect savory_bread().wording() == "has bread and (has meat or has cheese), unless it is sweet"
expect Definition.negated(:has(:bread)).wording() == "has no bread"

expect Definition.negated(:any_of([:has(:hot), :has(:sweet)])).wording()
  == "is not such that (it is hot or is sweet)"

test "a feature goes from everywhere, and takes any group that it empties" {
  for (before, after) in [
    ("bread and (meat or (cheese and hot))", "bread and (meat or cheese)"),
    ("hot or (bread and cold) or (sweet unless hot)", "bread or sweet"),
    ("bread and not (hot or not (hot and cold))", "bread"),
    ("bread and not (hot or sweet)", "bread and not sweet"),
    ("bread unless hot", "bread"),
    ("hot unless sweet or wrapped", "not (sweet or wrapped)"),
    ("bread unless hot unless sweet", "bread unless not sweet"),
    ("bread and (hot or (meat and cheese))", "bread and meat and cheese"),
  ] {
    expect defined(before).without(:hot) == defined(after)
  }
}

test "nothing else is simplified when a feature goes" {
  for (before, after) in [
    ("hot unless not sweet", "not not sweet"),
    ("bread and (bread or hot)", "bread and bread"),
    ("bread and (no bread, or hot)", "bread and no bread"),
    ("(bread unless sweet) and hot unless meat", "(bread unless sweet) unless meat"),
  ] {
    expect defined(before).without(:hot) == defined(after)
  }
}

test "nothing is left of a definition with only that feature" {
  expect defined(each("hot", "cold", "hot or cold", "not (hot unless cold)")).without(:hot) is none
}
