import ./cabinets
import ./examples { no, yes }
import ./features { Topic }
import ./helpers { defined, heard }

// The hint for the first of these examples.
fn hinted(line: Str, cabinet: [Example]) -> (Text, Int) {
  position = Position { definition: defined(line) }
  hint = pick(position, cabinet, Topic.sandwich.features(), cabinet[0])
  (hint.repair.line(), hint.settled)
}

fn sandwich(features: [Feature]) -> Example { yes(1, "{features}", features, "") }
fn impostor(features: [Feature]) -> Example { no(1, "{features}", features, "") }

test "a safe drop beats a clause that would settle more" {
  cabinet: List<Example> = [sandwich([:edible, :bread]), sandwich([:edible])]
  expect hinted("bread and hot", cabinet) == (`drop "is hot"`, 1)
  expect hinted("bread and hot", cabinet + [impostor([:bread])]) == ("or it is edible", 2)
}

test "the drop that settles most wins, and then the first" {
  line = "(sweet and meat) or (hot and bun)"
  expect hinted(line, [sandwich([:sweet, :hot])]) == (`drop "has a bun"`, 1)
  expect hinted(line, [sandwich([:sweet, :hot]), sandwich([:sweet])]) == (`drop "has meat"`, 2)
}

test "the fewest facts win, then the most settled, and then the first" {
  cabinet: List<Example> = [sandwich([:bun, :hot, :sweet]), impostor([:bun]), impostor([:hot])]
  expect hinted("meat", cabinet + [sandwich([:bun, :hot])]) == ("or it is sweet", 1)

  harder = cabinet + [impostor([:sweet])]
  expect hinted("meat", harder) == ("or it has a bun and is hot", 1)
  expect hinted("meat", harder + [sandwich([:hot, :sweet])]) == ("or it is hot and is sweet", 2)
}

test "only an unless with one missing feature is turned round" {
  expect hinted("meat", [impostor([:meat]), sandwich([:meat, :hot])]) == ("and it is hot", 1)
  expect hinted("meat", [impostor([:meat, :hot]), sandwich([:meat])]) == ("unless it is hot", 1)
  expect hinted("meat", [sandwich([]), impostor([:hot])]) == ("or it is not hot", 1)
  expect hinted("meat", [impostor([:meat]), sandwich([:meat, :hot]), sandwich([:meat, :bun])])
    == ("unless it has no bun and is not hot", 1)
}

test "a clause has at least one fact, and as many as it takes" {
  expect hinted("meat", [sandwich([:edible])]) == ("or it is edible", 1)

  known = Topic.sandwich.features()
  neighbors = known.map(missing => impostor(known.filter(feature => feature != missing)))
  expect hinted("hot and cold", [sandwich(known)] + neighbors)
    == ("or it {known.map(feature => feature.present).join(" and ")}", 1)
}

// Whatever facts he picks, he has to read his own line as it was meant.
fn expect_understood(topic: Topic, example: Example, about: [Feature]) {
  for is_admitted in [true, false] {
    (addition, facts) = clause(example, about, is_admitted)
    expect heard(topic, Repair.clause(addition, facts).line())
      == :statement(:extension(addition, facts))
  }
}

test "he understands a drop of any feature, and a clause of any one or two facts" {
  first = each(Feature.all)
  expect heard(first.topic, Repair.drop(first).line()) == :statement(:drop(first))

  for second in first.topic.features().filter(feature => Int(feature) >= Int(first)) {
    about: List<Feature> = if first == second { [first] } else { [first, second] }
    for size in 0..=about.size {
      expect_understood(first.topic, sandwich(about[..size]), about)
      expect_understood(first.topic, sandwich(about[size..]), about)
    }
  }
}

test "he understands a clause of many facts" (topic: Topic, at: u8, is_left_out: [Bool; 15]) {
  var about = List<Feature>()
  for place, feature in topic.features() {
    if not is_left_out[place] { about.push(feature) }
  }

  if not about.is_empty() {
    expect_understood(topic, helpers.pick(cabinets.of(topic), at), about)
  }
}
