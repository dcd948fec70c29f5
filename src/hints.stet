// The search for a line that deals with the case that he's pressing, and breaks no other.
import ./definitions { Addition, Definition, conjunction }
import ./examples { Example }
import ./features { Feature }
import ./positions { Position }

pub type Repair = drop(Feature) | clause(Addition, facts: Definition)

pub data Hint {
  repair: Repair,
  settled: Size,    // how many conflicts it would end
  conflicts: Size,  // how many there are now
}

// Picks a repair for the raised case from the `known` features, whose order settles a tie. Returns
// none if it would make the definition too deep.
pub fn pick(position: Position, cabinet: [Example], known: [Feature], raised: Example) -> Hint? {
  conflicts = cabinet.count(example => position.misjudges(example))
  drops = known.filter_map(feature => {
    settled = try settled_by_drop(position, cabinet, raised, feature)
    Hint { repair: :drop(feature), settled, conflicts }
  })

  if drops.max_by(hint => hint.settled) is some(best) { return best }

  (about, settled) = best_facts(position, cabinet, known, raised)
  (addition, facts) = clause(raised, about, position.admits(raised))
  if position.definition.extended(addition, facts).is_too_deep() { return none }
  Hint { repair: :clause(addition, facts), settled, conflicts }
}

// How many conflicts it would settle to drop the feature, or none if that isn't safe.
fn settled_by_drop(
  position: Position,
  cabinet: [Example],
  raised: Example,
  feature: Feature,
) -> Size? {
  if not position.definition.mentions(feature) { return none }

  after = Position { ..position, definition: try position.definition.without(feature) }
  if after.misjudges(raised) { return none }
  if cabinet.any(example => after.misjudges(example) and not position.misjudges(example)) {
    return none
  }

  cabinet.count(example => position.misjudges(example) and not after.misjudges(example))
}

// The features that the best safe clause is about, and how many conflicts it settles.
fn best_facts(
  position: Position,
  cabinet: [Example],
  known: [Feature],
  raised: Example,
) -> (List<Feature>, Size) {
  // A clause turns the verdict on just those of these that share its facts. So the definition,
  // which may be long, needn't be tried again for each clause.
  is_admitted = position.admits(raised)
  in_reach = cabinet.filter(example => position.admits(example) == is_admitted)
  wrong = in_reach.filter(example => position.misjudges(example))
  right = in_reach.filter(example => not position.misjudges(example))

  for size in 1..=known.size {
    safe = choices(known, size).filter(about => not right.any(other => agree(raised, other, about)))
    best = safe.max_by(about => wrong.count(other => agree(raised, other, about))) else continue
    return (best, wrong.count(other => agree(raised, other, best)))
  }

  panic("no two examples are alike in every feature")
}

fn agree(example: Example, other: Example, about: [Feature]) -> Bool {
  about.all(feature => example.features.has(feature) == other.features.has(feature))
}

// Every way to choose this many of the features, in the order of a dictionary.
fn choices(features: [Feature], size: Size) -> List<List<Feature>> {
  if size == 0 { return [[]] }
  if features.size < size { return [] }

  (first, rest) = (features[0], features[1..])
  choices(rest, size - 1).map(others => [first] + others) + choices(rest, size)
}

// The clause that turns the verdict on the case, by its facts about these features.
fn clause(raised: Example, about: [Feature], is_admitted: Bool) -> (Addition, Definition) {
  // "Unless it is not edible" is turned round.
  if is_admitted and about is [only] and not raised.features.has(only) {
    return (:condition, :has(only))
  }

  facts = conjunction(about.map(feature => fact(raised, feature)))
  (if is_admitted { :exception } else { :alternative }, facts)
}

fn fact(example: Example, feature: Feature) -> Definition {
  if example.features.has(feature) { :has(feature) } else { :negated(:has(feature)) }
}

// The line that the student would type.
pub fn Repair.line(self) -> Text {
  match self {
    :drop(feature) => "drop \"{feature.present}\""
    :clause(:condition, facts) => "and it {facts.wording()}"
    :clause(:alternative, facts) => "or it {facts.wording()}"
    :clause(:exception, facts) => "unless it {facts.wording()}"
  }
}
