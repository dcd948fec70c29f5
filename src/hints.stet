// The search for a line that deals with the case that he's pressing, and breaks no other.
import ./definitions { Addition, Definition, conjunction, falls_under }
import ./examples { Example }
import ./exams { Exam, Move, amounts_to }
import ./features { Feature }
import ./positions { Position, conflicts }

pub type Repair = drop(Feature) | clause(Addition, facts: Definition)

pub data Hint {
  repair: Repair,
  settled: Size,    // how many conflicts it would end
  conflicts: Size,  // how many there are now
}

// The position that a repair would lead to, however deep, or none if it's a drop that he'd refuse.
fn repaired(position: Position, repair: Repair) -> Position? {
  before = position.definition
  definition = match repair {
    :drop(feature) => if before.mentions(feature) {
      try before.without(feature)
    } else {
      return none
    }
    :clause(addition, facts) => before.extended(addition, facts)
  }

  Position { ..position, definition }
}

// Going from `before` to `after` ends the raised case's conflict, and starts no new one.
spec fn is_safe(before: Position, after: Position, cabinet: [Example], raised: Example) -> Bool {
  not conflicts(after, raised)
    and every example in cabinet { conflicts(before, example) or not conflicts(after, example) }
}

spec fn settles(before: Position, after: Position, cabinet: [Example]) -> Int {
  cabinet.count(example => conflicts(before, example) and not conflicts(after, example))
}

spec fn conflict_count(position: Position, cabinet: [Example]) -> Int {
  cabinet.count(example => conflicts(position, example))
}

// Going from `before` to `after` is safe, and both of the hint's numbers are true of it.
spec fn is_sound(
  hint: Hint,
  before: Position,
  after: Position,
  cabinet: [Example],
  raised: Example,
) -> Bool {
  is_safe(before, after, cabinet, raised)
    and hint.settled == settles(before, after, cabinet)
    and hint.conflicts == conflict_count(before, cabinet)
}

// Picks a repair for the raised case from the `known` features, whose order settles a tie.
pub fn pick(position: Position, cabinet: [Example], known: [Feature], raised: Example) -> Hint {
  proved require cabinet.has(raised) and conflicts(position, raised)

  claim if repaired(position, result.repair) returns outcome {
    outcome is some(after) and is_sound(result, position, after, cabinet, raised)
  }

  // Following hints can't go on forever, since each one leaves fewer conflicts.
  claim if repaired(position, result.repair) returns outcome {
    outcome is some(after) and conflict_count(after, cabinet) < conflict_count(position, cabinet)
  }

  // If any drop is safe, it's a drop, and none settles more.
  claim every feature in known {
    if repaired(position, :drop(feature)) is some(after)
        and is_safe(position, after, cabinet, raised) {
      result.repair is :drop(_) and result.settled >= settles(position, after, cabinet)
    }
  }

  drops = known.filter_map(feature => safe_drop(position, cabinet, raised, feature))
  if drops.max_by(hint => hint.settled) is some(best) { return best }

  about = best_facts(position, cabinet, known, raised)
    else panic("no two examples are alike in every feature")
  (addition, facts) = clause(raised, about, position.admits(raised))
  after = Position { ..position, definition: position.definition.extended(addition, facts) }
  counted(:clause(addition, facts), position, after, cabinet)
}

fn safe_drop(position: Position, cabinet: [Example], raised: Example, feature: Feature) -> Hint? {
  claim if repaired(position, :drop(feature)) is some(after)
      and is_safe(position, after, cabinet, raised) {
    result is some(hint)
      and hint.repair == :drop(feature)
      and is_sound(hint, position, after, cabinet, raised)
  } else {
    result is none
  }

  after = try repaired(position, :drop(feature))
  if after.misjudges(raised) { return none }
  if cabinet.any(example => after.misjudges(example) and not position.misjudges(example)) {
    return none
  }

  counted(:drop(feature), position, after, cabinet)
}

fn counted(repair: Repair, before: Position, after: Position, cabinet: [Example]) -> Hint {
  claim result.repair == repair
    and result.settled == settles(before, after, cabinet)
    and result.conflicts == conflict_count(before, cabinet)

  Hint {
    repair,
    settled: cabinet.count(example => before.misjudges(example) and not after.misjudges(example)),
    conflicts: cabinet.count(example => before.misjudges(example)),
  }
}

// Whether a clause of the raised case's facts about these features would turn a verdict that's
// right.
spec fn would_break(
  position: Position,
  cabinet: [Example],
  raised: Example,
  about: [Feature],
) -> Bool {
  any other in cabinet {
    not conflicts(position, other)
      and falls_under(other.features, position.definition)
        == falls_under(raised.features, position.definition)
      and every feature in about { raised.features.has(feature) == other.features.has(feature) }
  }
}

// The features that the best safe clause is about.
fn best_facts(
  position: Position,
  cabinet: [Example],
  known: [Feature],
  raised: Example,
) -> List<Feature>? {
  claim if result is some(about) { not would_break(position, cabinet, raised, about) }

  // There's always one, unless a case that's judged rightly has just the same features.
  claim if result is none and not known.is_empty() { would_break(position, cabinet, raised, known) }

  // A clause turns the verdict on just those of these that share its facts. So the definition,
  // which may be long, needn't be tried again for each clause.
  is_admitted = position.admits(raised)
  in_reach = cabinet.filter(example => position.admits(example) == is_admitted)
  wrong = in_reach.filter(example => position.misjudges(example))
  right = in_reach.filter(example => not position.misjudges(example))

  for size in 1..known.size + 1 {
    invariant if size > known.size > 0 {
      any other in right { agree(raised, other, known) }
    }

    safe = choices(known, size).filter(about => not right.any(other => agree(raised, other, about)))
    best = safe.max_by(about => wrong.count(other => agree(raised, other, about))) else continue
    return best
  }

  none
}

fn agree(example: Example, other: Example, about: [Feature]) -> Bool {
  about.all(feature => example.features.has(feature) == other.features.has(feature))
}

// Every way to choose this many of the features, in the order of a dictionary.
fn choices(features: [Feature], size: Size) -> List<List<Feature>> {
  claim if size == features.size { result.size > 0 and result[0] == features }

  if size == 0 { return [[]] }
  if features.size < size { return [] }

  (first, rest) = (features[0], features[1..])
  choices(rest, size - 1).map(others => [first] + others) + choices(rest, size)
}

// The clause that turns the verdict on the case, by its facts about these features.
fn clause(raised: Example, about: [Feature], is_admitted: Bool) -> (Addition, Definition) {
  claim (result.0 is :alternative) == not is_admitted
  claim every thing: List<Feature> {
    (falls_under(thing, result.1) != (result.0 is :condition))
      == every feature in about { raised.features.has(feature) == thing.has(feature) }
  }

  // "Unless it is not edible" is turned round.
  if is_admitted and about is [only] and not raised.features.has(only) {
    return (:condition, :has(only))
  }

  facts = conjunction(about.map(feature => fact(raised, feature)))
  (if is_admitted { :exception } else { :alternative }, facts)
}

fn fact(example: Example, feature: Feature) -> Definition {
  claim every thing: List<Feature> {
    falls_under(thing, result) == (example.features.has(feature) == thing.has(feature))
  }

  if example.features.has(feature) { :has(feature) } else { :negated(:has(feature)) }
}

pub fn Repair.is_too_deep(self, definition: Definition) -> Bool {
  self is :clause(addition, facts) and definition.extended(addition, facts).is_too_deep()
}

// The record takes a repair just as the claims here suppose, unless it's too deep.
pub proof fn is_heard_as_meant(exam: Exam, repair: Repair, heard: Move?) {
  require match repair {
    :drop(feature) => amounts_to(:drop(feature), exam, heard)
    :clause(addition, facts) => amounts_to(:extension(addition, facts), exam, heard)
  }

  claim if repaired(exam.position, repair) is some(after)
      and not repair.is_too_deep(exam.position.definition) {
    heard == :define(after.definition)
  } else {
    heard is none
  }
}

// The line that the student would type.
pub fn Repair.line(self) -> Text {
  match self {
    :drop(feature) => "drop \"{feature.present}\""
    :clause(:condition, facts) => "and it {facts.wording()}"
    :clause(:alternative, facts) => "or it {facts.wording()}"
    :clause(:exception, facts) => "unless it {facts.wording()}"
  }
}
