// What the student is committed to, and the examiner's search for what's wrong with it.
import ./definitions { Definition, falls_under }
import ./examples { Example, distance }

pub data Position {
  definition: Definition,
  rulings: Map<Text, Bool> = Map(),  // whether the example with that name counts
}

pub fn Position.admits(self, example: Example) -> Bool { @definition.admits(example.features) }

pub fn Position.ruling(self, example: Example) -> Bool? { @rulings.get(example.name) }

pub data Ruling { example: Example, counts: Bool }

pub fn Position.rulings_on(self, cabinet: [Example]) -> List<Ruling> {
  claim every ruling in result { @rulings.get(ruling.example.name) == ruling.counts }
  claim every example in cabinet {
    if @rulings.get(example.name) is some(counts) { result.has(Ruling { example, counts }) }
  }

  // They're about the cabinet's own examples, in its order.
  claim every ruling in result { cabinet.has(ruling.example) }
  claim result.map(ruling => ruling.example)
    == cabinet.filter(example => @rulings.has(example.name))

  cabinet.filter_map(example => Ruling { example, counts: try @ruling(example) })
}

// The definition goes against the student's own ruling.
pub spec fn contradicts(position: Position, example: Example) -> Bool {
  position.rulings.get(example.name) is some(ruled)
    and ruled != falls_under(example.features, position.definition)
}

// The definition goes against the examiner's view, and the student hasn't overruled that.
pub spec fn offends(position: Position, example: Example) -> Bool {
  not position.rulings.has(example.name)
    and example.counts != falls_under(example.features, position.definition)
}

pub spec fn conflicts(position: Position, example: Example) -> Bool {
  contradicts(position, example) or offends(position, example)
}

// A contradiction is worse than an offense. Of two cases of one kind, the surer is worse.
spec fn is_worse(position: Position, example: Example, other: Example) -> Bool {
  if contradicts(position, example) == contradicts(position, other) {
    example.certainty > other.certainty
  } else {
    contradicts(position, example)
  }
}

// This case is in the cabinet and conflicts. No conflict is worse, and none before it is as bad.
pub spec fn is_first_worst(position: Position, cabinet: [Example], raised: Example) -> Bool {
  conflicts(position, raised)
    and cabinet.find(raised) is some(place)
    and every at, other in cabinet {
      if conflicts(position, other) {
        if at < place {
          is_worse(position, raised, other)
        } else {
          not is_worse(position, other, raised)
        }
      }
    }
}

pub fn Position.misjudges(self, example: Example) -> Bool {
  claim result == conflicts(self, example)

  @admits(example) != (@ruling(example) else example.counts)
}

// To contradict yourself is worse than to contradict the examiner, however sure he is.
fn Position.embarrassment(self, example: Example) -> Int {
  example.certainty + if @ruling(example) is none { 0 } else { 10 }
}

pub fn Position.most_embarrassing(self, cabinet: [Example]) -> Example? {
  claim (result is none) == every example in cabinet { not conflicts(self, example) }

  // The case conflicts, so he never nags about one on which the student and the definition agree. A
  // contradiction comes first, then the case that he's surest of, and then the cabinet's order.
  claim if result is some(raised) { is_first_worst(self, cabinet, raised) }

  cabinet.filter(example => @misjudges(example)).max_by(example => @embarrassment(example))
}

// Examples that differ in more features than this don't look alike.
const close_resemblance = 2

// The student's ruling on the example goes the other way from how the definition treats `raised`.
spec fn is_opposed(position: Position, example: Example, raised: Example) -> Bool {
  position.rulings.get(example.name) == not falls_under(raised.features, position.definition)
}

// The student's ruling on a lookalike, which went the other way from how the definition treats the
// raised case.
pub fn Position.precedent(self, cabinet: [Example], raised: Example) -> Ruling? {
  claim if result is some(cited) {
    @rulings.get(cited.example.name) == cited.counts and cited.counts != @admits(raised)
  }

  // He cites one just when such an example differs from the case in at most two features.
  claim (result is not none) == any example in cabinet {
    is_opposed(self, example, raised) and distance(raised, example) <= 2
  }

  // It's the closest, and a tie goes to the first in the cabinet.
  claim if result is some(cited) {
    gap = distance(raised, cited.example)
    gap <= 2 and cabinet.find(cited.example) is some(place) and every at, other in cabinet {
      if is_opposed(self, other, raised) {
        if at < place { gap < distance(raised, other) } else { gap <= distance(raised, other) }
      }
    }
  }

  counts = not @admits(raised)
  opposed = cabinet.filter(example => @ruling(example) == counts)
  nearest = try opposed.min_by(example => raised.differences(example).size)
  if raised.differences(nearest).size > close_resemblance { return none }
  Ruling { example: nearest, counts }
}
