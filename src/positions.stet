// What the student is committed to, and the examiner's search for what's wrong with it.
import ./definitions { Definition, falls_under }
import ./examples { Example }

pub data Position {
  definition: Definition,
  rulings: Map<Text, Bool> = Map(),  // whether the example with that name counts
}

pub fn Position.admits(self, example: Example) -> Bool { @definition.admits(example.features) }

pub fn Position.ruling(self, example: Example) -> Bool? { @rulings.get(example.name) }

pub data Ruling { example: Example, counts: Bool }

pub fn Position.rulings_on(self, cabinet: [Example]) -> List<Ruling> {
  claim every ruling in result { @rulings.get(ruling.example.name) == ruling.counts }
  claim every example in cabinet {
    if @rulings.get(example.name) is some(counts) { result.has(Ruling { example, counts }) }
  }

  cabinet.filter_map(example => Ruling { example, counts: try @ruling(example) })
}

// The definition goes against the student's own ruling.
pub spec fn contradicts(position: Position, example: Example) -> Bool {
  position.rulings.get(example.name) is some(ruled)
    and ruled != falls_under(example.features, position.definition)
}

// The definition goes against the examiner's view, and the student hasn't overruled that.
pub spec fn offends(position: Position, example: Example) -> Bool {
  not position.rulings.has(example.name)
    and example.counts != falls_under(example.features, position.definition)
}

pub spec fn conflicts(position: Position, example: Example) -> Bool {
  contradicts(position, example) or offends(position, example)
}

fn Position.misjudges(self, example: Example) -> Bool {
  @admits(example) != (@ruling(example) else example.counts)
}

// To contradict yourself is worse than to contradict the examiner, however sure he is.
fn Position.embarrassment(self, example: Example) -> Int {
  example.certainty + if @ruling(example) is none { 0 } else { 10 }
}

pub fn Position.most_embarrassing(self, cabinet: [Example]) -> Example? {
  claim (result is none) == every example in cabinet { not conflicts(self, example) }
  claim if result is some(raised) { cabinet.has(raised) and conflicts(self, raised) }

  // A contradiction comes first, and otherwise the case that he's surest of.
  claim if result is some(raised) {
    every other in cabinet {
      if contradicts(self, other) {
        contradicts(self, raised) and raised.certainty >= other.certainty
      } else if offends(self, other) {
        contradicts(self, raised) or raised.certainty >= other.certainty
      }
    }
  }

  // He never nags about a case on which the student and the definition agree.
  claim if result is some(raised) {
    @rulings.get(raised.name) != @definition.admits(raised.features)
  }

  cabinet.filter(example => @misjudges(example)).max_by(example => @embarrassment(example))
}

// Examples that differ in more features than this don't look alike.
const close_resemblance = 2

// The student's ruling on a lookalike, which went the other way from how the definition treats the
// raised case.
pub fn Position.precedent(self, cabinet: [Example], raised: Example) -> Ruling? {
  claim if result is some(cited) {
    @rulings.get(cited.example.name) == cited.counts and cited.counts != @admits(raised)
  }

  opposed = @rulings_on(cabinet).filter(ruling => ruling.counts != @admits(raised))
  nearest = try opposed.min_by(ruling => raised.differences(ruling.example).size)
  if raised.differences(nearest.example).size <= close_resemblance { nearest } else { none }
}
