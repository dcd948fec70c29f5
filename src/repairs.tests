// Holds his hints against a slow search that tries each line on the whole cabinet, and then types
// them.
import ./cabinets
import ./definitions { Definition }
import ./examples { Example }
import ./features { Feature, Topic }
import ./helpers { heard, pick, read_back, reply_to }
import ./sessions { Session }

// What the student has typed so far, kept apart from his record.
type Student { topic: Topic, definition: Definition, rulings: Map<Text, Bool> = Map() }

// The names of the cases that would conflict with this definition.
fn Student.misfits(self, definition: Definition) -> List<Text> {
  cabinets.of(@topic)
    .filter(case => definition.admits(case.features) != (@rulings.get(case.name) else case.counts))
    .map(case => case.name)
}

type Candidate { line: Text, features: List<Int>, definition: Definition }

fn Student.drops(self) -> List<Candidate> {
  var found = List<Candidate>()
  for at, feature in @topic.features() {
    definition = @definition.without(feature) else continue
    found.push(Candidate { line: "drop \"{feature.present}\"", features: [at], definition })
  }

  found
}

// Each clause with one more fact than one of these, which are places in `features`.
fn Student.clauses(self, case: Example, shorter: [List<Int>]) -> List<Candidate> {
  known = @topic.features()
  is_admitted = @definition.admits(case.features)
  var found = List<Candidate>()
  for start in shorter {
    for next in (start.last() else -1) + 1..known.size {
      features = start + [next]
      var said = List<Text>(), facts = List<Definition>()
      for feature in features.map(at => known[at]) {
        is_present = case.features.has(feature)
        said.push(if is_present { feature.present } else { feature.absent })
        facts.push(if is_present { :has(feature) } else { :negated(:has(feature)) })
      }

      line = if not is_admitted {
        "or it {said.join(" and ")}"
      } else if said == [known[next].absent] {
        "and it {known[next].present}"
      } else {
        "unless it {said.join(" and ")}"
      }

      definition: Definition = if is_admitted {
        :unless(@definition, :all_of(facts))
      } else {
        :any_of([@definition, :all_of(facts)])
      }

      found.push(Candidate { line, features, definition })
    }
  }

  found
}

fn Student.best_line(self, case: Example) -> Text {
  before = @misfits(@definition)
  var candidates = @drops(), shorter: List<List<Int>> = [[]]
  loop {
    ranked = candidates.filter_map(candidate => {
      after = @misfits(candidate.definition)
      if after.has(case.name) or not after.all(name => before.has(name)) { return none }
      (after.size, candidate.features, candidate.line)
    })

    if ranked.min() is some((_, _, line)) { return line }

    candidates = @clauses(case, shorter)
    expect not candidates.is_empty()
    shorter = candidates.map(candidate => candidate.features)
  }
}

// Types a line, and returns the definition that he says the student now holds.
fn definition_after(edit session: Session, topic: Topic, line: Str) -> Definition {
  :statement(:definition(definition)) =
    heard(topic, read_back(edit session, line)) else panic("he can't read it")
  definition
}

// The case that he's pressing, as the final position would name it.
fn pressed_case(topic: Topic, session: Session) -> Example {
  some(:narration(outcome)) = session.transcript().last() else panic("there's no result")
  cabinets.of(topic).first_where(case => outcome.ends_with("deal with {case.name}."))
    else panic("he has nothing left")
}

// Follows hints to the end of the exam, by pasting each as it's printed, and checks each one.
fn expect_hints_to_finish(topic: Topic, line: Str, rulings: [(Int, Bool)]) {
  var session = Session.new(topic)
  var student = Student { topic, definition: definition_after(edit session, topic, line) }
  for (at, counts) in rulings {
    name = cabinets.of(topic)[at].name
    _ = reply_to(edit session, "{name} is{if counts { "" } else { " not" }} a {topic.name}")
    student.rulings[name] = counts
  }

  while not session.is_over() {
    case = pressed_case(topic, session)
    before = student.misfits(student.definition)
    best = student.best_line(case)
    printed = session.respond("hint").map(passage => passage.layout()).join("")
    pasted = printed.lines()[0].cut_text("Try: ").1 else panic("he gave no hint")
    expect pasted == best

    student.definition = definition_after(edit session, topic, pasted)
    after = student.misfits(student.definition)
    expect before.has(case.name) and not after.has(case.name)
    expect after.all(name => before.has(name))

    settled = if before.size == 1 {
      "the last case"
    } else {
      "{before.size - after.size} of the {before.size} cases"
    }

    expect printed
      == "          [Try: {best}\n          That would settle {settled} against you.]\n"
  }

  expect student.misfits(student.definition).is_empty()
}

type Draw { feature: u8, is_present: Bool, joint: u8 }
type Draws = List<Draw> where it.size <= 6

fn typed(topic: Topic, draws: [Draw]) -> Text {
  known = topic.features()
  var line = "{known[0].present}"
  for draw in draws {
    joint = pick(["and", "or", ", and", "unless"], draw.joint)
    line += " {joint} {pick(known, draw.feature).phrase(draw.is_present)}"
  }

  line
}

test "whatever I've ruled, each hint is the best safe line, and following them ends the exam" (
  topic: Topic,
  draws: Draws,
  rulings: List<(u8, Bool)>,
) {
  set_time_limit(120s)
  size = cabinets.of(topic).size
  expect_hints_to_finish(
    topic,
    typed(topic, draws),
    rulings.map(((at, counts)) => (Int(at) % size, counts)),
  )
}

test "hints end the exam even if I've ruled on everything" {
  set_time_limit(120s)
  topic = each(Topic.all)
  cabinet = cabinets.of(topic)
  rulings = each(
    List.filled_by(cabinet.size, at => (at, true)),
    List.filled_by(cabinet.size, at => (at, false)),
    List.filled_by(cabinet.size, at => (at, at % 2 == 0)),
    List.filled_by(cabinet.size, at => (at, not cabinet[at].counts)),
  )
  expect_hints_to_finish(topic, typed(topic, []), rulings)
}
