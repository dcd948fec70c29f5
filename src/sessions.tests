// The claims stop at the exam's record. This holds the examiner's sentences against a student's own
// notebook, which is kept only from what was typed and what he asked aloud.
import ./examples { Example }
import ./features { Feature }

table Link | word: Str {
  also     | "and"
  instead  | "or"
  barring  | "unless"
}

type Step = define(u8, u8, u8) | add(Link, u8) | answer(Bool) | rule(u8, Bool) | reverse | mumble

// The definition is "`wanted[0]` or `wanted[1]`, unless `barred`", and then each of the clauses.
type Notebook {
  wanted: List<Feature>,
  barred: Feature,
  clauses: List<(Link, Feature)> = [],
  rulings: Map<Text, Bool> = Map(),
  just_ruled_on: Text? = none,
}

fn Notebook.admits(self, example: Example) -> Bool {
  var is_admitted =
    @wanted.any(feature => example.features.has(feature)) and not example.features.has(@barred)
  for (link, feature) in @clauses {
    is_admitted = match link {
      :also => is_admitted and example.features.has(feature)
      :instead => is_admitted or example.features.has(feature)
      :barring => is_admitted and not example.features.has(feature)
    }
  }

  is_admitted
}

// How deeply the definition nests. Its exceptions stay at the end until an "or" encloses them.
fn Notebook.levels(self) -> Int {
  var levels = 1, outermost = Link.instead, has_exception = true
  for (link, _) in @clauses {
    if link is :barring {
      has_exception = true
    } else if link is :instead and has_exception {
      (levels, outermost, has_exception) = (levels + 2, link, false)
    } else if link != outermost {
      (levels, outermost) = (levels + 1, link)
    }
  }

  if has_exception { levels + 1 } else { levels }
}

fn Notebook.fits(self, example: Example) -> Bool {
  @admits(example) == (@rulings.get(example.name) else example.counts)
}

// The case that he ought to be pressing.
fn Notebook.worst(self, cabinet: [Example]) -> Example? {
  misfits = cabinet.filter(example => not @fits(example))
  for is_ruled in [true, false] {
    for certainty in reverse 1..10 {
      for example in misfits {
        if @rulings.has(example.name) == is_ruled and example.certainty == certainty {
          return example
        }
      }
    }
  }

  none
}

// The name of the example whose ruling "reverse" ought to turn.
fn Notebook.under_discussion(self, cabinet: [Example]) -> Text? {
  if @worst(cabinet) is some(worst) and @rulings.has(worst.name) {
    worst.name
  } else {
    @just_ruled_on
  }
}

fn Notebook.definition(self) -> Text {
  "{@wanted.map(feature => feature.present).join(" or ")} unless {@barred.present}"
}

fn ruling(topic: Topic, name: Str, counts: Bool) -> Text {
  "{name} is{if counts { "" } else { " not" }} a {topic.name}"
}

// Types a line, checks his reply, and returns the name of the example that he asks about.
fn checked_reply(edit session: Session, notebook: Notebook, line: Str) -> Text? {
  topic = session.topic
  cabinet = cabinets.of(topic)
  passages = session.respond(line)
  [:examiner(speech), ..] = passages else panic("he didn't reply")
  expect speech.contains("nothing left") == cabinet.all(example => notebook.fits(example))
  expect speech.count("ruled that ") == notebook.rulings.count(
    (name, counts) => speech.contains("ruled that {ruling(topic, name, counts)}")
  )

  expect session.is_over() == cabinet.all(example => notebook.fits(example))

  asked = cabinet.first_where(example => speech.ends_with("s {example.name} a {topic.name}?"))
  worst = notebook.worst(cabinet)
  is_conceded = worst is not none and worst?.name == notebook.just_ruled_on
  expect speech.ends_with("It will have to be amended.") == is_conceded
  expect asked == if is_conceded { none } else { worst }

  pressed = try worst
  expect not notebook.fits(pressed)
  expect speech.contains(if notebook.admits(pressed) { "admits it" } else { "excludes it" })
  asked?.name
}

// Types a line that gives this ruling, and returns the name of the example that he then asks about.
fn checked_ruling(
  edit session: Session,
  edit notebook: Notebook,
  line: Str,
  name: Str,
  counts: Bool,
) -> Text? {
  notebook.rulings[name] = counts
  notebook.just_ruled_on = name
  checked_reply(edit session, notebook, line)
}

// The same, for a definition or a clause that's already in the notebook.
fn checked_amendment(edit session: Session, edit notebook: Notebook, line: Str) -> Text? {
  notebook.just_ruled_on = none
  checked_reply(edit session, notebook, line)
}

fn expect_refusal(edit session: Session, line: Str) {
  speeches = session.dialogue.size
  expect session.respond(line) is [:aside(_)]
  expect session.dialogue.size == speeches
}

test "all that he says agrees with the student's notebook" (topic: Topic, steps: List<Step>) {
  cabinet = cabinets.of(topic)
  known = topic.features()
  var session = Session.new(topic), notebook = Notebook { wanted: [known[0]], barred: known[1] }
  var asked = checked_amendment(edit session, edit notebook, notebook.definition())
  for step in steps {
    match step {
      :define(first, second, barred) => {
        notebook.wanted = [first, second].map(at => known[Int(at) % known.size])
        notebook.barred = known[Int(barred) % known.size]
        notebook.clauses = []
        asked = checked_amendment(edit session, edit notebook, notebook.definition())
      }
      :add(link, at) => {
        feature = known[Int(at) % known.size]
        notebook.clauses.push((link, feature))
        line = "{link.word} {feature.present}"
        if notebook.levels() <= 100 {
          asked = checked_amendment(edit session, edit notebook, line)
        } else {
          _ = notebook.clauses.pop()
          expect_refusal(edit session, line)
        }
      }
      :answer(counts) => {
        line = if counts { "yes" } else { "no" }
        if asked is some(name) {
          asked = checked_ruling(edit session, edit notebook, line, name, counts)
        } else {
          expect_refusal(edit session, line)
        }
      }
      :rule(at, counts) => {
        name = cabinet[Int(at) % cabinet.size].name
        line = ruling(topic, name, counts)
        asked = checked_ruling(edit session, edit notebook, line, name, counts)
      }
      :reverse => if notebook.under_discussion(cabinet) is some(name) {
        counts = notebook.rulings.get(name) == false
        asked = checked_ruling(edit session, edit notebook, "reverse", name, counts)
      } else {
        expect_refusal(edit session, "reverse")
      }
      :mumble => expect_refusal(edit session, "yes and no")
    }
  }

  printed = session.transcript().map(passage => passage.layout()).join("").lower_ascii()
  expect Set.of(printed.lines().filter(line => line.starts_with("* ")).map(line => "{line}"))
    == Set.of(
      notebook.rulings.map((name, counts) => "* {ruling(topic, name, counts).lower_ascii()}.")
    )
}

test "no line makes him panic" (topic: Topic, lines: List<Text>) {
  var session = Session.new(topic)
  for line in lines { _ = session.respond(line).map(passage => passage.layout()) }
  expect not session.transcript().is_empty()
}
