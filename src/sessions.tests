// The claims stop at the exam's record. This holds the examiner's sentences against a student's own
// notebook, which is kept only from what was typed and what he asked aloud.
import ./examples { Example }
import ./features { Feature }

type Step = define(u8, u8, u8) | answer(Bool) | rule(u8, Bool) | mumble

// The definition is "`wanted[0]` or `wanted[1]`, unless `barred`".
type Notebook { wanted: List<Feature>, barred: Feature, rulings: Map<Text, Bool> = Map() }

fn Notebook.admits(self, example: Example) -> Bool {
  @wanted.any(feature => example.features.has(feature)) and not example.features.has(@barred)
}

fn Notebook.fits(self, example: Example) -> Bool {
  @admits(example) == (@rulings.get(example.name) else example.counts)
}

fn Notebook.definition(self) -> Text {
  "{@wanted.map(feature => feature.present).join(" or ")} unless {@barred.present}"
}

fn ruling(topic: Topic, name: Str, counts: Bool) -> Text {
  "{name} is{if counts { "" } else { " not" }} a {topic.name}"
}

// Types a line, checks his reply, and returns the name of the example that he asks about.
fn checked_reply(edit session: Session, notebook: Notebook, line: Str) -> Text? {
  topic = session.topic
  cabinet = cabinets.of(topic)
  passages = session.respond(line)
  [:examiner(speech), ..] = passages else panic("he didn't reply")
  expect speech.contains("nothing left") == cabinet.all(example => notebook.fits(example))
  expect speech.count("ruled that ") == notebook.rulings.count(
    (name, counts) => speech.contains("ruled that {ruling(topic, name, counts)}")
  )

  asked = try cabinet.first_where(example => speech.ends_with("s {example.name} a {topic.name}?"))
  expect not notebook.fits(asked)
  expect speech.contains(if notebook.admits(asked) { "admits it" } else { "excludes it" })
  asked.name
}

test "all that he says agrees with the student's notebook" (topic: Topic, steps: List<Step>) {
  cabinet = cabinets.of(topic)
  known = topic.features()
  var session = Session.new(topic), notebook = Notebook { wanted: [known[0]], barred: known[1] }
  var asked = checked_reply(edit session, notebook, notebook.definition())
  for step in steps {
    match step {
      :define(first, second, barred) => {
        notebook.wanted = [first, second].map(at => known[Int(at) % known.size])
        notebook.barred = known[Int(barred) % known.size]
        asked = checked_reply(edit session, notebook, notebook.definition())
      }
      :answer(counts) => {
        line = if counts { "yes" } else { "no" }
        if asked is some(name) {
          notebook.rulings[name] = counts
          asked = checked_reply(edit session, notebook, line)
        } else {
          expect session.respond(line) is [:aside(_)]
        }
      }
      :rule(at, counts) => {
        name = cabinet[Int(at) % cabinet.size].name
        notebook.rulings[name] = counts
        asked = checked_reply(edit session, notebook, ruling(topic, name, counts))
      }
      :mumble => { expect session.respond("yes and no") is [:aside(_)] }
    }
  }

  printed = session.transcript().map(passage => passage.layout()).join("").lower_ascii()
  expect Set.of(printed.lines().filter(line => line.starts_with("* ")).map(line => "{line}"))
    == Set.of(
      notebook.rulings.map((name, counts) => "* {ruling(topic, name, counts).lower_ascii()}.")
    )
}

test "no line makes him panic" (topic: Topic, lines: List<Text>) {
  var session = Session.new(topic)
  for line in lines { _ = session.respond(line).map(passage => passage.layout()) }
  expect not session.transcript().is_empty()
}
