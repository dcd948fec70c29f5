// The claims stop short of what he says. This holds the examiner's sentences against a student's
// own notebook, which is kept only from what was typed, what he asked aloud and the rules in
// README.md and NOTES.md. So it shares no code with the exam, however alike they look.
import ./cabinets
import ./examples { Example }
import ./features { Feature, Topic }
import ./helpers { expect_refusal, heard, pick, reply_to }
import ./sessions { Session }

table Link | word: Str {
  also     | "and"
  instead  | "or"
  barring  | "unless"
}

type Step =
  | define(u8, u8, u8)
  | add(Link, u8)
  | answer(Bool)
  | rule(u8, Bool)
  | reverse
  | mumble
  | hint
  | undo

// The definition is "`wanted[0]` or `wanted[1]`, unless `barred`", and then each of the clauses.
type Notebook {
  topic: Topic,
  wanted: List<Feature>,
  barred: Feature,
  clauses: List<(Link, Feature)> = [],
  rulings: Map<Text, Bool> = Map(),
  just_ruled_on: Text? = none,
  wavered_on: Set<Text> = Set(),
  attempts: Int = 0,
  hints: Int = 0,
  has_fresh_hint: Bool = false,  // whether one was given since the last definition, ruling or undo
}

fn Notebook.admits(self, example: Example) -> Bool {
  var is_admitted =
    @wanted.any(feature => example.features.has(feature)) and not example.features.has(@barred)
  for (link, feature) in @clauses {
    is_admitted = match link {
      :also => is_admitted and example.features.has(feature)
      :instead => is_admitted or example.features.has(feature)
      :barring => is_admitted and not example.features.has(feature)
    }
  }

  is_admitted
}

// How deeply the definition nests. Its exceptions stay at the end until an "or" encloses them.
fn Notebook.levels(self) -> Int {
  var levels = 0, outermost: Link? = none, exceptions = 1
  if @wanted.size > 1 { (levels, outermost) = (1, Link.instead) }
  for (link, _) in @clauses {
    if link is :barring {
      exceptions += 1
    } else if link is :instead and exceptions > 0 {
      (levels, outermost, exceptions) = (with_exceptions(levels, exceptions) + 1, link, 0)
    } else if link != outermost {
      (levels, outermost) = (levels + 1, link)
    }
  }

  with_exceptions(levels, exceptions)
}

// "Unless" adds a level. Several exceptions are a run of "or", which is a level below it.
fn with_exceptions(levels: Int, exceptions: Int) -> Int {
  match exceptions {
    0 => levels
    1 => levels + 1
    else => max(levels, 1) + 1
  }
}

fn Notebook.fits(self, example: Example) -> Bool {
  @admits(example) == (@rulings.get(example.name) else example.counts)
}

// The case that he ought to be pressing.
fn Notebook.worst(self, cabinet: [Example]) -> Example? {
  misfits = cabinet.filter(example => not @fits(example))
  for is_ruled in [true, false] {
    for certainty in reverse 1..10 {
      for example in misfits {
        if @rulings.has(example.name) == is_ruled and example.certainty == certainty {
          return example
        }
      }
    }
  }

  none
}

// The name of the example whose ruling "reverse" ought to turn.
fn Notebook.under_discussion(self, cabinet: [Example]) -> Text? {
  if @worst(cabinet) is some(worst) and @rulings.has(worst.name) {
    worst.name
  } else {
    @just_ruled_on
  }
}

fn Notebook.definition(self) -> Text {
  "{@wanted.map(feature => feature.present).join(" or ")} unless {@barred.present}"
}

fn ruling(topic: Topic, name: Str, counts: Bool) -> Text {
  "{name} is{if counts { "" } else { " not" }} a {topic.name}"
}

// The text after the first `start`, as far as the next `end`.
fn between(text: Str, start: Str, end: Str) -> Text? {
  (try text.cut_text(start).1).cut_text(end).0
}

fn items(list: Str) -> List<Text> {
  list.replace(" and ", ", ").split_text(", ").map(item => "{item}")
}

fn fact(example: Example, feature: Feature) -> Text {
  if example.features.has(feature) { feature.present } else { feature.absent }
}

// His reasons are true of the case, come from the definition, and are enough to settle the verdict.
fn expect_reasons(notebook: Notebook, pressed: Example, speech: Str) {
  topic = notebook.topic
  given = items(between(speech, ", since it ", ".") else panic("he gave no reasons"))
  mentioned = notebook.wanted + [notebook.barred] + notebook.clauses.map(((_, feature)) => feature)
  reasons =
    topic.features().filter(feature => mentioned.has(feature) and given.has(fact(pressed, feature)))
  expect reasons.size == given.size

  for other in cabinets.of(topic) {
    features = pressed.features.filter(feature => reasons.has(feature))
      + other.features.filter(feature => not reasons.has(feature))
    expect notebook.admits(Example { ..other, features }) == notebook.admits(pressed)
  }
}

// He cites a ruling on the case itself, or else the closest one that goes against the definition.
fn expect_citation(notebook: Notebook, asked: Example, speech: Str) {
  topic = notebook.topic
  if notebook.rulings.get(asked.name) is some(counts) {
    expect speech.contains("But you yourself ruled that {ruling(topic, asked.name, counts)}, and")
    return
  }

  counts = not notebook.admits(asked)
  opposed = cabinets.of(topic).filter(other => notebook.rulings.get(other.name) == counts)
  for gap in 1..=2 {
    for other in opposed {
      differing = topic.features().filter(feature => fact(asked, feature) != fact(other, feature))
      if differing.size != gap { continue }

      expect between(speech, "ruled that ", ".")
        == "{ruling(topic, other.name, counts)}, and this"
          + " differs only in that it {differing.map(feature => fact(asked, feature)).join(" and ")}"
      return
    }
  }

  expect not speech.contains("ruled that")
}

// Checks his challenge, and returns the name of the example that he asks about.
fn checked_challenge(session: Session, notebook: Notebook, speech: Str) -> Text? {
  topic = notebook.topic
  cabinet = cabinets.of(topic)
  expect speech.contains("nothing left") == cabinet.all(example => notebook.fits(example))
  expect speech.count("ruled that ") == notebook.rulings.count(
    (name, counts) => speech.contains("ruled that {ruling(topic, name, counts)}")
  )

  expect session.is_over() == cabinet.all(example => notebook.fits(example))

  asked = cabinet.first_where(example => speech.ends_with("s {example.name} a {topic.name}?"))
  worst = notebook.worst(cabinet)
  is_conceded = worst is not none and worst?.name == notebook.just_ruled_on
  expect speech.ends_with("It will have to be amended.") == is_conceded
  expect asked == if is_conceded { none } else { worst }

  pressed = try worst
  expect not notebook.fits(pressed)
  expect speech.contains(if notebook.admits(pressed) { "admits it" } else { "excludes it" })
  expect_reasons(notebook, pressed, speech)
  if not is_conceded { expect_citation(notebook, pressed, speech) }
  asked?.name
}

// Types a line that gives this ruling, and returns the name of the example that he then asks about.
fn checked_ruling(
  edit session: Session,
  edit notebook: Notebook,
  line: Str,
  name: Str,
  counts: Bool,
) -> Text? {
  speech = reply_to(edit session, line)
  reaction = speech.cut('\n').0
  earlier = notebook.rulings.get(name)
  expect reaction.lower_ascii().contains(ruling(notebook.topic, name, counts).lower_ascii())
  expect reaction.starts_with("So you stand by it") == (earlier == counts)
  expect reaction.contains("after all") == (earlier == not counts)

  if earlier == not counts { notebook.wavered_on.add(name) }
  notebook.rulings[name] = counts
  notebook.just_ruled_on = name
  notebook.has_fresh_hint = false
  checked_challenge(session, notebook, speech)
}

// The same, for a definition or a clause that's already in the notebook.
fn checked_amendment(edit session: Session, edit notebook: Notebook, line: Str) -> Text? {
  speech = reply_to(edit session, line)
  expect_thesis(notebook, between(speech, "a thing is", "."))

  notebook.attempts += 1
  notebook.just_ruled_on = none
  notebook.has_fresh_hint = false
  checked_challenge(session, notebook, speech)
}

// Types "undo", and turns the notebook back to an earlier page, apart from its count of hints.
fn expect_undo(edit session: Session, edit notebook: Notebook, earlier: Notebook) {
  passages = session.respond("undo")
  expect earlier.rulings == notebook.rulings
  notebook = Notebook { ..earlier, hints: notebook.hints, has_fresh_hint: false }

  // Unlike main, these tests go on typing after the exam is over.
  pressed = notebook.worst(cabinets.of(notebook.topic)) else {
    expect passages.is_empty() and session.is_over()
    return
  }

  [:aside(undone), :aside(prompt)] = passages else panic("he didn't undo it")
  expect_thesis(notebook, between(undone, "Undone. A thing is", "."))
  expect undone.ends_with(".\nThe case at hand is {pressed.name}.")
  expect prompt.contains("Type yes, no") == (notebook.just_ruled_on != pressed.name)
}

// Any attempt but the first is an amendment that still stands, so only a ruling can be in its way.
fn expect_refused_undo(edit session: Session, notebook: Notebook) {
  reason = if notebook.attempts > 1 {
    expect notebook.just_ruled_on is not none
    "You have ruled since your last amendment, so it can't be undone."
  } else {
    "There is nothing to undo."
  }

  before = copy session
  expect session.respond("undo") == [:aside(reason)]
  expect session == before
}

// What he says after "a thing is" admits the same examples as the notebook does.
fn expect_thesis(notebook: Notebook, said: Text?) {
  topic = notebook.topic
  thesis = said else panic("he read nothing back")
  :statement(:definition(read)) = heard(topic, thesis) else panic("he can't read it")
  expect cabinets.of(topic)
    .all(example => read.admits(example.features) == notebook.admits(example))
}

// The final position has each ruling under the right heading, and the result that was earned.
fn expect_final_position(session: Session, notebook: Notebook) {
  topic = notebook.topic
  cabinet = cabinets.of(topic)
  printed = session.transcript()
    .filter_map(passage => if passage is :narration(text) { text + "\n\n" } else { none })
    .join("")
  expect_thesis(notebook, between(printed, "student holds that a thing is", "."))
  expect between(printed, "After ", " attempts")
    == if notebook.attempts > 1 { "{notebook.attempts}" } else { none }

  for (heading, agrees) in [("has granted:", true), ("to the examiner's face:", false)] {
    var listed = ""
    for example in cabinet {
      counts = notebook.rulings.get(example.name) else continue
      if (counts == example.counts) == agrees {
        listed += "\n* {ruling(topic, example.name, counts)}."
      }
    }

    expect (between(printed, heading, "\n\n") else "").lower_ascii() == listed.lower_ascii()
  }

  wavered = between(printed, "ruled both ways on ", ".\n") else ""
  names = cabinet.map(example => example.name).filter(name => notebook.wavered_on.has(name))
  expect items(wavered) == items(names.join(", "))

  expect printed.contains("hint") == (notebook.hints > 0)
  took = if notebook.hints == 1 { "1 hint" } else { "{notebook.hints} hints" }
  expect printed.contains("\n\nThe student took {took}.\n\nResult: ") == (notebook.hints > 0)

  bullets = cabinet.count(example => notebook.rulings.get(example.name) == not example.counts)
  expect printed.contains(
    if notebook.worst(cabinet) is some(worst) {
      "Result: adjourned. The definition has still to deal with {worst.name}."
    } else if bullets == 0 {
      "Result: passed with distinction."
    } else {
      "Result: passed, with {bullets} bullet"
    }
  )
}

// The `position` command gives the definition, and then each ruling in the cabinet's order.
fn expect_review(edit session: Session, notebook: Notebook) {
  [:aside(review)] = session.respond("position") else panic("there was no review")
  topic = notebook.topic
  expect_thesis(notebook, between(review, "A thing is", "."))

  ruled = cabinets.of(topic).filter_map(example => {
    "* {ruling(topic, example.name, try notebook.rulings.get(example.name))}".lower_ascii()
  })

  expect review.lines()[1..].map(line => line.cut_text(". It ").0.lower_ascii()) == ruled
}

fn expect_agreement(topic: Topic, steps: [Step]) {
  cabinet = cabinets.of(topic)
  known = topic.features()
  var session = Session.new(topic)
  var notebook = Notebook { topic, wanted: [known[0]], barred: known[1] }
  var asked = checked_amendment(edit session, edit notebook, notebook.definition())

  // This is what stood before each amendment since the last ruling.
  var undoable = List<(Notebook, Text?)>()
  for step in steps {
    before = (notebook, asked)
    match step {
      :define(first, second, barred) => {
        notebook.wanted = [first, second].map(at => pick(known, at))
        notebook.barred = pick(known, barred)
        notebook.clauses = []
        asked = checked_amendment(edit session, edit notebook, notebook.definition())
      }
      :add(link, at) => {
        feature = pick(known, at)
        notebook.clauses.push((link, feature))
        line = "{link.word} {feature.present}"
        if notebook.levels() <= 100 {
          asked = checked_amendment(edit session, edit notebook, line)
        } else {
          _ = notebook.clauses.pop()
          expect_refusal(edit session, line)
        }
      }
      :answer(counts) => {
        line = if counts { "yes" } else { "no" }
        if asked is some(name) {
          asked = checked_ruling(edit session, edit notebook, line, name, counts)
        } else {
          expect_refusal(edit session, line)
        }
      }
      :rule(at, counts) => {
        name = pick(cabinet, at).name
        line = ruling(topic, name, counts)
        asked = checked_ruling(edit session, edit notebook, line, name, counts)
      }
      :reverse => if notebook.under_discussion(cabinet) is some(name) {
        counts = notebook.rulings.get(name) == false
        asked = checked_ruling(edit session, edit notebook, "reverse", name, counts)
      } else {
        expect_refusal(edit session, "reverse")
      }
      :mumble => expect_refusal(edit session, "yes and no")
      :hint => if session.respond("hint") is [:hint(_, _)] {
        if not notebook.has_fresh_hint { notebook.hints += 1 }
        notebook.has_fresh_hint = true
      }
      :undo => if undoable.pop() is some((earlier, question)) {
        expect_undo(edit session, edit notebook, earlier)
        asked = question
      } else {
        expect_refused_undo(edit session, notebook)
      }
    }

    if notebook.attempts > before.0.attempts { undoable.push(before) }
    if notebook.just_ruled_on is not none { undoable.clear() }
  }

  expect_review(edit session, notebook)
  expect_final_position(session, notebook)

  printed = session.transcript().map(passage => passage.layout()).join("").lower_ascii()
  expect Set.of(printed.lines().filter(line => line.starts_with("* ")).map(line => "{line}"))
    == Set.of(
      notebook.rulings.map((name, counts) => "* {ruling(topic, name, counts).lower_ascii()}.")
    )
}

test "all that he says agrees with the student's notebook" (topic: Topic, steps: List<Step>) {
  expect_agreement(topic, steps)
}

test "he and the notebook agree on which clause is one too deep" {
  links = each([Link.instead, :also], [Link.also, :instead])
  first = each(Step.mumble, Step.add(:barring, 2), Step.define(0, 2, 1))
  expect_agreement(:chair, [first] + List.filled_by(101, at => Step.add(links[at % 2], 0)))
}

test "a hint counts again only after a definition, a ruling or an undo" {
  between = each(Step.mumble, Step.reverse, Step.add(:also, 0), Step.answer(false), Step.undo)
  expect_agreement(:chair, [Step.hint, :hint, between, :hint, :reverse, :hint, :hint])
  expect_agreement(:chair, [Step.hint, between, :undo, :hint, between, :hint, :undo, :hint])
}

test "he and the notebook agree on an undo after any three amendments, rulings and undos" {
  steps = [Step.add(:also, 2), :answer(false), :reverse, :undo]
  expect_agreement(:chair, [each(steps), each(steps), each(steps), :undo])
}

// Drawn steps seldom finish an exam. This student bites every bullet, some after conceding first.
test "a finished sitting agrees with the notebook too" (
  topic: Topic,
  draws: [u8; 3],
  wavers: List<Bool>,
) {
  known = topic.features()
  drawn = draws.map(draw => pick(known, draw))
  var session = Session.new(topic)
  var notebook = Notebook { topic, wanted: drawn[..2], barred: drawn[2] }
  _ = checked_amendment(edit session, edit notebook, notebook.definition())
  while notebook.worst(cabinets.of(topic)) is some(Example { name, counts, .. }) {
    (concession, defiance) = if counts { ("yes", "no") } else { ("no", "yes") }
    if wavers.get(notebook.rulings.size) == true {
      _ = checked_ruling(edit session, edit notebook, concession, name, counts)
      _ = checked_ruling(edit session, edit notebook, "reverse", name, not counts)
    } else {
      _ = checked_ruling(edit session, edit notebook, defiance, name, not counts)
    }
  }

  expect_final_position(session, notebook)
}
