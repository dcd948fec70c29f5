// What the examiner says. He decides nothing here, and takes every fact from the exam's record.
import ./definitions { Definition }
import ./english { capitalized, facts, thesis, verdict }
import ./examples { Example }
import ./exams { Exam, Move }
import ./features { Topic }
import ./positions { Position }

// From this certainty up, he finds disagreement absurd and not just mistaken.
const beyond_dispute = 5

const introductions: List<Text> = [
  "Consider",
  "I have here",
  "Let me show you",
  "From the next drawer I take",
  "I wonder whether you have met",
]

const on_amendment: List<Text> = [
  "An amendment.",
  "Very well, we begin again.",
  "The creature grows another leg.",
  "Ingenious.",
  "I shall need a fresh page.",
]

const on_agreement: List<Text> = ["Quite so.", "I am relieved to hear it.", "There we agree."]

const on_dissent: List<Text> = [
  "I think otherwise, but respectable people have said it.",
  "That is not my view, but it is your examination.",
  "A professorship has been lost over less. Still, it stands.",
]

const on_absurdity: List<Text> = [
  "I am writing that down in ink.",
  "You said it without blinking. The Stoics would have admired you.",
  "I have examined for forty years, and that is new.",
  "I shall read that out at dinner.",
  "It is a heavy price, but I see that you mean to pay it.",
]

pub const on_silence = "No definition at all. It is the one position that I have never refuted."

// He varies his words by the length of the record, so the same exam always reads the same.
fn vary(choices: [Text], moves: [Move]) -> Text {
  require not choices.is_empty()

  choices[moves.size % choices.size]
}

pub fn opening(topic: Topic) -> Text {
  "Come in, and mind the cabinet. There is only one question, and a child could answer it."
    + " What makes something a {topic.name}?"
}

pub fn first_reply(topic: Topic, exam: Exam) -> Text {
  "So {thesis(topic, exam.position.definition)}.\n{challenge(topic, exam, none)}"
}

// His reply to the move that took the exam from `before` to where it is now.
pub fn reply(topic: Topic, before: Position, move: Move, exam: Exam) -> Text {
  past = exam.moves[..exam.moves.size - 1]
  reaction = match move {
    :define(definition) => on_definition(topic, past, definition)
    :rule(example, counts) => on_ruling(topic, before, past, example, counts)
  }

  "{reaction}\n{challenge(topic, exam, before)}"
}

fn on_definition(topic: Topic, past: [Move], definition: Definition) -> Text {
  if past.has(:define(definition)) {
    "You have tried that already, but as you wish: {thesis(topic, definition)}."
  } else {
    "{vary(on_amendment, past)} Now {thesis(topic, definition)}."
  }
}

fn on_ruling(topic: Topic, before: Position, past: [Move], example: Example, counts: Bool) -> Text {
  ruling = verdict(topic, example, counts)
  if before.ruling(example) is some(earlier) {
    if earlier == counts { return "So you stand by it: {ruling}." }
    return "So {ruling} after all. I shall cross out your old ruling, but legibly."
  }

  if counts == example.counts { return "{vary(on_agreement, past)} {capitalized(ruling)}." }

  remarks = if example.certainty >= beyond_dispute { on_absurdity } else { on_dissent }
  "{capitalized(ruling)}. {vary(remarks, past)}"
}

fn challenge(topic: Topic, exam: Exam, before: read Position?) -> Text {
  raised = exam.objection()
    else return "Then what about... no. Or... no. Your definition fits every ruling that you have given,"
      + " and every other example in my cabinet. I have nothing left."

  complaint = treatment(exam, raised)
  question = "{raised.name} a {topic.name}?"
  if exam.question() is none {
    return "Yet your definition {complaint}. It will have to be amended."
  }

  if exam.position.ruling(raised) is some(ruled) {
    return "But you yourself ruled that {verdict(topic, raised, ruled)}, and your definition"
      + " {complaint}. I ask again: is {question}"
  }

  introduction = if before is some(earlier) and earlier.most_embarrassing(exam.cabinet) == raised {
    "That does not dispose of {raised.name}."
  } else {
    "{vary(introductions, exam.moves)} {raised.name}. {raised.description}"
  }

  "{introduction} Your definition {complaint}.{reminders(topic, exam, before, raised)} Is {question}"
}

// What he can bring up from earlier in the exam. Each sentence starts with a space.
fn reminders(topic: Topic, exam: Exam, before: read Position?, raised: Example) -> Text {
  var text = ""
  if before is some(earlier) and earlier.admits(raised) != exam.position.admits(raised) {
    text.add(" Your last one did not.")
  }

  if exam.position.precedent(exam.cabinet, raised) is some(cited) {
    text.add(" And you ruled that {verdict(topic, cited.example, cited.counts)}, and this differs")
    text.add(" only in that it {facts(raised, raised.differences(cited.example))}.")
  }

  text
}

// Gives "excludes it, since it has no bread".
fn treatment(exam: Exam, example: Example) -> Text {
  verb = if exam.position.admits(example) { "admits" } else { "excludes" }
  reasons = exam.position.definition.deciding_features(example.features)
  "{verb} it, since it {facts(example, reasons)}"
}
