// Help for the player, outside the dialogue.
import printf
import ./english { capitalized, facts, thesis, verdict }
import ./examples { Example }
import ./exams { Exam, Statement }
import ./features { Topic }
import ./hints { Hint }
import ./inputs { Confusion }

pub fn features(topic: Topic) -> Text {
  "You may say whether a thing {topic.features().map(feature => feature.present).join(", ")}."
}

table sample_definition(topic: Topic) -> Str {
  :sandwich => "bread and (meat or cheese) unless sweet"
  :chair    => "legs and (wooden or padded) unless wheels"
  :pet      => "animal and (furry or named) unless it has a job"
}

pub fn how_to_define(topic: Topic) -> Text {
  "Type a definition that joins features by and, or, not and unless, such as:\n"
    + "{sample_definition(topic)}\nOr type help."
}

pub fn help(topic: Topic) -> Text {
  [
    "A definition replaces your last one, as in:\n{sample_definition(topic)}",
    "and ..., or ..., unless ...: add to your definition.",
    "drop FEATURE: take a feature out of your definition.",
    "hint: get a repair for the case at hand.",
    "undo: take back your last amendment.",
    "yes, no: rule on the case that he has asked about.",
    "NAME is (or is not) a {topic.name}: rule on any case by name.",
    "reverse: turn the ruling under discussion into its opposite.",
    "features: list what a definition can mention.",
    "position: see your definition and your rulings.",
    "quit: leave, and get the printed dialogue.",
  ].join("\n")
}

// Describes the case at hand, and says what the student can do about it.
pub fn prompt(exam: Exam) -> Text? {
  raised = try exam.objection()
  choices = if exam.question() is none {
    "Type a new definition, add to it (and ..., or ..., unless ...), or type drop FEATURE, hint or"
      + " reverse."
  } else {
    "Type yes, no, or a new definition."
  }

  "It {facts(raised, raised.features)}.\n{choices}"
}

pub fn explain(confusion: Confusion) -> Text {
  match confusion {
    :qualified_answer => "One thing at a time: type just yes, just no, or just a definition."
    :unknown_example => "He has no example by that name. Call it exactly what he called it."
    :not_one_feature => "Name one feature to drop."
    :bad_definition(:unknown_word(word)) =>
      "He doesn't know the word \"{printf.replace_control_chars(word)}\". Type features for a list."
    :bad_definition(:optional_feature) =>
      `Is that required? Say "must" or "must not", or leave it out.`
    :bad_definition(:unclear_human) => `Who is the human? Say "is human" or "has an owner".`
    :bad_definition(:lone_either) =>
      `Which "or" goes with that "either"? Put each side in brackets.`
    :bad_definition(:missing_feature) =>
      "A feature is missing from that definition. Type features for a list."
    :bad_definition(:unmatched_bracket) => "One of those brackets has no partner."
    :bad_definition(:too_deep) => "That is nested too deeply, even for a philosopher."
  }
}

// Why the exam had no place for a statement that he understood.
pub fn refusal(statement: Statement, exam: Exam) -> Text {
  match statement {
    :definition(_) | :extension(_, _) => explain(:bad_definition(:too_deep))
    :drop(feature) => if exam.position.definition.mentions(feature) {
      "That would leave nothing. Type a new definition."
    } else {
      "Your definition doesn't mention that."
    }
    :reversal => "No ruling of yours is under discussion."
    :answer(_) | :ruling(_, _) =>
      "You have ruled already. Amend your definition, or type reverse to change your ruling."
  }
}

pub const no_position = "You have no position yet."
pub const no_small_repair = "No small repair will do. Type a new definition."
pub const nothing_to_undo = "There is nothing to undo."

// Why the exam refused an undo. Only a ruling can keep an amendment on the record.
pub fn undo_refusal(exam: Exam) -> Text {
  if exam.is_amended() {
    "You have ruled since your last amendment, so it can't be undone."
  } else {
    nothing_to_undo
  }
}

pub fn undone(topic: Topic, exam: Exam, raised: Example) -> Text {
  "Undone. {current_definition(topic, exam)}\nThe case at hand is {raised.name}."
}

pub fn effect(hint: Hint) -> Text {
  settled = if hint.conflicts == 1 {
    "the last case"
  } else {
    "{hint.settled} of the {hint.conflicts} cases"
  }

  "That would settle {settled} against you."
}

// Lists each ruling with its example's features, which is what an amendment has to work with.
pub fn position(topic: Topic, begun: Exam?) -> Text {
  exam = begun else return no_position
  var lines: List<Text> = [current_definition(topic, exam)]
  for ruling in exam.position.rulings_on(exam.cabinet) {
    ruled = capitalized(verdict(topic, ruling.example, ruling.counts))
    lines.push("* {ruled}. It {facts(ruling.example, ruling.example.features)}.")
  }

  lines.join("\n")
}

fn current_definition(topic: Topic, exam: Exam) -> Text {
  "{capitalized(thesis(topic, exam.position.definition))}."
}
