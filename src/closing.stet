// The position that the student has been driven to.
import ./english { capitalized, listed, thesis, verdict }
import ./examples { Example }
import ./exams { Exam }
import ./features { Topic }
import ./page { Passage }
import ./positions { Ruling }

pub fn final_position(topic: Topic, exam: Exam, hints: Int) -> List<Passage> {
  claim every passage in result { passage is :heading(_) | :narration(_) }

  var paragraphs: List<Text> = [journey(topic, exam)]
  rulings = exam.position.rulings_on(exam.cabinet)
  agreed = rulings.filter(ruling => ruling.counts == ruling.example.counts)
  if not agreed.is_empty() {
    paragraphs.push("The student has granted:\n{itemized(topic, agreed)}")
  }

  disputed = rulings.filter(ruling => ruling.counts != ruling.example.counts)
  if not disputed.is_empty() {
    paragraphs.push("The student maintains, to the examiner's face:\n{itemized(topic, disputed)}")
  }

  wavered = exam.cabinet.filter(example => was_ruled_both_ways(exam, example))
  if not wavered.is_empty() {
    paragraphs.push(
      "The student has ruled both ways on {listed(wavered.map(example => example.name))}."
    )
  }

  if hints > 0 {
    paragraphs.push("The student took {hints} {if hints == 1 { "hint" } else { "hints" }}.")
  }

  paragraphs.push(outcome(exam, disputed.size))
  [Passage.heading("THE FINAL POSITION")] + paragraphs.map(text => Passage.narration(text))
}

fn journey(topic: Topic, exam: Exam) -> Text {
  offered =
    exam.moves.filter_map(move => if move is :define(definition) { definition } else { none })
  now = thesis(topic, exam.position.definition)
  if offered.size == 1 { return "The student holds that {now}." }

  "The student came in holding that {thesis(topic, offered[0])}.\n"
    + "After {offered.size} attempts, the student holds that {now}."
}

fn itemized(topic: Topic, rulings: [Ruling]) -> Text {
  rulings
    .map(ruling => "* {capitalized(verdict(topic, ruling.example, ruling.counts))}.")
    .join("\n")
}

fn was_ruled_both_ways(exam: Exam, example: Example) -> Bool {
  exam.moves.has(:rule(example, true)) and exam.moves.has(:rule(example, false))
}

fn outcome(exam: Exam, bullets: Size) -> Text {
  if exam.objection() is some(raised) {
    return "Result: adjourned. The definition has still to deal with {raised.name}."
  }

  bitten = "{bullets.with_noun("bullet", "bullets")} bitten"
  match bullets {
    0 => "Result: passed with distinction. The examiner is ordering a larger cabinet."
    1..=4 => "Result: passed, with {bitten}."
    else => "Result: passed, with {bitten}. The position is perfectly consistent, and nobody else"
      + " will ever hold it. A career in philosophy is indicated."
  }
}
