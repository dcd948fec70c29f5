import ./helpers { defined, short_exam }

fn printed(exam: Exam) -> Text {
  final_position(:sandwich, exam, hints: 0).map(passage => passage.layout()).join("")
}

test "a case that was never ruled on isn't a concession" {
  expect printed(short_exam("filling")) == """
    THE FINAL POSITION
    ------------------
    The student holds that a thing is a sandwich when it has a filling.
    Result: adjourned. The definition has still to deal with a mattress.

    """
}

test "only the last ruling on a case stands, but he remembers the change" {
  var exam = short_exam("filling")
  _ = exam.hear(:answer(true))
  _ = exam.hear(:reversal)
  _ = exam.hear(:definition(defined("bread")))
  _ = exam.hear(:answer(true))
  expect printed(exam) == """
    THE FINAL POSITION
    ------------------
    The student came in holding that a thing is a sandwich when it has a filling.
    After 2 attempts, the student holds that a thing is a sandwich when it has
    bread.
    The student has granted:
    * A mattress is not a sandwich.
    The student maintains, to the examiner's face:
    * A taco is a sandwich.
    The student has ruled both ways on a mattress.
    Result: passed, with 1 bullet bitten.

    """
}

expect printed(short_exam("two pieces")).contains("passed with distinction")
