import ./exams { Statement }
import ./helpers { defined, named, short_exam }

fn say(edit exam: Exam, statement: Statement) -> Text {
  before = copy exam.position
  move = exam.hear(statement) else panic("he wasn't listening")
  reply(:sandwich, before, move, exam)
}

test "he reads a definition back, and says why it gets a case wrong" {
  expect first_reply(:sandwich, short_exam("bun and filling"))
    == "So a thing is a sandwich when it has a bun and has a filling.\n"
      + "I have here a ham sandwich. Bread, ham, bread. It was to have been my lunch."
      + " Your definition excludes it, since it has no bun. Is a ham sandwich a sandwich?"
}

test "a concession calls for an amendment, and is held against later ones" {
  var exam = short_exam("filling")
  expect say(edit exam, :answer(false))
    == "I am relieved to hear it. A mattress is not a sandwich.\n"
      + "Yet your definition admits it, since it has a filling. It will have to be amended."
  expect say(edit exam, :definition(defined("bread"))).ends_with("Is a taco a sandwich?")
  expect say(edit exam, :definition(defined("filling")))
    == "You have tried that already, but as you wish: a thing is a sandwich when it has a filling.\n"
      + "But you yourself ruled that a mattress is not a sandwich, and your definition admits it,"
      + " since it has a filling. I ask again: is a mattress a sandwich?"
  expect say(edit exam, :answer(false)).starts_with("So you stand by it: a mattress is not a")
  expect say(edit exam, :reversal).starts_with("So a mattress is a sandwich after all.")
}

test "he notices an amendment that misses the point" {
  var exam = short_exam("filling")
  expect say(edit exam, :definition(defined("cold")))
    .contains("That does not dispose of a mattress.")
}

test "he accepts a bitten bullet, and admits when he has nothing left" {
  var exam = short_exam("filling")
  absurd = say(edit exam, :answer(true))
  expect absurd.starts_with("A mattress is a sandwich. You said it without blinking.")
  expect not absurd.contains("nothing left")

  arguable = say(edit exam, :answer(true))
  expect arguable.starts_with("A taco is a sandwich. A professorship")
  expect arguable.ends_with("I have nothing left.")
}

test "he uses a ruling as a precedent for a lookalike" {
  var exam = Exam.new([named("a meatball sub"), named("a hot dog")], defined("not cheese"))
  expect say(edit exam, :answer(false)).ends_with(
    "And you ruled that a meatball sub is not a sandwich, and this differs only in that it has no"
      + " cheese. Is a hot dog a sandwich?"
  )
}

test "he notices an amendment that makes things worse" {
  var exam = short_exam("bread")
  expect say(edit exam, :definition(defined("filling"))).contains("Your last one did not.")
  expect not say(edit exam, :answer(true)).contains("Your last one did not.")
}
