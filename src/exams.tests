import ./cabinets
import ./features { Topic }
import ./helpers { defined, heard, named, pick }

fn begin(line: Str) -> Exam { Exam.new(cabinets.of(:sandwich), defined(line)) }

test "an amendment concedes nothing" {
  var exam = begin("edible")
  _ = exam.hear(:definition(defined("bread")))
  expect exam.position.rulings.is_empty()
}

test "after a concession, yes and no aren't rulings until he asks again" {
  var exam = begin("edible")
  soup = named("a bowl of soup")
  expect exam.hear(:answer(false)) == :rule(soup, false)
  expect exam.objection() == soup
  expect exam.hear(:answer(each(true, false))) is none

  _ = exam.hear(:definition(defined("hot")))
  expect exam.hear(:answer(true)) == :rule(soup, true)
}

test "a reversal needs a ruling that's under discussion" {
  var exam = begin("edible")
  soup = named("a bowl of soup")
  expect exam.hear(:reversal) is none
  _ = exam.hear(:answer(true))
  expect exam.hear(:reversal) == :rule(soup, false)

  _ = exam.hear(:definition(defined("bread")))
  expect exam.hear(:reversal) is none

  _ = exam.hear(:definition(defined("hot")))
  _ = exam.hear(:ruling(named("a taco"), true))
  expect exam.hear(:reversal) == :rule(soup, true)
}

test "a student who bites every bullet is never asked twice" (
  topic: Topic,
  definition: Definition,
) {
  var exam = Exam.new(cabinets.of(topic), definition)
  while exam.question() is some(asked) {
    expect exam.position.ruling(asked) is none
    _ = exam.hear(:answer(not asked.counts))
  }

  expect exam.objection() is none
}

test "whatever has been ruled, some definition ends the exam" (
  topic: Topic,
  rulings: List<(u8, Bool)>,
) {
  cabinet = cabinets.of(topic)
  var exam = Exam.new(cabinet, :has(topic.features()[0]))
  for (at, counts) in rulings { _ = exam.hear(:ruling(pick(cabinet, at), counts)) }

  var portraits = List<Definition>()
  for example in cabinet.filter(example => exam.position.ruling(example) else example.counts) {
    portraits.push(:all_of(topic.features().map(feature => {
      if example.features.has(feature) { Definition.has(feature) } else { :negated(:has(feature)) }
    })))
  }

  _ = exam.hear(:definition(:any_of(portraits)))
  expect exam.objection() is none

  // It can be typed, too. With nothing to portray, a contradiction does the job.
  feature = topic.features()[0]
  line = if portraits.is_empty() {
    "{feature.present} and {feature.absent}"
  } else {
    exam.position.definition.wording()
  }

  :statement(typed) = heard(topic, line) else panic("he refused it")
  expect exam.hear(typed) is some(:define(_))
  expect exam.objection() is none
}

fn expect_nothing_to_undo(edit exam: Exam) {
  before = copy exam
  expect not exam.undo()
  expect exam == before
}

test "amendments are undone one at a time, as far as the first definition" {
  var exam = begin("bread and hot"), earlier = List<Exam>()
  for amendment in [
    Statement.extension(:exception, defined("sweet")),
    :drop(:hot),
    :definition(defined("meat")),
    :definition(defined("meat")),
  ] {
    earlier.push(exam)
    expect exam.hear(amendment) is some(:define(_))
  }

  for before in reverse earlier {
    expect exam.undo()
    expect exam == before
  }

  expect_nothing_to_undo(edit exam)
}

test "an undo goes back as far as a ruling, and never past it" {
  var exam = begin("edible")
  _ = exam.hear(:answer(false))
  _ = exam.hear(:definition(defined("hot")))
  ruling =
    each(Statement.ruling(named("a taco"), true), Statement.answer(false), Statement.reversal)
  expect exam.hear(ruling) is some(:rule(_, _))

  before = copy exam
  _ = exam.hear(:definition(defined("bread")))
  expect exam.undo()
  expect exam == before
  expect_nothing_to_undo(edit exam)
}
