import ./examples { Example }
import ./features { Feature }
import ./helpers { expect_refusal, pick, reply_to }

type Turn = define(u8) | answer(Bool)

// Each definition is one feature, so that it's plain when one is repeated and what it admits.
test "he remembers truly what each of them has said" (topic: Topic, turns: List<Turn>) {
  cabinet = cabinets.of(topic)
  known = topic.features()
  var session = Session.new(topic), dialogue: List<Passage> = [session.opening()[0]]
  var tried = List<Feature>(), pressed: Example? = none, is_asking = false
  for turn in [Turn.define(0)] + turns {
    if turn is :answer(_) and not is_asking { continue }

    line: Text = match turn {
      :define(draw) => {
        tried.push(pick(known, draw))
        "It {tried[tried.size - 1].present}."
      }
      :answer(counts) => if counts { "Yes." } else { "No." }
    }

    speech = reply_to(edit session, line)
    dialogue += [:student(line), :examiner(speech)]

    (earlier, latest) = (tried[..tried.size - 1], tried[tried.size - 1])
    expect speech.contains("tried that already") == (turn is :define(_) and earlier.has(latest))

    asked = cabinet.first_where(example => speech.ends_with("s {example.name} a {topic.name}?"))
    is_asking = asked is not none
    raised = asked else continue
    if not speech.contains("you yourself ruled") {
      replaced = if turn is :define(_) { earlier.last() else latest } else { latest }
      expect speech.contains("Your last one did not")
        == (raised.features.has(replaced) != raised.features.has(latest))
      expect speech.contains("does not dispose of") == (asked == pressed)
    }

    pressed = asked
  }

  printed = session.transcript()
  expect printed.filter(passage => passage is :examiner(_) | :student(_)) == dialogue

  opening = "The student came in holding that a thing is a {topic.name} when it {known[0].present}."
  expect printed.any(passage => passage is :narration(text) and text.starts_with(opening))
    == (tried.size > 1)
}

test "the dialogue has my own words for an answer that's a sentence, and otherwise yes or no" {
  (line, printed) = each(
    ("it isn't", "It isn't."),
    ("yes, it's a chair!", "Yes, it's a chair!"),
    ("n", "No."),
    ("Of course!", "Yes."),
    ("certainly not", "No."),
  )
  var session = Session.new(:chair)
  _ = reply_to(edit session, "four legs and a back")
  _ = reply_to(edit session, line)
  expect session.transcript().last_where(passage => passage is :student(_)) == :student(printed)
}

test "no line makes him panic" (topic: Topic, lines: List<Text>) {
  var session = Session.new(topic)
  for line in lines { _ = session.respond(line).map(passage => passage.layout()) }
  expect not session.transcript().is_empty()
}

test "he answers a drop just as he would what's left" (topic: Topic, draws: List<u8>) {
  known = topic.features()
  named = known[..7].map(feature => feature.present)
  first = "{named[0]} and ({named[1]} or not ({named[2]} and {named[0]}))"
    + " unless {named[3]} or ({named[4]} unless {named[5]})"
  var dropper = Session.new(topic), typist = Session.new(topic)
  expect dropper.respond(first) == typist.respond(first)
  for draw in draws {
    if draw % 8 == 7 {
      expect dropper.respond("no") == typist.respond("no")
      continue
    }

    feature = known[draw % 8]
    line = "Drop \"{feature.absent}\"."
    before = dropper.exam?.position.definition else panic("he has a definition")
    if before.mentions(feature) and before.without(feature) is some(left) {
      expect dropper.respond(line) == typist.respond(left.wording())
      expect dropper.dialogue[dropper.dialogue.size - 2] == :student(line)
    } else {
      expect_refusal(edit dropper, line)
    }
  }

  expect dropper.transcript().filter(passage => passage is not :student(_))
    == typist.transcript().filter(passage => passage is not :student(_))
}

test "once slips are undone, the exam goes on as if they had never been typed" (
  topic: Topic,
  turns: List<(u8, u8)>,
) {
  named = topic.features()[..3].map(feature => feature.present)
  amendments = ["it", "and it", "or it", "unless it", "drop"].flat_map(
    opening => named.map(name => "{opening} {name}")
  )
  lines = amendments + ["yes", "no", "no", "no", "reverse", "position", "undo"]

  var clumsy = Session.new(topic), careful = Session.new(topic)
  expect clumsy.respond(amendments[0]) == careful.respond(amendments[0])
  for (slips, draw) in turns {
    var accepted = 0
    for slip in 0..Int(slips) % 4 {
      line = amendments[(Int(slips) + slip) % amendments.size]
      if clumsy.respond(line) is [:examiner(_), ..] { accepted += 1 }
    }

    for _ in 0..accepted { _ = clumsy.respond("undo") }

    line = pick(lines, draw)
    expect clumsy.respond(line) == careful.respond(line)
  }

  expect clumsy.transcript() == careful.transcript()
}
