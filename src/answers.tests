// How he tells an answer from a ruling on a named example, from a reason and from a definition.
import ./cabinets
import ./definitions { Definition }
import ./features { Feature }
import ./helpers { defined, heard, named, pick, reply_to }
import ./readings/meanings { Said, expect_definition, plain_names }
import ./sessions { Session }

// Answers and rulings

test "yes and no can be said in several ways" {
  for line in ["yes", " Y ", "Of course!", "it is", "Yes, it's a sandwich."] {
    expect heard(:sandwich, line) == :statement(:answer(true))
  }

  for line in ["no", "N", "of course not", "it isn't", "No it is not a sandwich"] {
    expect heard(:sandwich, line) == :statement(:answer(false))
  }
}

test "every example can be ruled on by name" {
  topic = each(Topic.all)
  for example in cabinets.of(topic) {
    expect heard(topic, "{example.name} is a {topic.name}") == :statement(:ruling(example, true))
    expect heard(topic, "No, {example.name} isn't a {topic.name}.")
      == :statement(:ruling(example, false))
  }
}

expect heard(:sandwich, "the hot dog is") == :statement(:ruling(named("a hot dog"), true))

test "a question, a hedge or a muddle is never a ruling" {
  for line in [
    "yes?", "yes and no", "yes it is not", "no it is", "no it has no bread", "No. Bread",
  ] {
    expect heard(:sandwich, line) == :unclear(:qualified_answer)
  }

  for line in ["I doubt that a taco is a sandwich", "cheese is a sandwich"] {
    expect heard(:sandwich, line) == :unclear(:unknown_example)
  }

  for line in ["a taco is a sandwich?", "is a taco a sandwich"] {
    expect heard(:sandwich, line) == :unclear(:bad_definition(:unknown_word("taco")))
  }
}

test "an unfinished sentence isn't a ruling" {
  expect heard(:sandwich, each("it is a", "It's not the...", "a hot dog is an")) is :unclear(_)
}

test "a ruling that's cut short counts only if what's left is a whole verdict" {
  topic = each(Topic.all)
  for subject in cabinets.of(topic).map(example => example.name) + ["it"] {
    for verdict in ["is a", "is the", "is not a", "isn't an"] {
      var line = ""
      for word in "{subject} {verdict} {topic.name}".words() {
        line += " {word}"
        is_whole = word is "is" | "not" | "isn't" or line.ends_with("{verdict} {topic.name}")
        expect (heard(topic, line) is :statement(:answer(_) | :ruling(_, _))) == is_whole
      }
    }
  }
}

test "a definition may look like an answer or a ruling" {
  expect heard(:sandwich, "no bread") == :statement(:definition(defined("not bread")))
  expect heard(:sandwich, "Anything with bread is a sandwich")
    == :statement(:definition(defined("bread")))
  expect heard(:sandwich, "anything sweet is not a sandwich") == :unclear(:unknown_example)
}

test "a yes or a no may open a ruling on an unknown example, and a verdict may not" {
  expect heard(:sandwich, "Yes, pizza is a sandwich") == :unclear(:unknown_example)
  expect heard(:sandwich, "No, pizza is not a sandwich") == :unclear(:unknown_example)
  expect heard(:sandwich, "No, pizza is a sandwich") == :unclear(:qualified_answer)
  expect heard(:sandwich, "It is, pizza is a sandwich") == :unclear(:qualified_answer)
}

// A reason after "no"

test "a no that comes with its reason isn't a new definition" {
  line = each("no its not bread", "no (it has no bread)", "no - has no bread", "No - sweet")
  expect heard(:sandwich, line) == :unclear(:qualified_answer)
}

test "an opening no starts a definition only if a feature comes straight after it" (
  topic: Topic,
  draws: [u8; 2],
) {
  Said { text, meant } = pick(plain_names(topic), draws[0])
  for line in ["no {text}", "No-{text}", "no ({text})"] {
    expect_definition(topic, line, :negated(meant))
  }

  feature = pick(topic.features(), draws[1])
  var reasons = "its/its not/the/is/has/has no/no/not/lacks/without/unless/and/must be".split('/')
    .map(start => "{start} {text}")
  reasons += ["it {feature.present}", "it {feature.absent}", feature.absent]
  for reason in reasons {
    for line in ["no {reason}", "no ({reason})"] {
      expect heard(topic, line) == :unclear(:qualified_answer)
    }
  }

  for pause in [", ", ". ", ": ", " - ", "- ", " -", "--", "\t-- "] {
    for reason in reasons + [text] {
      expect heard(topic, "No{pause}{reason}") == :unclear(:qualified_answer)
    }
  }
}

// A reason after a verdict

// Every way to word a verdict.
fn verdicts(topic: Topic) -> List<Text> {
  openings = "it is/It's/its/That is/that’s/it is not/It isn't/it's not/Its not/that  is\tnot"
    + "/That isn’t/that's not"
  openings.split('/').list().flat_map(opening => ["{opening}", "{opening} a {topic.name}"])
}

const pauses = [". ", ",", ": ", " ; ", "! ", "... ", " - ", "- ", " -", "--", "\t-- "]

test "a verdict with any reason after it is refused, and changes nothing" (
  topic: Topic,
  has_begun: Bool,
  draws: [u8; 2],
) {
  known = topic.features()
  feature = pick(known, draws[0])
  verdict = pick(verdicts(topic), draws[1])
  var session = Session.new(topic)
  if has_begun { _ = reply_to(edit session, known[0].present) }

  // Some of these would make a definition, and the others would each get a refusal of their own.
  reasons = "{feature.present}/{feature.absent}/not {feature.present}/unless {feature.present}"
    + "/neighs/is a {topic.name}/can be/either {feature.present}/with a person/and/{feature.absent})"
  var lines = List<Text>()
  for reason in reasons.split('/') {
    for pause in pauses {
      lines += ["{verdict}{pause}{reason}", "\"{verdict}{pause}{reason}\""]
    }

    for subject in ["it", "it's", "its", "You"] {
      for gap in [" ", " (", "((", "-"] { lines.push("{verdict}{gap}{subject} {reason}") }
      lines.push("{verdict} ({subject} {reason})")
    }
  }

  before = copy session
  for line in lines {
    expect session.respond(line)
      == [:aside("One thing at a time: type just yes, just no, or just a definition.")]
  }

  expect session == before
}

test "a definition may open with a verdict's words, if it runs straight on" {
  // He refuses "its human", by the rule on who the human is.
  feature = each(Feature.all.filter(known => known is not :human))
  topic = feature.topic
  name = feature.synonyms.cut('/').0
  for verdict in verdicts(topic) {
    is_denied = verdict.contains("not") or verdict.contains("isn")
    names_topic = verdict.ends_with(topic.name)
    if is_denied and names_topic { continue }  // No definition opens with "it is not a chair".

    meant: Definition = if is_denied { :negated(:has(feature)) } else { :has(feature) }
    var endings: List<Text> = [" {name}", "-{name}", " ({name})", " {name}.", " {name} - it is"]
    if names_topic { endings.push(" if it {feature.present}") }
    for ending in endings {
      expect heard(topic, verdict + ending) == :statement(:definition(meant))
    }
  }
}

test "a pause isn't a reason if it's inside a ruling, or if nothing follows it" {
  for line in ["It is - a sandwich", "it is -", "It's a sandwich!,"] {
    expect heard(:sandwich, line) == :statement(:answer(true))
  }

  expect heard(:sandwich, "it is -- not a sandwich") == :statement(:answer(false))
  expect heard(:sandwich, "That is a sandwich.") == :unclear(:unknown_example)
  expect heard(:sandwich, "its not -") == :unclear(:bad_definition(:missing_feature))
}

test "quotation marks hide the dash after a no, but not the dash after a verdict" {
  expect heard(:sandwich, each(`"No" - sweet`, `"No - sweet"`))
    == :statement(:definition(defined("not sweet")))
  expect heard(:sandwich, each(`"It is" - sweet`, `"It is - sweet"`)) == :unclear(:qualified_answer)
}
