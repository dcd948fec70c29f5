import ./cabinets
import ./features { Feature }
import ./helpers { defined, heard, named, pick }

test "yes and no can be said in several ways" {
  for line in ["yes", " Y ", "Of course!", "it is", "Yes, it's a sandwich."] {
    expect heard(:sandwich, line) == :statement(:answer(true))
  }

  for line in ["no", "N", "of course not", "it isn't", "No it is not a sandwich"] {
    expect heard(:sandwich, line) == :statement(:answer(false))
  }
}

test "every example can be ruled on by name" {
  topic = each(Topic.all)
  for example in cabinets.of(topic) {
    expect heard(topic, "{example.name} is a {topic.name}") == :statement(:ruling(example, true))
    expect heard(topic, "No, {example.name} isn't a {topic.name}.")
      == :statement(:ruling(example, false))
  }
}

expect heard(:sandwich, "the hot dog is") == :statement(:ruling(named("a hot dog"), true))

test "a question, a hedge or a muddle is never a ruling" {
  for line in [
    "yes?", "yes and no", "yes it is not", "no it is", "no it has no bread", "No. Bread",
  ] {
    expect heard(:sandwich, line) == :unclear(:qualified_answer)
  }

  for line in ["I doubt that a taco is a sandwich", "cheese is a sandwich"] {
    expect heard(:sandwich, line) == :unclear(:unknown_example)
  }

  for line in ["a taco is a sandwich?", "is a taco a sandwich"] {
    expect heard(:sandwich, line) == :unclear(:bad_definition(:unknown_word("taco")))
  }
}

test "a no that comes with its reason isn't a new definition" {
  line = each("no its not bread", "no (it has no bread)", "no - has no bread", "No - sweet")
  expect heard(:sandwich, line) == :unclear(:qualified_answer)
}

test "quotation marks hide the dash after a no, but not the dash after a verdict" {
  expect heard(:sandwich, each(`"No" - sweet`, `"No - sweet"`))
    == :statement(:definition(defined("not sweet")))
  expect heard(:sandwich, each(`"It is" - sweet`, `"It is - sweet"`)) == :unclear(:qualified_answer)
}

test "a yes or a no may open a ruling on an unknown example, and a verdict may not" {
  expect heard(:sandwich, "Yes, pizza is a sandwich") == :unclear(:unknown_example)
  expect heard(:sandwich, "No, pizza is not a sandwich") == :unclear(:unknown_example)
  expect heard(:sandwich, "No, pizza is a sandwich") == :unclear(:qualified_answer)
  expect heard(:sandwich, "It is, pizza is a sandwich") == :unclear(:qualified_answer)
}

test "a pause isn't a reason if it's inside a ruling, or if nothing follows it" {
  for line in ["It is - a sandwich", "it is -", "It's a sandwich!,"] {
    expect heard(:sandwich, line) == :statement(:answer(true))
  }

  expect heard(:sandwich, "it is -- not a sandwich") == :statement(:answer(false))
  expect heard(:sandwich, "That is a sandwich.") == :unclear(:unknown_example)
  expect heard(:sandwich, "its not -") == :unclear(:bad_definition(:missing_feature))
}

test "an unfinished sentence isn't a ruling" {
  expect heard(:sandwich, each("it is a", "It's not the...", "a hot dog is an")) is :unclear(_)
}

test "a ruling that's cut short counts only if what's left is a whole verdict" {
  topic = each(Topic.all)
  for subject in cabinets.of(topic).map(example => example.name) + ["it"] {
    for verdict in ["is a", "is the", "is not a", "isn't an"] {
      var line = ""
      for word in "{subject} {verdict} {topic.name}".words() {
        line += " {word}"
        is_whole = word is "is" | "not" | "isn't" or line.ends_with("{verdict} {topic.name}")
        expect (heard(topic, line) is :statement(:answer(_) | :ruling(_, _))) == is_whole
      }
    }
  }
}

test "a definition may look like an answer or a ruling" {
  expect heard(:sandwich, "no bread") == :statement(:definition(defined("not bread")))
  expect heard(:sandwich, "Anything with bread is a sandwich")
    == :statement(:definition(defined("bread")))
  expect heard(:sandwich, "anything sweet is not a sandwich") == :unclear(:unknown_example)
}

test "a line that starts with a joining word adds to the definition" {
  expect heard(:sandwich, "And it's hot") == :statement(:extension(:condition, defined("hot")))
  expect heard(:sandwich, "or hot") == :statement(:extension(:alternative, defined("hot")))
  expect heard(:sandwich, "unless hot or sweet")
    == :statement(:extension(:exception, defined("hot or sweet")))
  expect heard(:sandwich, "unless") == :unclear(:bad_definition(:missing_feature))
}

test "an exception can be added with except" {
  line = each("except hot", "but not if hot")
  expect heard(:sandwich, line) == :statement(:extension(:exception, defined("hot")))
  expect heard(:sandwich, "but not hot") == :statement(:extension(:condition, defined("not hot")))
}

test "every way to say unless does just what it does, first in a line or later" (draws: List<u8>) {
  known = "hot/sweet/it is/not/or/and/,/unless/can be/mustard/a sandwich".split('/').list()
  jumble = draws.map(draw => pick(known, draw))
  for size in 0..=4 {
    rest = jumble.first_items(size).join(" ")
    for opening in ["Except", "except if", "except when", "but not if", "But not when"] {
      expect heard(:sandwich, "{opening} {rest}") == heard(:sandwich, "unless {rest}")
      expect heard(:sandwich, "bread {opening} {rest}") == heard(:sandwich, "bread unless {rest}")
    }
  }
}

test "a feature can be dropped by any of its names, denied or not" {
  feature = each(Feature.all)
  names = "{feature.present}/{feature.absent}/{feature.synonyms}/{feature.opposites}"
  for name in names.trim_suffix("/").split('/') {
    for line in ["drop {name}", "Drop \"{name}\".", "drop not {name}", "drop ({name})"] {
      expect heard(feature.topic, line) == :statement(:drop(feature))
    }
  }
}

test "a drop has to name just one feature" {
  for line in [
    "drop",
    "drop the",
    "drop not",
    "drop hot and sweet",
    "drop hot or hot",
    "drop sweet filling",
    "drop no meat or cheese",
    "drop hot unless sweet",
    "drop and hot",
    "drop (hot",
    "drop either hot",
    "drop can be hot",
    "drop {"not ".repeat(101)}hot",
  ] {
    expect heard(:sandwich, line) == :unclear(:not_one_feature)
  }

  expect heard(:pet, "drop with a person") == :unclear(:not_one_feature)
}

test "an unknown word in a drop is reported first" {
  line = each("drop mustard", "drop (hot and mustard", "drop mustard is a sandwich")
  expect heard(:sandwich, line) == :unclear(:bad_definition(:unknown_word("mustard")))
}

expect heard(:sandwich, "") == :blank
expect heard(:sandwich, "?") == :command(:help)
expect heard(:sandwich, "I give up!") == :command(:quit)
expect heard(:sandwich, "Reverse") == :statement(:reversal)
expect heard(:sandwich, " Undo! ") == :command(:undo)
expect heard(:sandwich, "undo hot") == :unclear(:bad_definition(:unknown_word("undo")))
