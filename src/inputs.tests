import ./features { Feature }
import ./helpers { defined, heard, pick }

test "a line that starts with a joining word adds to the definition" {
  expect heard(:sandwich, "And it's hot") == :statement(:extension(:condition, defined("hot")))
  expect heard(:sandwich, "or hot") == :statement(:extension(:alternative, defined("hot")))
  expect heard(:sandwich, "unless hot or sweet")
    == :statement(:extension(:exception, defined("hot or sweet")))
  expect heard(:sandwich, "unless") == :unclear(:bad_definition(:missing_feature))
}

test "an exception can be added with except" {
  line = each("except hot", "but not if hot")
  expect heard(:sandwich, line) == :statement(:extension(:exception, defined("hot")))
  expect heard(:sandwich, "but not hot") == :statement(:extension(:condition, defined("not hot")))
}

test "every way to say unless does just what it does, first in a line or later" (draws: List<u8>) {
  known = "hot/sweet/it is/not/or/and/,/unless/can be/mustard/a sandwich".split('/').list()
  jumble = draws.map(draw => pick(known, draw))
  for size in 0..=4 {
    rest = jumble.first_items(size).join(" ")
    for opening in ["Except", "except if", "except when", "but not if", "But not when"] {
      expect heard(:sandwich, "{opening} {rest}") == heard(:sandwich, "unless {rest}")
      expect heard(:sandwich, "bread {opening} {rest}") == heard(:sandwich, "bread unless {rest}")
    }
  }
}

test "a feature can be dropped by any of its names, denied or not" {
  feature = each(Feature.all)
  names = "{feature.present}/{feature.absent}/{feature.synonyms}/{feature.opposites}"
  for name in names.trim_suffix("/").split('/') {
    for line in ["drop {name}", "Drop \"{name}\".", "drop not {name}", "drop ({name})"] {
      expect heard(feature.topic, line) == :statement(:drop(feature))
    }
  }
}

test "a drop has to name just one feature" {
  for line in [
    "drop",
    "drop the",
    "drop not",
    "drop hot and sweet",
    "drop hot or hot",
    "drop sweet filling",
    "drop no meat or cheese",
    "drop hot unless sweet",
    "drop and hot",
    "drop (hot",
    "drop either hot",
    "drop can be hot",
    "drop {"not ".repeat(101)}hot",
  ] {
    expect heard(:sandwich, line) == :unclear(:not_one_feature)
  }

  expect heard(:pet, "drop with a person") == :unclear(:not_one_feature)
}

test "an unknown word in a drop is reported first" {
  line = each("drop mustard", "drop (hot and mustard", "drop mustard is a sandwich")
  expect heard(:sandwich, line) == :unclear(:bad_definition(:unknown_word("mustard")))
}

expect heard(:sandwich, "") == :blank
expect heard(:sandwich, "?") == :command(:help)
expect heard(:sandwich, "I give up!") == :command(:quit)
expect heard(:sandwich, "Reverse") == :statement(:reversal)
expect heard(:sandwich, " Undo! ") == :command(:undo)
expect heard(:sandwich, "undo hot") == :unclear(:bad_definition(:unknown_word("undo")))
