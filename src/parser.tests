import ./features { Feature }
import ./helpers { defined }
import ./words

fn wording_of(line: Str) -> Text { defined(line).wording() }

test "and binds more tightly than or, and or than unless" {
  expect wording_of("bread and filling or wrapped unless sweet or hot")
    == "(has bread and has a filling) or is wrapped, unless it is sweet or is hot"
  expect wording_of("bread and (filling or wrapped)")
    == "has bread and (has a filling or is wrapped)"
  expect wording_of("bread unless hot unless cheese")
    == "has bread, unless it (is hot, unless it has cheese)"
  expect wording_of("not hot or is sweet") == "is not hot or is sweet"
}

test "a definition may be an ordinary sentence" {
  expect wording_of("A sandwich is a filling between two slices of bread.")
    == "has a filling and has two outer pieces and has bread"
  expect wording_of("Something is a sandwich if and only if it's cold and isn't sweet")
    == "is not hot and is not sweet"
  expect wording_of("bread with meat or cheese") == "has bread and (has meat or has cheese)"
  expect wording_of("either meat or cheese and bread") == "(has meat or has cheese) and has bread"
  expect wording_of("bread without meat or cheese")
    == "has bread and is not such that (it has meat or has cheese)"
  expect wording_of("neither hot nor sweet, except when folded")
    == "is not hot and is not sweet, unless it is folded"
}

test "each topic has its own words" {
  line = words.split("A chair is something you can sit on, with four legs")
  expect parse(:chair, line) == :all_of([:has(:sittable), :has(:four_legs)])
  expect parse(:chair, words.split("designed for sitting on by one person"))
    == :all_of([:has(:for_sitting), :has(:seats_one)])
  expect parse(:chair, words.split("something to sit on")) == :has(:sittable)
  expect parse(:chair, words.split("made to be sat on")) == :has(:for_sitting)
  expect parse(:chair, ["bread"]) fails Problem.unknown_word("bread")
}

test "commas make lists and groups" {
  expect wording_of("bread, filling, unless hot, sweet or wrapped")
    == "has bread and has a filling, unless it is hot or is sweet or is wrapped"
  expect wording_of("hot, sweet, or wrapped") == "is hot or is sweet or is wrapped"
  expect wording_of("meat or cheese, and bread") == "(has meat or has cheese) and has bread"
  expect wording_of("meat or cheese but not hot") == "(has meat or has cheese) and is not hot"
  expect wording_of("It has bread. It is hot or sweet.") == "has bread and (is hot or is sweet)"
  expect wording_of("bread, (meat or cheese)") == "has bread and (has meat or has cheese)"
}

test "what can't be understood is refused" {
  expect wording_of("bread and mustard") fails Problem.unknown_word("mustard")
  expect wording_of("bread if hot") fails Problem.unknown_word("if")
  expect wording_of(
    each("", "a sandwich", "bread and", "unless hot", "not", "()")
  ) fails Problem.missing_feature
  expect wording_of(each("(bread", "bread)")) fails Problem.unmatched_bracket
  expect wording_of(each("(", "not ", "hot unless ").repeat(200) + "hot") fails Problem.too_deep
}

test "every way to name a feature names just that feature" {
  feature = each(Feature.all)
  for name in "{feature.present}/{feature.synonyms}".split('/') {
    expect parse(feature.topic, words.split(name)) == :has(feature)
  }

  for name in "{feature.absent}/{feature.opposites}".trim_suffix("/").split('/') {
    expect parse(feature.topic, words.split(name)) == :negated(:has(feature))
  }
}

// Random words seldom parse, so lines are generated from a grammar.
type Line = leaf(Leaf) | prefixed(Prefix, Line) | linked(Line, Link, Line) | bracketed(Line)
type Leaf = bread | hot | cold | sweet
type Prefix = no | either | without

table Link  | text: Str {
  both      | "and"
  one       | "or"
  comma     | ","
  comma_and | ", and"
  comma_or  | ", or"
  nor       | "nor"
  unless    | "unless"
  nothing   | ""
}

fn Line.typed(self) -> Text {
  match self {
    :leaf(leaf) => leaf.name
    :prefixed(prefix, line) => "{prefix.name} {line.typed()}"
    :linked(left, link, right) => "{left.typed()} {link.text} {right.typed()}"
    :bracketed(line) => "({line.typed()})"
  }
}

test "typing what was read back gives the same definition" (line: Line) {
  // An "either" that has no "or" is refused, but "with" can stand anywhere.
  for typed in [line.typed(), line.typed().replace("either", "with")] {
    definition = parse(:sandwich, words.split(typed)) catch Problem.lone_either {
      expect typed.contains("either")
      continue
    }

    expect parse(:sandwich, words.split(definition.wording())) == definition
  }
}

test "what's left without a feature is just what typing it would give" (line: Line) {
  definition = parse(:sandwich, words.split(line.typed().replace("either", "with")))
  known = [Feature.bread, :hot, :sweet]
  for dropped in known {
    others = known.filter(feature => feature != dropped and definition.mentions(feature))
    left = definition.without(dropped) else {
      expect others.is_empty()
      continue
    }

    expect known.filter(feature => left.mentions(feature)) == others
    expect (left == definition) == not definition.mentions(dropped)
    expect parse(:sandwich, words.split(left.wording())) == left
  }
}

test "an unknown word is never skipped" (before: Line, after: Line) {
  expect wording_of("{before.typed()} rarely {after.typed()}") fails Problem.unknown_word("rarely")
}
