// However deeply a definition nests, he either refuses it or accepts his own reading of it.
import ./definitions { Definition }
import ./english
import ./features { Feature }
import ./helpers { heard, read_back }
import ./page { Passage }
import ./sessions { Session }

fn expect_reading_accepted(definition: Definition) {
  for reading in [definition.wording(), english.thesis(:sandwich, definition)] {
    expect heard(:sandwich, reading) == :statement(:definition(definition))
  }
}

test "he accepts his own reading of a long run of denials" {
  line = "not ".repeat(each(49, 50, 55, 99, 100)) + "bread"
  :statement(:definition(definition)) = heard(:sandwich, line) else panic("he refused it")
  expect_reading_accepted(definition)
}

// Ways to put a line one level further down.
table Wrapping | before: Str        | after: Str {
  denial       | "not ("            | ")"
  lack         | "without ("        | ")"
  condition    | "hot and ("        | ")"
  alternative  | "("                | ") or sweet"
  either       | "either hot, or (" | ")"
  rule         | "("                | ") unless meat"
  exception    | "bun unless "      | ""
}

// Takes turns with the two wrappings.
fn nested(innermost: Str, wrappings: [Wrapping; 2], levels: Int) -> Text {
  var line = "{innermost}"
  for level in 0..levels {
    wrapping = wrappings[level % 2]
    line = "{wrapping.before}{line}{wrapping.after}"
  }

  line
}

test "a definition may nest 100 levels deep in any way, and no deeper" {
  wrappings = [each(Wrapping.all), each(Wrapping.all)]

  // "And" inside "and" is all one level, and so is "or" inside "or".
  if wrappings is [:condition, :condition] { return }
  if wrappings.all(wrapping => wrapping is :alternative | :either) { return }

  line = nested("bread", wrappings, 100)
  :statement(:definition(definition)) = heard(:sandwich, line) else panic("he refused it")
  expect_reading_accepted(definition)
  expect heard(:sandwich, nested("bread", wrappings, 101)) == :unclear(:bad_definition(:too_deep))
  expect heard(:sandwich, nested("breadless", wrappings, 100))
    == :unclear(:bad_definition(:too_deep))
}

test "what's left of the deepest definition without a feature can be typed" {
  wrappings = [each(Wrapping.all), each(Wrapping.all)]
  line = nested("bread", wrappings, 100)
  :statement(:definition(definition)) = heard(:sandwich, line) else panic("he refused it")
  for feature in [Feature.bread, :hot, :sweet, :meat, :bun] {
    if definition.without(feature) is some(left) { expect_reading_accepted(left) }
  }
}

test "100 brackets may be open at once, and no more" {
  line = "{"(".repeat(100)}bread{")".repeat(100)}"
  expect heard(:sandwich, line) == :statement(:definition(:has(:bread)))
  expect heard(:sandwich, "({line})") == :unclear(:bad_definition(:too_deep))
}

test "a plain list is a level, but isn't one of the open brackets" {
  list = Definition.any_of([:has(:meat), :has(:cheese)])
  expect heard(:sandwich, "{"(".repeat(100)}has meat or cheese{")".repeat(100)}")
    == :statement(:definition(list))

  line = "not ".repeat(99) + "meat or cheese"
  :statement(:definition(definition)) = heard(:sandwich, line) else panic("he refused it")
  expect_reading_accepted(definition)
  expect heard(:sandwich, "not {line}") == :unclear(:bad_definition(:too_deep))
}

test "added clauses can't take a definition deeper than he can read" {
  clauses = each(["and hot", "or sweet"], ["unless hot", "or sweet"])
  var session = Session.new(:sandwich), thesis = read_back(edit session, "bread")
  for level in 0..100 { thesis = read_back(edit session, clauses[level % 2]) }

  before = session.transcript()
  expect session.respond(clauses[0])
    == [:aside("That is nested too deeply, even for a philosopher.")]
  expect session.transcript() == before
  expect read_back(edit session, thesis) == thesis

  // A clause that goes no deeper is still welcome.
  expect read_back(edit session, "or cheese").ends_with(" or is sweet or has cheese.")
}

fn hint_after(line: Str) -> Passage {
  var session = Session.new(:sandwich)
  _ = read_back(edit session, line)
  before = session.transcript()
  [hint] = session.respond("hint") else panic("he said nothing")

  // Only a line to try counts in the final position.
  expect (session.transcript() != before) == (hint is :hint(_, _))
  hint
}

test "he gives a hint that reaches the deepest level, and none that would pass it" {
  deep = "not ".repeat(98) + "(bread and bread)"
  expect hint_after(deep) is :hint("and it is edible", _)
  expect hint_after("not ".repeat(100) + "bread")
    == :aside("No small repair will do. Type a new definition.")

  // These are as deep as can be, but their hints go no deeper.
  expect hint_after("{deep} and edible") is :hint("and it has a filling", _)
  expect hint_after("{deep} and edible and filling and two slices and no layers and hot")
    is :hint(`drop "is hot"`, _)
}
