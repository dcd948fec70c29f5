// A phrase such as "in a bun" applies to all of a list that opens a definition.
import /src/definitions { conjunction }
import /src/features { Topic }
import ./drawn_lists { Alternatives }
import ./meanings { Phrase, Said, expect_definition, reading }

test "a phrase that starts with between, in or on is shared by an opening list" {
  expect reading(:sandwich, "meat or cheese between two slices of bread")
    == "(has meat or has cheese) and has two outer pieces and has bread"
  expect reading(:sandwich, "meat, cheese, or a filling on bread")
    == "(has meat or has cheese or has a filling) and has bread"
  for line in [
    "A sandwich is meat or cheese in a bun",
    "Anything with meat or cheese in a bun is a sandwich",
    "meat or cheese in (a bun)",
  ] {
    expect reading(:sandwich, line) == "(has meat or has cheese) and has a bun"
  }
}

test "any opening list shares its phrase, however the definition is introduced" (
  topic: Topic,
  alternatives: Alternatives,
  phrase: Phrase,
  has_comma: Bool,
) {
  list = alternatives.said(topic, if has_comma { ", or" } else { " or" })
  place = phrase.said(topic)
  var places = ["in a", "on"].map(word => Said { ..place, text: "{word} {place.text}" })
  if topic is :sandwich {
    places.push(Said { text: "between two slices", meant: :has(:two_pieces) })
  }

  for Said { text, meant } in places {
    shared = conjunction([list.meant, meant])
    for opening in ["", "either", "A {topic.name} is", "something is a {topic.name} if it has"] {
      expect_definition(topic, "{opening} {list.text} {text}", shared)
    }

    expect_definition(topic, "{list.text}, {text}", shared)
    expect_definition(topic, "{list.text} {text} or {place.text}", :any_of([shared, place.meant]))
  }
}

test "only a phrase straight after an opening list of single features is shared" {
  expect reading(:sandwich, "a filling in a bun or a filling between two slices of bread")
    == "(has a filling and has a bun) or (has a filling and has two outer pieces and has bread)"
  for (line, first) in [
    ("meat or cheese that is in a bun", "has meat"),
    ("meat or cheese and in a bun", "has meat"),
    ("meat or cheese with a bun", "has meat"),
    ("meat or (cheese in a bun)", "has meat"),
    ("Meat. Or cheese in a bun", "has meat"),
    ("and meat or cheese in a bun", "has meat"),
    ("no meat, or cheese in a bun", "has no meat"),
    ("no meat or has cheese in a bun", "has no meat"),
    ("hot meat or cheese in a bun", "(is hot and has meat)"),
  ] {
    expect reading(:sandwich, line) == "{first} or (has cheese and has a bun)"
  }

  expect reading(:sandwich, "meat, or cheese, in a bun or wrapped but hot")
    == "has meat or ((has cheese or has a bun or is wrapped) and is hot)"
}
