// Whether a human is the pet itself, or just its keeper.
import /src/definitions { Definition, conjunction, disjunction }
import /src/helpers { pick }
import ./meanings { Said, expect_meaning, names, plain_names, reading }

const who_is_the_human = `Who is the human? Say "is human" or "has an owner".`

type Human = human | person

test "by a person doesn't make the pet human" {
  for (line, meant) in [
    ("an animal kept by a person", "is an animal and has an owner"),
    ("an animal owned by a human", "is an animal and has an owner"),
    ("an animal fed and loved by a person", "is an animal and is fed and is loved"),
    ("and kept by a human", "has an owner"),
    ("not kept by a person", "has no owner"),
    ("unless human", "is human"),
    ("an animal that is not a person", "is an animal and is not human"),
    ("a non-human animal", "is not human and is an animal"),
  ] {
    expect reading(:pet, line) == meant
  }
}

test "the pet is human only where the student says that it is" (noun: Human, draw: u8) {
  other = pick(plain_names(:pet), draw)
  human = Definition.has(:human)
  mentions: List<Said> = [
    Said { text: "kept by a {noun.name}", meant: :has(:owned) },
    Said { text: "{other.text} by a {noun.name}", meant: other.meant },
    Said { text: noun.name, meant: human },
    Said { text: "a {noun.name}", meant: human },
    Said { text: "it's a {noun.name}", meant: human },
    Said { text: "not {noun.name}", meant: :negated(human) },
    Said { text: "it isn't a {noun.name}", meant: :negated(human) },
  ]

  for Said { text, meant } in mentions {
    expect_meaning(:pet, text, meant)
    expect_meaning(:pet, "{other.text}, {text}", conjunction([other.meant, meant]))
    expect_meaning(:pet, "{other.text} ({text})", conjunction([other.meant, meant]))
    expect_meaning(:pet, "{text} and {other.text}", conjunction([meant, other.meant]))
    expect_meaning(:pet, "either {text} or {other.text}", disjunction([meant, other.meant]))
    expect_meaning(:pet, "{other.text} except if {text}", :unless(other.meant, meant))
  }
}

test "a new phrase may follow a human" (noun: Human) {
  for next in names(:pet).filter(name => name.starts_phrase()) {
    expect_meaning(:pet, "is a {noun.name} {next.text}", conjunction([:has(:human), next.meant]))
  }
}

test "he asks about a human who could be the keeper or the pet" {
  line = each(
    "an animal with a human owner",
    "an animal that is a human companion",
    "an animal in a house with a person",
    "and a person must love it",
    "unless a human has it",
  )
  expect reading(:pet, line) == who_is_the_human
}

test "any other mention of a human is refused" (noun: Human, draw: u8) {
  other = pick(plain_names(:pet).filter(name => not name.starts_phrase()), draw).text
  var mentions: List<Text> = [
    "a {noun.name} {other}",
    "is a {noun.name} {other}",
    "not a {noun.name} of the {other}",
    "is a {other} {noun.name}",
    "tame and a {noun.name} is {other}",
  ]
  for word in "with/without/has/lacks/no/of/to/from/in/on/that".split('/') {
    mentions.push("{other} {word} a {noun.name}")
  }

  for mention in mentions {
    for opening in ["", "a pet is", "and", "or", "unless", "an animal,"] {
      expect reading(:pet, "{opening} {mention}") == who_is_the_human
    }
  }
}
