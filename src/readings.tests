// Holds his reading of a line against what the student meant by it.
import ./asides
import ./cabinets
import ./features { Topic }
import ./inputs { Input }

fn heard(topic: Topic, line: Str) -> Input { inputs.read(topic, cabinets.of(topic), line) }

// What he reads back of a definition or an added clause, or else why he refuses it.
fn reading(topic: Topic, line: Str) -> Text {
  match heard(topic, line) {
    :statement(:definition(read)) | :statement(:extension(_, read)) => read.wording()
    :unclear(confusion) => asides.explain(confusion)
    else => panic("that isn't a definition")
  }
}

const who_is_the_human = `Who is the human? Say "is human" or "has an owner".`

test "the keeper isn't the pet" {
  for (line, meant) in [
    ("an animal kept by a person", "is an animal and has an owner"),
    ("an animal owned by a human", "is an animal and has an owner"),
    ("an animal fed and loved by a person", "is an animal and is fed and is loved"),
    ("and kept by a human", "has an owner"),
    ("not kept by a person", "has no owner"),
    ("unless human", "is human"),
    ("an animal that is not a person", "is an animal and is not human"),
    ("a non-human animal", "is not human and is an animal"),
  ] {
    expect reading(:pet, line) == meant
  }
}

test "he asks about a human who could be the keeper or the pet" {
  line = each(
    "an animal with a human owner",
    "an animal that is a human companion",
    "an animal in a house with a person",
    "and a person must love it",
    "unless a human has it",
  )
  expect reading(:pet, line) == who_is_the_human
}
