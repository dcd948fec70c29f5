// "Must" requires a feature and "cannot" forbids it. "Can" is refused, unless it's part of a name.
import /src/features { Feature, Topic }
import /src/helpers { heard }
import ./drawn_lists { list_endings, list_openings }
import ./meanings { Said, expect_meaning, names, reading }

const is_that_required = `Is that required? Say "must" or "must not", or leave it out.`

test "an optional feature is refused" {
  line = each(
    "a seat that can have arms",
    "a seat that doesn't have to have arms",
    "and it can be padded",
  )
  expect reading(:chair, line) == is_that_required
}

test "his advice on an optional feature can be followed" {
  expect reading(:pet, "and it can be human") == is_that_required
  expect reading(:pet, "and it must not be human") == "is not human"
  expect reading(:chair, "and it can't have wheels") == "has no wheels"
  expect reading(:chair, "furniture that can be sat on") == "is furniture and can be sat on"
}

test "any feature is required by must, forbidden by cannot, and refused if it's optional" {
  topic = each(Topic.all)
  for Said { text, meant } in names(topic) {
    for verb in if text is "human" | "person" { ["be", "be a"] } else { ["be", "have"] } {
      said = "{verb} {text}"
      for modal in ["must", "has to"] { expect_meaning(topic, "it {modal} {said}", meant) }
      for modal in ["must not", "mustn't", "cannot", "can't"] {
        expect_meaning(topic, "it {modal} {said}", :negated(meant))
      }

      for modal in ["can", "doesn't have to", "does not have to"] {
        line = "it {modal} {said}"
        expect reading(topic, line)
          == if line == "it can be sat on" { "can be sat on" } else { is_that_required }
      }
    }
  }
}

test "only an unknown word is reported before an optional feature" {
  optional = each("can have fur", "can be tame", "doesn't have to be fed", "can have", "can be")
  for other in [
    "an animal",
    "a human owner",
    "either fed",
    "fed and or",
    "(fed",
    "not ".repeat(500),
  ] {
    for opening in ["", "a pet is", "and", "or", "unless"] {
      for line in ["{opening} {other} that {optional}", "{opening} it {optional} and {other}"] {
        expect reading(:pet, line) == is_that_required
        expect heard(:pet, "{line} rarely") == :unclear(:bad_definition(:unknown_word("rarely")))
      }
    }
  }
}

// Features that are named with "can"

test "a feature that's named with can isn't optional, and doesn't hide one that is" {
  for (topic, line, feature) in [
    (Topic.sandwich, "it can be eaten", Feature.edible),
    (Topic.chair, "it can be sat on", Feature.sittable),
    (Topic.chair, "you can sit on it", Feature.sittable),
  ] {
    expect_meaning(topic, line, :has(feature))
    expect reading(topic, "{line} and it can be portable") == is_that_required
  }
}

test "cannot denies a feature that's named with can just as is not does, wherever it stands" {
  (topic, subject, ability, name) = each(
    (Topic.sandwich, "it", "be eaten", "edible"),
    (Topic.chair, "it", "be sat on", "sittable"),
    (Topic.chair, "you", "sit on", "sittable"),
  )
  cannot = each("cannot", "can not", "Can't")
  for before in "{list_openings}/drop/drop not/no/not/(".replace("X", "portable").split('/') {
    for after in "{list_endings}/X/, X, or X/)".replace("X", "portable").split('/') {
      for start in ["{before}", "{before} {subject}"] {
        expect heard(topic, "{start} {cannot} {ability} {after}")
          == heard(topic, "{start} is not {name} {after}")
      }
    }
  }
}

test "he knows the word eaten only after can or cannot, and only of a sandwich" {
  (topic, line) = each((Topic.sandwich, "must not be eaten"), (Topic.pet, "cannot be eaten"))
  expect heard(topic, line) == :unclear(:bad_definition(:unknown_word("eaten")))
}
