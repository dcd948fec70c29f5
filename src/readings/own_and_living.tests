// Where "own" and "living" add nothing to a definition of a pet.
import /src/features { Feature, Topic }
import /src/helpers { heard }
import ./meanings { Said, expect_meaning, plain_names, reading }

test "its own doesn't mean an owner, and living in doesn't mean alive" {
  expect reading(:pet, "an animal that has its own cage") == "is an animal and is confined"
  expect reading(:pet, "an animal not living in a house") == "is an animal and is not in the house"
  expect reading(:pet, "a living animal that you own")
    == "is alive and is an animal and has an owner"
}

test "its own and living in add nothing to any feature of a pet" {
  Said { text, meant } = each(plain_names(:pet))
  var phrases: List<Text> = ["its own {text}", "{text} of its own", "living in a {text}"]
  if text is "at home" | "indoors" { phrases.push("living {text}") }
  for phrase in phrases {
    expect_meaning(:pet, phrase, meant)
    expect_meaning(:pet, "not {phrase}", :negated(meant))
    expect_meaning(:pet, "not {phrase} or fed", :negated(:any_of([meant, :has(:fed)])))
  }
}

test "elsewhere, own and living name their features" {
  for (topic, words, feature) in [
    (Topic.pet, "own", Feature.owned),
    (Topic.pet, "its (own)", Feature.owned),
    (Topic.pet, "living", Feature.alive),
    (Topic.pet, "living, in a", Feature.alive),
    (Topic.pet, "a living thing in a", Feature.alive),
    (Topic.chair, "living in a", Feature.living),
  ] {
    for Said { text, meant } in plain_names(topic) {
      line = "{words} {text}"
      if meant == :has(feature) or line is "living at home" | "living indoors" { continue }
      expect_meaning(topic, line, :all_of([:has(feature), meant]))
    }
  }

  expect heard(:chair, "its own legs") == :unclear(:bad_definition(:unknown_word("own")))
  expect heard(:pet, "living at a house") == :unclear(:bad_definition(:unknown_word("at")))
}
