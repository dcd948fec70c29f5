// A described example, and what the examiner thinks of it.
import ./features { Feature }

// How embarrassing it is to get an example wrong, from a matter of taste to a matter of sanity.
pub type Certainty = Int where 1 <= it <= 9

pub data Example {
  name: Text,  // with its article, as in "a hot dog"
  description: Text,
  features: List<Feature>,
  counts: Bool,  // whether the examiner holds that it's a sandwich, or whatever the topic is
  certainty: Certainty,
}

// An example that counts, in the examiner's view.
pub fn yes(certainty: Certainty, name: Str, features: [Feature], description: Str) -> Example {
  Example { name, description, features, counts: true, certainty }
}

// An example that doesn't.
pub fn no(certainty: Certainty, name: Str, features: [Feature], description: Str) -> Example {
  Example { name, description, features, counts: false, certainty }
}

// In how many features two examples differ.
pub spec fn distance(example: Example, other: Example) -> Int {
  Feature.all.count(feature => example.features.has(feature) != other.features.has(feature))
}

// The features that one of the two has and the other lacks.
pub fn Example.differences(self, other: Example) -> List<Feature> {
  claim every feature: Feature {
    result.has(feature) == (@features.has(feature) != other.features.has(feature))
  }

  claim result.size == distance(self, other) by { count_differences(Feature.all, self, other) }

  Feature.all.filter(feature => @features.has(feature) != other.features.has(feature))
}

// Stating this for any list keeps the prover from trying each feature in turn.
proof fn count_differences(features: [Feature], example: Example, other: Example) {
  claim features.filter(
    feature => example.features.has(feature) != other.features.has(feature)
  ).size == features.count(feature => example.features.has(feature) != other.features.has(feature))
}
