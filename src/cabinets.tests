import ./parser
import ./words

// If two examples were alike, no definition could fit opposite rulings on them.
test "any two examples differ in name and in features" {
  cabinet = of(each(Topic.all))
  for at, example in cabinet {
    for other in cabinet[..at] {
      expect example.name != other.name
      expect not example.differences(other).is_empty()
    }
  }
}

test "a cabinet uses all of its topic's features, and no others" {
  topic = each(Topic.all)
  expect Set.of(of(topic).flat_map(example => example.features)) == Set.of(topic.features())
}

fn model_answer(topic: Topic) -> Text {
  match topic {
    :sandwich => "edible and bread and filling and (two pieces or bun and (cold or cheese))"
      + " unless flatbread or layered and not handheld"
    :chair => "made for sitting, for one person, with a back, and either furniture or wheeled"
    :pet => "A pet is a living animal kept for company, unless it's human."
  }
}

test "every cabinet can be beaten without a concession" {
  topic = each(Topic.all)
  answer = parser.parse(topic, words.split(model_answer(topic)))
  misjudged = of(topic).filter(example => answer.admits(example.features) != example.counts)
  expect misjudged.map(example => example.name) == []
}
