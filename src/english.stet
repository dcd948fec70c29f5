// Small pieces of grammar.
import ./definitions { Definition }
import ./examples { Example }
import ./features { Feature, Topic }

// Gives "a", "a and b" or "a, b and c".
pub fn listed(items: [Text]) -> Text {
  if items.size <= 2 { return items.join(" and ") }
  last = items.size - 1
  "{items[..last].join(", ")} and {items[last]}"
}

pub fn capitalized(text: Str) -> Text {
  first = text.first_bytes(1)
  first.upper_ascii() + text[first.size..]
}

pub fn sentence(line: Str) -> Text {
  text = capitalized(line.words().list().join(" "))
  if text.ends_with(".") or text.ends_with("!") { text } else { "{text}." }
}

// Gives "a taco is not a sandwich".
pub fn verdict(topic: Topic, example: Example, counts: Bool) -> Text {
  "{example.name} {if counts { "is" } else { "is not" }} a {topic.name}"
}

// Gives "a thing is a sandwich when it has bread".
pub fn thesis(topic: Topic, definition: Definition) -> Text {
  "a thing is a {topic.name} when it {definition.wording()}"
}

// Says which of these features the example has, as in "is hot and has no bread".
pub fn facts(example: Example, about: [Feature]) -> Text {
  listed(about.map(feature => "{feature.phrase(example.features.has(feature))}"))
}

expect listed(["a"]) == "a"
expect listed(["a", "b", "c"]) == "a, b and c"
expect sentence(" hot\tbread ") == "Hot bread."
expect capitalized("an Oreo") == "An Oreo"
