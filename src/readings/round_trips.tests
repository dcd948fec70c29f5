// Typing his reading back gives the same definition. parser.tests tries that on generated lines,
// and depths.tests at the deepest nesting.
import /src/definitions { Addition, Definition, conjunction, disjunction }
import /src/english
import /src/features { Feature, Topic }
import /src/helpers { heard, pick }
import /src/sessions { Session }
import ./meanings { expect_meaning }

// How a definition was put together, by lines and by added clauses.
type Recipe =
  | feature(u8)
  | denied(Recipe)
  | both(Recipe, Recipe)
  | one_of(Recipe, Recipe)
  | unless(Recipe, Recipe)
  | added(Recipe, Addition, Recipe)

fn Recipe.made(self, topic: Topic) -> Definition {
  match self {
    :feature(draw) => :has(pick(topic.features(), draw))
    :denied(inner) => :negated(inner.made(topic))
    :both(left, right) => conjunction([left.made(topic), right.made(topic)])
    :one_of(left, right) => disjunction([left.made(topic), right.made(topic)])
    :unless(rule, exception) => :unless(rule.made(topic), exception.made(topic))
    :added(first, addition, clause) => first.made(topic).extended(addition, clause.made(topic))
  }
}

test "in every topic, his reading gives the same definition" (topic: Topic, recipe: Recipe) {
  definition = recipe.made(topic)
  expect_meaning(topic, definition.wording(), definition)
}

// The rules of phrasing look at a feature's neighbors, so this tries every pair of them.
test "his reading of any two features gives the same definition" {
  feature = each(Feature.all)
  for other in feature.topic.features() {
    for left in [Definition.has(feature), :negated(:has(feature))] {
      for right in [Definition.has(other), :negated(:has(other))] {
        definition = Definition.unless(:any_of([left, right]), :negated(:all_of([left, right])))
        expect heard(feature.topic, english.thesis(feature.topic, definition))
          == :statement(:definition(definition))
      }
    }
  }
}

// Drawn text seldom gets past the first word, so these lines are made of words that he knows.
test "any jumble of his own words is refused, or is read back so that it can be typed" (
  topic: Topic,
  draws: List<u8>,
) {
  grammar = "and/or/, or/but/nor/neither/either/with/without/not/no/unless/(/)/,/./is/a/in/anything"
  features = topic.features().map(feature => feature.synonyms.cut('/').0)
  known = grammar.split('/').list() + features + [topic.name]
  jumble = draws.map(draw => pick(known, draw))
  var session = Session.new(topic)
  for size in 1..=7 {
    for chunk in jumble.chunks(size) {
      line = chunk.join(" ")
      _ = session.respond(line).map(passage => passage.layout())
      if heard(topic, line) is :statement(:definition(read)) {
        expect heard(topic, read.wording()) == :statement(:definition(read))
      }
    }
  }
}
