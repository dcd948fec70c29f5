// Which "or" goes with an "either".
import /src/definitions { Definition, conjunction }
import /src/features { Topic }
import /src/helpers { pick }
import ./drawn_lists { Separator, list_denials }
import ./meanings { expect_meaning, new_phrases, plain_names, reading }

const which_or = `Which "or" goes with that "either"? Put each side in brackets.`

test "either keeps its or after a long first alternative" {
  expect reading(:sandwich, "edible and either bread and meat or a filling")
    == "is edible and ((has bread and has meat) or has a filling)"
  expect reading(:sandwich, "edible and either bread, or a filling")
    == "is edible and (has bread or has a filling)"
}

table Condition | text: Str     | is_denial: Bool {
  plain_and     | "and"         | false
  comma_and     | ", and"       | false
  and_not       | "and not"     | true
  but_not       | "but not"     | true
  that_is_not   | "that is not" | true
}

test "what comes before either applies to both of its sides, however long the first is" (
  topic: Topic,
  draws: [u8; 3],
  conditions: List<(Condition, u8)>,
) {
  known = plain_names(topic)
  (head, first, last) = (pick(known, draws[0]), pick(known, draws[1]), pick(known, draws[2]))
  var start = "{head.text} and either {first.text}", parts: List<Definition> = [first.meant]
  for (condition, draw) in conditions {
    next = pick(known, draw)
    start += " {condition.text} {next.text}"
    parts.push(if condition.is_denial { :negated(next.meant) } else { next.meant })
  }

  for joint in ["or", ", or"] {
    sides = Definition.any_of([conjunction(parts), last.meant])
    expect_meaning(topic, "{start} {joint} {last.text}", :all_of([head.meant, sides]))
  }

  // "With" could have a plain "or" too, so there it takes the comma to settle it.
  sides = Definition.any_of([conjunction(parts + [head.meant]), last.meant])
  expect_meaning(topic, "{start} with {head.text}, or {last.text}", :all_of([head.meant, sides]))
  expect reading(topic, "{start} with {head.text} or {last.text}") == which_or
}

test "either may share its or with a bracket or a with that follows it directly" {
  alternatives = each("(meat or cheese)", "with meat or cheese", "with meat or with cheese")
  expect reading(:sandwich, "bread either {alternatives}, and hot or sweet")
    == "has bread and (has meat or has cheese) and (is hot or is sweet)"
}

test "he asks about an either that has no or of its own" {
  line = each(
    "either bread with meat or a bun with cheese",
    "either without meat or wrapped",
    "either bread unless hot, or wrapped",
    "(either bread) or wrapped",
    "either bread",
  )
  expect reading(:sandwich, line) == which_or
}

// "Either" with a denial on its first side

test "either keeps its or after a denial has stopped" (topic: Topic, draws: [u8; 5]) {
  known = plain_names(topic)
  (head, denied, other) = (pick(known, draws[0]), pick(known, draws[1]), pick(known, draws[2]))
  next = pick(new_phrases(topic, draws[3]), draws[4])
  expect_meaning(
    topic,
    "{head.text} and either not {denied.text} {next.text} or {other.text}",
    :all_of([head.meant, :any_of([:all_of([:negated(denied.meant), next.meant]), other.meant])]),
  )
}

test "either keeps its or from a denial's plain list" (topic: Topic, draws: [u8; 4]) {
  known = plain_names(topic).map(name => name.without_verbs())
  (head, first, last) = (pick(known, draws[0]), pick(known, draws[1]), pick(known, draws[2]))
  denial = "{pick(list_denials.split('/').list(), draws[3])} {first.text}"
  (pair, denied) = ("{denial} or {last.text}", Definition.negated(first.meant))
  for line in ["either {pair}", "either with {pair}", "either ({pair})"] {
    expect_meaning(topic, line, :any_of([denied, last.meant]))
  }

  for separator in Separator.all {
    line = "either {denial}{separator.text} {head.text} or {last.text}"
    expect_meaning(topic, line, :any_of([denied, head.meant, last.meant]))
  }

  expect_meaning(topic, "either {head.text} and {pair}", :any_of([
    :all_of([head.meant, denied]),
    last.meant,
  ]))

  // An "or" that "with" takes was never the one that goes with "either".
  expect_meaning(topic, "either {head.text} with {pair}, or {head.text}", :any_of([
    :all_of([head.meant, :negated(:any_of([first.meant, last.meant]))]),
    head.meant,
  ]))
  expect_meaning(topic, "either {head.text} with {first.text} or {last.text} and {pair}", :any_of([
    :all_of([head.meant, :any_of([first.meant, last.meant]), denied]),
    last.meant,
  ]))
}
