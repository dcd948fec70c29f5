// Holds his reading of a line against what the student meant by it.
import ./definitions { Definition, conjunction, disjunction }
import ./features { Topic }
import ./helpers { heard, pick }
import ./readings/drawn_lists {
  Alternatives, LongList, list_denials, list_endings, list_openings, list_verbs,
}
import ./readings/meanings {
  Phrase, Said, expect_definition, expect_meaning, names, new_phrases, plain_names, reading,
}

test "the meat gets the bread as well as the cheese" {
  expect reading(:sandwich, "meat or cheese between two slices of bread")
    == "(has meat or has cheese) and has two outer pieces and has bread"
  expect reading(:sandwich, "meat, cheese, or a filling on bread")
    == "(has meat or has cheese or has a filling) and has bread"
  for line in [
    "A sandwich is meat or cheese in a bun",
    "Anything with meat or cheese in a bun is a sandwich",
    "meat or cheese in (a bun)",
  ] {
    expect reading(:sandwich, line) == "(has meat or has cheese) and has a bun"
  }
}

test "only a phrase straight after an opening list of single features is shared" {
  expect reading(:sandwich, "a filling in a bun or a filling between two slices of bread")
    == "(has a filling and has a bun) or (has a filling and has two outer pieces and has bread)"
  for (line, first) in [
    ("meat or cheese that is in a bun", "has meat"),
    ("meat or cheese and in a bun", "has meat"),
    ("meat or cheese with a bun", "has meat"),
    ("meat or (cheese in a bun)", "has meat"),
    ("Meat. Or cheese in a bun", "has meat"),
    ("and meat or cheese in a bun", "has meat"),
    ("no meat, or cheese in a bun", "has no meat"),
    ("no meat or has cheese in a bun", "has no meat"),
    ("hot meat or cheese in a bun", "(is hot and has meat)"),
  ] {
    expect reading(:sandwich, line) == "{first} or (has cheese and has a bun)"
  }

  expect reading(:sandwich, "meat, or cheese, in a bun or wrapped but hot")
    == "has meat or ((has cheese or has a bun or is wrapped) and is hot)"
}

test "a phrase after an opening list applies to all of it" (
  topic: Topic,
  alternatives: Alternatives,
  phrase: Phrase,
  has_comma: Bool,
) {
  list = alternatives.said(topic, if has_comma { ", or" } else { " or" })
  place = phrase.said(topic)
  var places = ["in a", "on"].map(word => Said { ..place, text: "{word} {place.text}" })
  if topic is :sandwich {
    places.push(Said { text: "between two slices", meant: :has(:two_pieces) })
  }

  for Said { text, meant } in places {
    shared = conjunction([list.meant, meant])
    for opening in ["", "either", "A {topic.name} is", "something is a {topic.name} if it has"] {
      expect_definition(topic, "{opening} {list.text} {text}", shared)
    }

    expect_definition(topic, "{list.text}, {text}", shared)
    expect_definition(topic, "{list.text} {text} or {place.text}", :any_of([shared, place.meant]))
  }
}

test "the last comma doesn't break a list" {
  expect reading(:sandwich, "two pieces of bread with meat, cheese, or a filling")
    == "has two outer pieces and has bread and (has meat or has cheese or has a filling)"
  expect reading(:sandwich, "bread without meat, cheese, or filling")
    == "has bread and is not such that (it has meat or has cheese or has a filling)"
  expect reading(:sandwich, "edible but hot, sweet, or wrapped")
    == "is edible and (is hot or is sweet or is wrapped)"
}

test "the last comma doesn't break a list that starts a new phrase" {
  expect reading(:pet, "an animal for company, for food, or a job but not human")
    == "((is an animal and is kept for company) or is kept for food or has a job) and is not human"
}

test "the last comma doesn't break a list of phrases" {
  for (line, meant) in [
    (
      "bread without meat, cheese, or a sweet filling",
      "has bread and is not such that (it has meat or has cheese or (is sweet and has a filling))",
    ),
    (
      "bread with no sweet filling, cheese, or meat",
      "has bread and is not such that (it (is sweet and has a filling) or has cheese or has meat)",
    ),
    (
      "a filling with a bun, flatbread, or two slices of bread",
      "has a filling and (has a bun or has flatbread or (has two outer pieces and has bread))",
    ),
    (
      "and it has no hot meat, cheese, layers, or sweet filling",
      "is not such that (it (is hot and has meat) or has cheese or has many layers or (is sweet"
        + " and has a filling))",
    ),
  ] {
    expect reading(:sandwich, line) == meant
  }
}

test "a comma before each or doesn't break a list" {
  for (line, meant) in [
    (
      "meat, or cheese, or a filling but not sweet",
      "(has meat or has cheese or has a filling) and is not sweet",
    ),
    (
      "meat, or cheese, or layers, or a filling, and bread",
      "(has meat or has cheese or has many layers or has a filling) and has bread",
    ),
    (
      "bread without meat, or cheese, or a filling",
      "has bread and is not such that (it has meat or has cheese or has a filling)",
    ),
    (
      "bread with meat, or a bun, or flatbread with cheese",
      "(has bread and has meat) or has a bun or (has flatbread and has cheese)",
    ),
  ] {
    expect reading(:sandwich, line) == meant
  }
}

test "any other comma before an or still divides the line" {
  for (left, right) in [
    ("bread with meat", "cheese"),
    ("bread with meat", "cheese or a bun"),
    ("bread with hot meat, cheese", "in a bun"),
    ("bread with meat, some hot cheese", "a bun"),
    ("bread with meat, cheese in a bun", "a filling"),
    ("bread with meat, cheese between two slices", "a bun"),
    ("bread with meat, cheese", "has a hot bun"),
    ("bread with meat, hot cheese", "can be eaten"),
    ("bread with meat or cheese", "a sweet filling"),
    ("bread with meat, cheese", "no bun"),
    ("bread with meat or cheese", "a tortilla with a filling"),
    ("bread with meat or cheese", "a filling in a bun"),
    ("bread with meat or cheese", "wrapped and hot"),
    ("edible but hot and sweet or folded", "wrapped"),
  ] {
    expect reading(:sandwich, "{left}, or {right}")
      == reading(:sandwich, "({left.replace(",", ") or (")}) or ({right})")
  }

  expect reading(:sandwich, "Bread with meat or cheese. Or a bun.")
    == "(has bread and (has meat or has cheese)) or has a bun"
}

test "a long list stays whole" (topic: Topic, alternatives: LongList, draw: u8) {
  Said { text, meant } = pick(plain_names(topic), draw)
  for last_or in [" or", ", or"] {
    list = alternatives.said(topic, last_or)
    for link in ["with", "but", ", and", ". It is", "and either"] {
      expect_meaning(topic, "{text} {link} {list.text}", :all_of([meant, list.meant]))
    }

    plain = list.without_verbs().text
    expect_meaning(topic, "{text} that is {plain}", :all_of([meant, list.meant]))
    for denial in list_denials.split('/') {
      line = "{text} that {denial} {plain}"
      expect heard(topic, line) == :statement(:definition(:all_of([meant, :negated(list.meant)])))
    }

    expect_meaning(topic, "{text} without {list.text}", :all_of([meant, :negated(list.meant)]))
    expect_meaning(topic, "{list.text} but {text}", :all_of([list.meant, meant]))
  }
}

test "a list's last comma makes no difference, wherever the list stands" (draws: [u8; 3]) {
  items = draws.map(draw => pick(names(:sandwich), draw).text)
  for before in "/hot, bread with/bread but not/with a filling of/hot but bread that is".split(
    '/'
  ) {
    for after in "/in a bun/that is hot/and hot/, and hot/or hot/, or hot/unless hot".split('/') {
      (start, end) = ("{before} {items[0]}, {items[1]}", "or {items[2]} {after}")
      expect reading(:sandwich, "{start}, {end}") == reading(:sandwich, "{start} {end}")
    }
  }
}

test "a list's last comma makes no difference after another phrase" (topic: Topic, draws: [u8; 4]) {
  words = draws.map(draw => pick(plain_names(topic), draw).text)
  for first in new_phrases(topic, draws[3]) {
    start = "{words[0]} but {words[0]} {first.text}, {words[1]}"
    end = "or {words[2]} but not {words[3]}"
    expect reading(topic, "{start}, {end}") == reading(topic, "{start} {end}")
  }
}

test "the last comma makes no difference to any list of phrases, wherever it stands" (
  topic: Topic,
  phrases: [Phrase; 5],
  draws: [u8; 3],
) {
  items = phrases[draws[0] % 3..].map(phrase => {
    Phrase { ..phrase, others: phrase.others.first_items(2) }.said(topic).without_verbs().text
  })

  other = pick(plain_names(topic), draws[1]).text
  after = pick(list_endings.split('/').list(), draws[2]).replace("X", other)
  for before in list_openings.replace("X", other).split('/') {
    start = "{before} {items[..items.size - 1].join(", the ")}"
    end = "or a {items[items.size - 1]} {after}"
    expect reading(topic, "{start}, {end}") == reading(topic, "{start} {end}")
  }
}

test "a list with a comma before each or is one condition" (
  topic: Topic,
  drawn: [u8; 5],
  draws: [u8; 2],
) {
  known = plain_names(topic).map(name => name.without_verbs())
  items = drawn[draws[0] % 3..].map(draw => pick(known, draw))
  list = items.map(item => item.text).join(", or ")
  one_of = Definition.any_of(items.map(item => item.meant))
  other = pick(known, draws[1])
  for (openings, meant) in [
    ("/with/either/{list_verbs}", one_of),
    ("without/{list_denials}", Definition.negated(one_of)),
  ] {
    for opening in openings.split('/') {
      for link in ["but", ", and", "."] {
        expect_meaning(topic, "it {opening} {list} {link} {other.text}", :all_of([
          meant,
          other.meant,
        ]))
      }

      link = if opening.is_empty() { "but" } else { "and" }
      expect_meaning(topic, "{other.text} {link} {opening} {list}", :all_of([other.meant, meant]))
    }
  }
}

test "three features that aren't one list are still divided at the first comma" {
  for (line, meant) in [
    ("hot and meat, or cheese, or a bun but sweet", "(hot and meat) or cheese or (bun and sweet)"),
    ("meat, or cheese, or a hot bun but sweet", "meat or cheese or (hot and bun and sweet)"),
    ("Meat. Or cheese, or a bun but sweet", "meat or cheese or (bun and sweet)"),
    ("no hot meat, or cheese, or a bun", "(no hot meat) or cheese or bun"),
    ("no meat, or hot cheese, or a bun", "(no meat) or hot cheese or bun"),
    ("no meat, or cheese, or a hot bun", "(no meat) or cheese or hot bun"),
    ("no meat, or cheese, or has a bun", "(no meat) or cheese or bun"),
    ("no meat, or cheese or a bun", "(no meat) or cheese or bun"),
    ("no meat, or cheese, layers, or a bun", "(no meat) or cheese or layers or bun"),
    ("hot and either no meat, or cheese, or a bun", "hot and ((no meat) or cheese or bun)"),
  ] {
    expect heard(:sandwich, line) == heard(:sandwich, meant)
  }
}

test "no back or arms means neither" {
  for (line, meant) in [
    (
      "furniture with no back or arms",
      "is furniture and is not such that (it has a back or has arms)",
    ),
    (
      "a seat that doesn't have arms, wheels, or legs",
      "can be sat on and is not such that (it has arms or has wheels or has legs)",
    ),
    (
      "a seat with no arms or wheels for one person",
      "can be sat on and is not such that (it has arms or has wheels) and is for one person",
    ),
    ("and not padded or wooden", "is not such that (it is padded or is wooden)"),
    ("has no arms or has wheels", "has no arms or has wheels"),
    ("either not padded or wooden", "is not padded or is wooden"),
  ] {
    expect reading(:chair, line) == meant
  }

  expect reading(:sandwich, "bread that has no sweet filling or cheese")
    == "has bread and is not such that (it (is sweet and has a filling) or has cheese)"
}

// Either single features, with commas anywhere that a list may have them, or longer phrases.
type PlainList =
  | features(LongList, has_last_comma: Bool)
  | phrases([Phrase; 2], List<(Phrase, Bool)>)

fn PlainList.said(self, topic: Topic) -> Said {
  match self {
    :features(list, has_last_comma) => {
      // "A or B, or C" is a list only if no phrase follows, so "a long list stays whole" has those.
      is_serial = has_last_comma and list.earlier.last() is some((_, :comma))
      list.said(topic, if is_serial { ", or" } else { " or" })
    }
    :phrases(last_two, earlier) => {
      var text = "", parts = List<Definition>()
      for (phrase, has_comma) in earlier + [(last_two[0], false)] {
        item = phrase.said(topic)
        text += "{item.text}{if has_comma { "," } else { " or" }} "
        parts.push(item.meant)
      }

      last = last_two[1].said(topic)
      Said { text: text + last.text, meant: :any_of(parts + [last.meant]) }
    }
  }
}

test "a denial covers all of a plain list, and nothing around it" (
  topic: Topic,
  plain: PlainList,
  draws: [u8; 3],
) {
  list = plain.said(topic).without_verbs()
  text = "{pick(list_denials.split('/').list(), draws[0])} {list.text}"
  expect_one_condition(topic, Said { text, meant: :negated(list.meant) }, draws[1], draws[2])
}

// These words mean the same, and leave their neighbors alone, wherever they stand.
fn expect_one_condition(topic: Topic, condition: Said, head_draw: u8, next_draw: u8) {
  Said { text, meant } = condition
  head = pick(plain_names(topic), head_draw)
  for link in ["that", "with", "and", "but", ",", ", which", "and something that"] {
    expect_meaning(topic, "{head.text} {link} {text}", :all_of([head.meant, meant]))
  }

  for link in ["and", ", and", ",", "with"] {
    expect_meaning(topic, "it {text} {link} {head.text}", :all_of([meant, head.meant]))
  }

  // "That" and "which" take the last phrase out of a verb's list, which has a test of its own.
  followers = new_phrases(topic, head_draw)
    .filter(said => meant is :negated(_) or said.text.words().first() is not some("that" | "which"))
  next = pick(followers, next_draw)
  expect_meaning(topic, "it {text} {next.text}", :all_of([meant, next.meant]))
  expect_meaning(topic, "{head.text} unless {text}", :unless(head.meant, meant))
  expect_meaning(topic, "either {head.text} or {text}", disjunction([head.meant, meant]))
  expect_meaning(topic, "either ({text}) or {head.text}", disjunction([meant, head.meant]))
  line = "either {head.text}, ({text}) or {head.text}"
  expect_meaning(topic, line, disjunction([head.meant, meant, head.meant]))
}

// Ways to go on to an alternative that isn't part of a plain list.
const other_ors = ", or/. Or/or has/or it is/or with/or in a/or some/or must be"

test "a denial doesn't reach an alternative that's outside a plain list" (
  topic: Topic,
  draws: [u8; 3],
) {
  (first, last) = (pick(plain_names(topic), draws[0]), pick(plain_names(topic), draws[1]))
  start = "it {pick(list_denials.split('/').list(), draws[2])} {first.text}"
  for joint in other_ors.split('/') {
    expect_meaning(topic, "{start} {joint} {last.text}", :any_of([
      :negated(first.meant),
      last.meant,
    ]))
  }
}

expect reading(:sandwich, "it is not hot or can be eaten") == "is not hot or is edible"

test "the last item doesn't escape the sentence" {
  expect reading(:chair, "furniture that has a back or arms")
    == "is furniture and (has a back or has arms)"
  expect reading(:chair, "a seat that has legs and is made of wood or padded")
    == "can be sat on and has legs and (is wooden or is padded)"
  expect reading(:chair, "unless it has wheels or arms and is fixed")
    == "(has wheels or has arms) and is not movable"
  expect reading(:sandwich, "a filling that is hot or sweet between two slices of bread")
    == "has a filling and (is hot or is sweet) and has two outer pieces and has bread"
  expect reading(:sandwich, "bread that has meat or a bun that has cheese")
    == "(has bread and has meat) or (has a bun and has cheese)"
}

test "a plain list after a verb is one condition" (topic: Topic, plain: PlainList, draws: [u8; 3]) {
  list = plain.said(topic).without_verbs()
  text = "{pick(list_verbs.split('/').list(), draws[0])} {list.text}"
  expect_one_condition(topic, Said { text, meant: list.meant }, draws[1], draws[2])
}

test "a phrase with its own that or which leaves a verb's list, but not a denial's" (
  topic: Topic,
  phrase: Phrase,
  draws: [u8; 4],
) {
  known = plain_names(topic).map(name => name.without_verbs())
  (head, first, second) = (pick(known, draws[0]), pick(known, draws[1]), pick(known, draws[2]))
  start = "{head.text} that {pick(list_verbs.split('/').list(), draws[3])}"
  last = phrase.said(topic).without_verbs()
  other = conjunction([last.meant, :negated(head.meant)])
  for relative in ["that", "which"] {
    end = "or {last.text} {relative} is not {head.text}"
    expect reading(topic, "{start} {first.text} {end}")
      == reading(topic, "({start} {first.text}) {end}")

    for separator in [",", " or"] {
      list = "{first.text}{separator} {second.text} {end}"
      expect_meaning(topic, "{start} {list}", :any_of([
        :all_of([head.meant, :any_of([first.meant, second.meant])]),
        other,
      ]))
      expect_meaning(topic, "{start} no {list}", :all_of([
        head.meant,
        :negated(:any_of([first.meant, second.meant, last.meant])),
        :negated(head.meant),
      ]))
    }
  }
}

test "a verb takes no or that's outside a plain list" (topic: Topic, draws: [u8; 4]) {
  known = plain_names(topic)
  (head, first, last) = (pick(known, draws[0]), pick(known, draws[1]), pick(known, draws[2]))
  start = "{head.text} and {pick(list_verbs.split('/').list(), draws[3])} {first.text}"
  meant = Definition.any_of([:all_of([head.meant, first.meant]), last.meant])
  for joint in other_ors.split('/') { expect_meaning(topic, "{start} {joint} {last.text}", meant) }

  expect_meaning(topic, "either {start} or {last.text}", meant)
  expect_meaning(topic, "{head.text} and having {first.text} or {last.text}", meant)
}
