// Holds his reading of a line against what the student meant by it.
import ./definitions { Definition, conjunction, disjunction }
import ./features { Topic }
import ./helpers { heard, pick }
import ./readings/drawn_lists {
  Alternatives, LongList, Separator, list_denials, list_endings, list_openings, list_verbs,
}
import ./readings/meanings {
  Phrase, Said, expect_definition, expect_meaning, names, new_phrases, plain_names, reading,
}

test "a denial doesn't swallow the rest of the sentence" {
  expect reading(:sandwich, "a filling that is not sweet between two slices of bread")
    == "has a filling and is not sweet and has two outer pieces and has bread"
  expect reading(:sandwich, "bread without meat that is hot")
    == "has bread and has no meat and is hot"
  expect reading(:chair, "a seat with no arms for one person")
    == "can be sat on and has no arms and is for one person"
  expect reading(:chair, "something that is not alive that you can sit on")
    == "is not alive and can be sat on"
  expect reading(:chair, "and not padded that has a back") == "is not padded and has a back"
  expect reading(:pet, "a living animal that is not human kept for company")
    == "is alive and is an animal and is not human and is kept for company"
  expect reading(:pet, "not furry kept by a person") == "is not furry and has an owner"
}

test "a denial covers a whole phrase" {
  expect reading(:sandwich, "bread and no sweet filling")
    == "has bread and is not such that (it is sweet and has a filling)"
  expect reading(:sandwich, "edible and not {each("", "between")} two slices of bread")
    == "is edible and is not such that (it has two outer pieces and has bread)"
  expect reading(:sandwich, "not (meat that is hot)") == "is not such that (it has meat and is hot)"
}

type Denial = no | lacking | neither | without | is_not

test "a denial covers just its own phrase" (
  topic: Topic,
  denial: Denial,
  phrase: Phrase,
  draw: u8,
) {
  denied = phrase.said(topic)
  for next in new_phrases(topic, draw) {
    line = "{denial.name.replace("_", " ")} {denied.text} {next.text}"
    expect_meaning(topic, line, :all_of([:negated(denied.meant), next.meant]))
  }
}

test "alternatives and brackets are denied whole" (
  topic: Topic,
  phrases: [Phrase; 2],
  draws: [u8; 2],
) {
  (first, second) = (phrases[0].said(topic), phrases[1].said(topic))
  next = pick(new_phrases(topic, draws[0]), draws[1])
  expect_meaning(topic, "without {first.text} or {second.text} {next.text}", :all_of([
    :negated(:any_of([first.meant, second.meant])),
    next.meant,
  ]))
  expect_meaning(topic, "not (no {first.text} {next.text}) {second.text}", conjunction([
    :negated(:all_of([:negated(first.meant), next.meant])),
    second.meant,
  ]))
}

test "the end of a denial doesn't part either from its or" (topic: Topic, draws: [u8; 5]) {
  known = plain_names(topic)
  (head, denied, other) = (pick(known, draws[0]), pick(known, draws[1]), pick(known, draws[2]))
  next = pick(new_phrases(topic, draws[3]), draws[4])
  expect_meaning(
    topic,
    "{head.text} and either not {denied.text} {next.text} or {other.text}",
    :all_of([head.meant, :any_of([:all_of([:negated(denied.meant), next.meant]), other.meant])]),
  )
}

test "the meat gets the bread as well as the cheese" {
  expect reading(:sandwich, "meat or cheese between two slices of bread")
    == "(has meat or has cheese) and has two outer pieces and has bread"
  expect reading(:sandwich, "meat, cheese, or a filling on bread")
    == "(has meat or has cheese or has a filling) and has bread"
  for line in [
    "A sandwich is meat or cheese in a bun",
    "Anything with meat or cheese in a bun is a sandwich",
    "meat or cheese in (a bun)",
  ] {
    expect reading(:sandwich, line) == "(has meat or has cheese) and has a bun"
  }
}

test "only a phrase straight after an opening list of single features is shared" {
  expect reading(:sandwich, "a filling in a bun or a filling between two slices of bread")
    == "(has a filling and has a bun) or (has a filling and has two outer pieces and has bread)"
  for (line, first) in [
    ("meat or cheese that is in a bun", "has meat"),
    ("meat or cheese and in a bun", "has meat"),
    ("meat or cheese with a bun", "has meat"),
    ("meat or (cheese in a bun)", "has meat"),
    ("Meat. Or cheese in a bun", "has meat"),
    ("and meat or cheese in a bun", "has meat"),
    ("no meat, or cheese in a bun", "has no meat"),
    ("no meat or has cheese in a bun", "has no meat"),
    ("hot meat or cheese in a bun", "(is hot and has meat)"),
  ] {
    expect reading(:sandwich, line) == "{first} or (has cheese and has a bun)"
  }

  expect reading(:sandwich, "meat, or cheese, in a bun or wrapped but hot")
    == "has meat or ((has cheese or has a bun or is wrapped) and is hot)"
}

test "a phrase after an opening list applies to all of it" (
  topic: Topic,
  alternatives: Alternatives,
  phrase: Phrase,
  has_comma: Bool,
) {
  list = alternatives.said(topic, if has_comma { ", or" } else { " or" })
  place = phrase.said(topic)
  var places = ["in a", "on"].map(word => Said { ..place, text: "{word} {place.text}" })
  if topic is :sandwich {
    places.push(Said { text: "between two slices", meant: :has(:two_pieces) })
  }

  for Said { text, meant } in places {
    shared = conjunction([list.meant, meant])
    for opening in ["", "either", "A {topic.name} is", "something is a {topic.name} if it has"] {
      expect_definition(topic, "{opening} {list.text} {text}", shared)
    }

    expect_definition(topic, "{list.text}, {text}", shared)
    expect_definition(topic, "{list.text} {text} or {place.text}", :any_of([shared, place.meant]))
  }
}

test "the last comma doesn't break a list" {
  expect reading(:sandwich, "two pieces of bread with meat, cheese, or a filling")
    == "has two outer pieces and has bread and (has meat or has cheese or has a filling)"
  expect reading(:sandwich, "bread without meat, cheese, or filling")
    == "has bread and is not such that (it has meat or has cheese or has a filling)"
  expect reading(:sandwich, "edible but hot, sweet, or wrapped")
    == "is edible and (is hot or is sweet or is wrapped)"
}

test "the last comma doesn't break a list that starts a new phrase" {
  expect reading(:pet, "an animal for company, for food, or a job but not human")
    == "((is an animal and is kept for company) or is kept for food or has a job) and is not human"
}

test "the last comma doesn't break a list of phrases" {
  for (line, meant) in [
    (
      "bread without meat, cheese, or a sweet filling",
      "has bread and is not such that (it has meat or has cheese or (is sweet and has a filling))",
    ),
    (
      "bread with no sweet filling, cheese, or meat",
      "has bread and is not such that (it (is sweet and has a filling) or has cheese or has meat)",
    ),
    (
      "a filling with a bun, flatbread, or two slices of bread",
      "has a filling and (has a bun or has flatbread or (has two outer pieces and has bread))",
    ),
    (
      "and it has no hot meat, cheese, layers, or sweet filling",
      "is not such that (it (is hot and has meat) or has cheese or has many layers or (is sweet"
        + " and has a filling))",
    ),
  ] {
    expect reading(:sandwich, line) == meant
  }
}

test "a comma before each or doesn't break a list" {
  for (line, meant) in [
    (
      "meat, or cheese, or a filling but not sweet",
      "(has meat or has cheese or has a filling) and is not sweet",
    ),
    (
      "meat, or cheese, or layers, or a filling, and bread",
      "(has meat or has cheese or has many layers or has a filling) and has bread",
    ),
    (
      "bread without meat, or cheese, or a filling",
      "has bread and is not such that (it has meat or has cheese or has a filling)",
    ),
    (
      "bread with meat, or a bun, or flatbread with cheese",
      "(has bread and has meat) or has a bun or (has flatbread and has cheese)",
    ),
  ] {
    expect reading(:sandwich, line) == meant
  }
}

test "any other comma before an or still divides the line" {
  for (left, right) in [
    ("bread with meat", "cheese"),
    ("bread with meat", "cheese or a bun"),
    ("bread with hot meat, cheese", "in a bun"),
    ("bread with meat, some hot cheese", "a bun"),
    ("bread with meat, cheese in a bun", "a filling"),
    ("bread with meat, cheese between two slices", "a bun"),
    ("bread with meat, cheese", "has a hot bun"),
    ("bread with meat, hot cheese", "can be eaten"),
    ("bread with meat or cheese", "a sweet filling"),
    ("bread with meat, cheese", "no bun"),
    ("bread with meat or cheese", "a tortilla with a filling"),
    ("bread with meat or cheese", "a filling in a bun"),
    ("bread with meat or cheese", "wrapped and hot"),
    ("edible but hot and sweet or folded", "wrapped"),
  ] {
    expect reading(:sandwich, "{left}, or {right}")
      == reading(:sandwich, "({left.replace(",", ") or (")}) or ({right})")
  }

  expect reading(:sandwich, "Bread with meat or cheese. Or a bun.")
    == "(has bread and (has meat or has cheese)) or has a bun"
}

test "a long list stays whole" (topic: Topic, alternatives: LongList, draw: u8) {
  Said { text, meant } = pick(plain_names(topic), draw)
  for last_or in [" or", ", or"] {
    list = alternatives.said(topic, last_or)
    for link in ["with", "but", ", and", ". It is", "and either"] {
      expect_meaning(topic, "{text} {link} {list.text}", :all_of([meant, list.meant]))
    }

    plain = list.without_verbs().text
    expect_meaning(topic, "{text} that is {plain}", :all_of([meant, list.meant]))
    for denial in list_denials.split('/') {
      line = "{text} that {denial} {plain}"
      expect heard(topic, line) == :statement(:definition(:all_of([meant, :negated(list.meant)])))
    }

    expect_meaning(topic, "{text} without {list.text}", :all_of([meant, :negated(list.meant)]))
    expect_meaning(topic, "{list.text} but {text}", :all_of([list.meant, meant]))
  }
}

test "a list's last comma makes no difference, wherever the list stands" (draws: [u8; 3]) {
  items = draws.map(draw => pick(names(:sandwich), draw).text)
  for before in "/hot, bread with/bread but not/with a filling of/hot but bread that is".split(
    '/'
  ) {
    for after in "/in a bun/that is hot/and hot/, and hot/or hot/, or hot/unless hot".split('/') {
      (start, end) = ("{before} {items[0]}, {items[1]}", "or {items[2]} {after}")
      expect reading(:sandwich, "{start}, {end}") == reading(:sandwich, "{start} {end}")
    }
  }
}

test "a list's last comma makes no difference after another phrase" (topic: Topic, draws: [u8; 4]) {
  words = draws.map(draw => pick(plain_names(topic), draw).text)
  for first in new_phrases(topic, draws[3]) {
    start = "{words[0]} but {words[0]} {first.text}, {words[1]}"
    end = "or {words[2]} but not {words[3]}"
    expect reading(topic, "{start}, {end}") == reading(topic, "{start} {end}")
  }
}

test "the last comma makes no difference to any list of phrases, wherever it stands" (
  topic: Topic,
  phrases: [Phrase; 5],
  draws: [u8; 3],
) {
  items = phrases[draws[0] % 3..].map(phrase => {
    Phrase { ..phrase, others: phrase.others.first_items(2) }.said(topic).without_verbs().text
  })

  other = pick(plain_names(topic), draws[1]).text
  after = pick(list_endings.split('/').list(), draws[2]).replace("X", other)
  for before in list_openings.replace("X", other).split('/') {
    start = "{before} {items[..items.size - 1].join(", the ")}"
    end = "or a {items[items.size - 1]} {after}"
    expect reading(topic, "{start}, {end}") == reading(topic, "{start} {end}")
  }
}

test "a list with a comma before each or is one condition" (
  topic: Topic,
  drawn: [u8; 5],
  draws: [u8; 2],
) {
  known = plain_names(topic).map(name => name.without_verbs())
  items = drawn[draws[0] % 3..].map(draw => pick(known, draw))
  list = items.map(item => item.text).join(", or ")
  one_of = Definition.any_of(items.map(item => item.meant))
  other = pick(known, draws[1])
  for (openings, meant) in [
    ("/with/either/{list_verbs}", one_of),
    ("without/{list_denials}", Definition.negated(one_of)),
  ] {
    for opening in openings.split('/') {
      for link in ["but", ", and", "."] {
        expect_meaning(topic, "it {opening} {list} {link} {other.text}", :all_of([
          meant,
          other.meant,
        ]))
      }

      link = if opening.is_empty() { "but" } else { "and" }
      expect_meaning(topic, "{other.text} {link} {opening} {list}", :all_of([other.meant, meant]))
    }
  }
}

test "three features that aren't one list are still divided at the first comma" {
  for (line, meant) in [
    ("hot and meat, or cheese, or a bun but sweet", "(hot and meat) or cheese or (bun and sweet)"),
    ("meat, or cheese, or a hot bun but sweet", "meat or cheese or (hot and bun and sweet)"),
    ("Meat. Or cheese, or a bun but sweet", "meat or cheese or (bun and sweet)"),
    ("no hot meat, or cheese, or a bun", "(no hot meat) or cheese or bun"),
    ("no meat, or hot cheese, or a bun", "(no meat) or hot cheese or bun"),
    ("no meat, or cheese, or a hot bun", "(no meat) or cheese or hot bun"),
    ("no meat, or cheese, or has a bun", "(no meat) or cheese or bun"),
    ("no meat, or cheese or a bun", "(no meat) or cheese or bun"),
    ("no meat, or cheese, layers, or a bun", "(no meat) or cheese or layers or bun"),
    ("hot and either no meat, or cheese, or a bun", "hot and ((no meat) or cheese or bun)"),
  ] {
    expect heard(:sandwich, line) == heard(:sandwich, meant)
  }
}

test "neither denies the middle of its list too" {
  expect reading(:sandwich, "bread that is neither hot, sweet{each("", ",")} nor wrapped")
    == "has bread and is not hot and is not sweet and is not wrapped"
}

test "nor stays with its neither" {
  expect reading(:sandwich, "either wrapped or neither hot nor sweet")
    == "is wrapped or (is not hot and is not sweet)"
}

table NorSeparator | text: Str {
  comma            | ","
  plain_nor        | "nor"
  comma_nor        | ", nor"
}

test "neither excludes each item of its list, wherever that stands" (
  topic: Topic,
  draws: [u8; 3],
  middle: List<(NorSeparator, u8)>,
) {
  known = plain_names(topic)
  (head, first, last) = (pick(known, draws[0]), pick(known, draws[1]), pick(known, draws[2]))
  for link in ["", "with"] {
    var text = "neither {link} {first.text}", parts: List<Definition> = [:negated(first.meant)]
    for (separator, draw) in middle {
      item = pick(known, draw)
      text += " {separator.text} {link} {item.text}"
      parts.push(:negated(item.meant))
    }

    text += " nor {link} {last.text}"
    meant = conjunction(parts + [:negated(last.meant)])
    expect_meaning(topic, text, meant)
    expect_meaning(topic, "not {text}", :negated(meant))
    expect_meaning(topic, "{head.text}, {text}", conjunction([head.meant, meant]))
    for opening in ["", "either", "with"] {
      expect_meaning(topic, "{opening} {head.text} or {text}", :any_of([head.meant, meant]))
    }
  }
}

test "nor denies nothing before it unless a denial opened the list" (topic: Topic, draws: [u8; 3]) {
  known = plain_names(topic)
  (first, middle, last) = (pick(known, draws[0]), pick(known, draws[1]), pick(known, draws[2]))
  for (opening, meant) in [
    ("{first.text}", first.meant),
    ("(not {first.text})", Definition.negated(first.meant)),
    ("not {last.text} and {first.text}", Definition.all_of([:negated(last.meant), first.meant])),
  ] {
    line = "{opening}, {middle.text}, nor {last.text}"
    expect_meaning(topic, line, conjunction([meant, middle.meant, :negated(last.meant)]))
  }
}

test "a second without doesn't cancel the first" {
  expect reading(:chair, "a seat without arms or without wheels")
    == "can be sat on and (has no arms or has no wheels)"
  expect reading(:chair, "a seat without wheels or with a back")
    == "can be sat on and (has no wheels or has a back)"
}

table Sign    | text: Str     | is_denial: Bool {
  having      | "with"        | false
  without     | "without"     | true
  with_no     | "with no"     | true
  no          | "no"          | true
  that_is_not | "that is not" | true
}

test "an alternative that has its own with or denial means just what it says" (
  topic: Topic,
  draws: [u8; 2],
  others: List<(Sign, Phrase)>,
) {
  (head, first) = (pick(plain_names(topic), draws[0]), pick(plain_names(topic), draws[1]))
  for (opening, meant) in [("with", first.meant), ("without", Definition.negated(first.meant))] {
    var line = "{head.text} {opening} {first.text}", parts: List<Definition> = [meant]
    for (sign, phrase) in others {
      other = phrase.said(topic)
      line += " or {sign.text} {other.text}"
      parts.push(if sign.is_denial { :negated(other.meant) } else { other.meant })
    }

    expect_meaning(topic, line, :all_of([head.meant, disjunction(parts)]))
  }
}

const which_or = `Which "or" goes with that "either"? Put each side in brackets.`

test "either keeps its or after a long first alternative" {
  expect reading(:sandwich, "edible and either bread and meat or a filling")
    == "is edible and ((has bread and has meat) or has a filling)"
  expect reading(:sandwich, "edible and either bread, or a filling")
    == "is edible and (has bread or has a filling)"
}

test "he asks about an either that has no or of its own" {
  line = each(
    "either bread with meat or a bun with cheese",
    "either without meat or wrapped",
    "either bread unless hot, or wrapped",
    "(either bread) or wrapped",
    "either bread",
  )
  expect reading(:sandwich, line) == which_or
}

test "either may share its or with a bracket or a with that follows it directly" {
  alternatives = each("(meat or cheese)", "with meat or cheese", "with meat or with cheese")
  expect reading(:sandwich, "bread either {alternatives}, and hot or sweet")
    == "has bread and (has meat or has cheese) and (is hot or is sweet)"
}

table Condition | text: Str     | is_denial: Bool {
  plain_and     | "and"         | false
  comma_and     | ", and"       | false
  and_not       | "and not"     | true
  but_not       | "but not"     | true
  that_is_not   | "that is not" | true
}

test "what comes before either applies to both of its sides, however long the first is" (
  topic: Topic,
  draws: [u8; 3],
  conditions: List<(Condition, u8)>,
) {
  known = plain_names(topic)
  (head, first, last) = (pick(known, draws[0]), pick(known, draws[1]), pick(known, draws[2]))
  var start = "{head.text} and either {first.text}", parts: List<Definition> = [first.meant]
  for (condition, draw) in conditions {
    next = pick(known, draw)
    start += " {condition.text} {next.text}"
    parts.push(if condition.is_denial { :negated(next.meant) } else { next.meant })
  }

  for joint in ["or", ", or"] {
    sides = Definition.any_of([conjunction(parts), last.meant])
    expect_meaning(topic, "{start} {joint} {last.text}", :all_of([head.meant, sides]))
  }

  // "With" could have a plain "or" too, so there it takes the comma to settle it.
  sides = Definition.any_of([conjunction(parts + [head.meant]), last.meant])
  expect_meaning(topic, "{start} with {head.text}, or {last.text}", :all_of([head.meant, sides]))
  expect reading(topic, "{start} with {head.text} or {last.text}") == which_or
}

test "no back or arms means neither" {
  for (line, meant) in [
    (
      "furniture with no back or arms",
      "is furniture and is not such that (it has a back or has arms)",
    ),
    (
      "a seat that doesn't have arms, wheels, or legs",
      "can be sat on and is not such that (it has arms or has wheels or has legs)",
    ),
    (
      "a seat with no arms or wheels for one person",
      "can be sat on and is not such that (it has arms or has wheels) and is for one person",
    ),
    ("and not padded or wooden", "is not such that (it is padded or is wooden)"),
    ("has no arms or has wheels", "has no arms or has wheels"),
    ("either not padded or wooden", "is not padded or is wooden"),
  ] {
    expect reading(:chair, line) == meant
  }

  expect reading(:sandwich, "bread that has no sweet filling or cheese")
    == "has bread and is not such that (it (is sweet and has a filling) or has cheese)"
}

// Either single features, with commas anywhere that a list may have them, or longer phrases.
type PlainList =
  | features(LongList, has_last_comma: Bool)
  | phrases([Phrase; 2], List<(Phrase, Bool)>)

fn PlainList.said(self, topic: Topic) -> Said {
  match self {
    :features(list, has_last_comma) => {
      // "A or B, or C" is a list only if no phrase follows, so "a long list stays whole" has those.
      is_serial = has_last_comma and list.earlier.last() is some((_, :comma))
      list.said(topic, if is_serial { ", or" } else { " or" })
    }
    :phrases(last_two, earlier) => {
      var text = "", parts = List<Definition>()
      for (phrase, has_comma) in earlier + [(last_two[0], false)] {
        item = phrase.said(topic)
        text += "{item.text}{if has_comma { "," } else { " or" }} "
        parts.push(item.meant)
      }

      last = last_two[1].said(topic)
      Said { text: text + last.text, meant: :any_of(parts + [last.meant]) }
    }
  }
}

test "a denial covers all of a plain list, and nothing around it" (
  topic: Topic,
  plain: PlainList,
  draws: [u8; 3],
) {
  list = plain.said(topic).without_verbs()
  text = "{pick(list_denials.split('/').list(), draws[0])} {list.text}"
  expect_one_condition(topic, Said { text, meant: :negated(list.meant) }, draws[1], draws[2])
}

// These words mean the same, and leave their neighbors alone, wherever they stand.
fn expect_one_condition(topic: Topic, condition: Said, head_draw: u8, next_draw: u8) {
  Said { text, meant } = condition
  head = pick(plain_names(topic), head_draw)
  for link in ["that", "with", "and", "but", ",", ", which", "and something that"] {
    expect_meaning(topic, "{head.text} {link} {text}", :all_of([head.meant, meant]))
  }

  for link in ["and", ", and", ",", "with"] {
    expect_meaning(topic, "it {text} {link} {head.text}", :all_of([meant, head.meant]))
  }

  // "That" and "which" take the last phrase out of a verb's list, which has a test of its own.
  followers = new_phrases(topic, head_draw)
    .filter(said => meant is :negated(_) or said.text.words().first() is not some("that" | "which"))
  next = pick(followers, next_draw)
  expect_meaning(topic, "it {text} {next.text}", :all_of([meant, next.meant]))
  expect_meaning(topic, "{head.text} unless {text}", :unless(head.meant, meant))
  expect_meaning(topic, "either {head.text} or {text}", disjunction([head.meant, meant]))
  expect_meaning(topic, "either ({text}) or {head.text}", disjunction([meant, head.meant]))
  line = "either {head.text}, ({text}) or {head.text}"
  expect_meaning(topic, line, disjunction([head.meant, meant, head.meant]))
}

// Ways to go on to an alternative that isn't part of a plain list.
const other_ors = ", or/. Or/or has/or it is/or with/or in a/or some/or must be"

test "a denial doesn't reach an alternative that's outside a plain list" (
  topic: Topic,
  draws: [u8; 3],
) {
  (first, last) = (pick(plain_names(topic), draws[0]), pick(plain_names(topic), draws[1]))
  start = "it {pick(list_denials.split('/').list(), draws[2])} {first.text}"
  for joint in other_ors.split('/') {
    expect_meaning(topic, "{start} {joint} {last.text}", :any_of([
      :negated(first.meant),
      last.meant,
    ]))
  }
}

expect reading(:sandwich, "it is not hot or can be eaten") == "is not hot or is edible"

test "either keeps its or from a denial" (topic: Topic, draws: [u8; 4]) {
  known = plain_names(topic).map(name => name.without_verbs())
  (head, first, last) = (pick(known, draws[0]), pick(known, draws[1]), pick(known, draws[2]))
  denial = "{pick(list_denials.split('/').list(), draws[3])} {first.text}"
  (pair, denied) = ("{denial} or {last.text}", Definition.negated(first.meant))
  for line in ["either {pair}", "either with {pair}", "either ({pair})"] {
    expect_meaning(topic, line, :any_of([denied, last.meant]))
  }

  for separator in Separator.all {
    line = "either {denial}{separator.text} {head.text} or {last.text}"
    expect_meaning(topic, line, :any_of([denied, head.meant, last.meant]))
  }

  expect_meaning(topic, "either {head.text} and {pair}", :any_of([
    :all_of([head.meant, denied]),
    last.meant,
  ]))

  // An "or" that "with" takes was never the one that goes with "either".
  expect_meaning(topic, "either {head.text} with {pair}, or {head.text}", :any_of([
    :all_of([head.meant, :negated(:any_of([first.meant, last.meant]))]),
    head.meant,
  ]))
  expect_meaning(topic, "either {head.text} with {first.text} or {last.text} and {pair}", :any_of([
    :all_of([head.meant, :any_of([first.meant, last.meant]), denied]),
    last.meant,
  ]))
}

test "the last item doesn't escape the sentence" {
  expect reading(:chair, "furniture that has a back or arms")
    == "is furniture and (has a back or has arms)"
  expect reading(:chair, "a seat that has legs and is made of wood or padded")
    == "can be sat on and has legs and (is wooden or is padded)"
  expect reading(:chair, "unless it has wheels or arms and is fixed")
    == "(has wheels or has arms) and is not movable"
  expect reading(:sandwich, "a filling that is hot or sweet between two slices of bread")
    == "has a filling and (is hot or is sweet) and has two outer pieces and has bread"
  expect reading(:sandwich, "bread that has meat or a bun that has cheese")
    == "(has bread and has meat) or (has a bun and has cheese)"
}

test "a plain list after a verb is one condition" (topic: Topic, plain: PlainList, draws: [u8; 3]) {
  list = plain.said(topic).without_verbs()
  text = "{pick(list_verbs.split('/').list(), draws[0])} {list.text}"
  expect_one_condition(topic, Said { text, meant: list.meant }, draws[1], draws[2])
}

test "a phrase with its own that or which leaves a verb's list, but not a denial's" (
  topic: Topic,
  phrase: Phrase,
  draws: [u8; 4],
) {
  known = plain_names(topic).map(name => name.without_verbs())
  (head, first, second) = (pick(known, draws[0]), pick(known, draws[1]), pick(known, draws[2]))
  start = "{head.text} that {pick(list_verbs.split('/').list(), draws[3])}"
  last = phrase.said(topic).without_verbs()
  other = conjunction([last.meant, :negated(head.meant)])
  for relative in ["that", "which"] {
    end = "or {last.text} {relative} is not {head.text}"
    expect reading(topic, "{start} {first.text} {end}")
      == reading(topic, "({start} {first.text}) {end}")

    for separator in [",", " or"] {
      list = "{first.text}{separator} {second.text} {end}"
      expect_meaning(topic, "{start} {list}", :any_of([
        :all_of([head.meant, :any_of([first.meant, second.meant])]),
        other,
      ]))
      expect_meaning(topic, "{start} no {list}", :all_of([
        head.meant,
        :negated(:any_of([first.meant, second.meant, last.meant])),
        :negated(head.meant),
      ]))
    }
  }
}

test "a verb takes no or that's outside a plain list" (topic: Topic, draws: [u8; 4]) {
  known = plain_names(topic)
  (head, first, last) = (pick(known, draws[0]), pick(known, draws[1]), pick(known, draws[2]))
  start = "{head.text} and {pick(list_verbs.split('/').list(), draws[3])} {first.text}"
  meant = Definition.any_of([:all_of([head.meant, first.meant]), last.meant])
  for joint in other_ors.split('/') { expect_meaning(topic, "{start} {joint} {last.text}", meant) }

  expect_meaning(topic, "either {start} or {last.text}", meant)
  expect_meaning(topic, "{head.text} and having {first.text} or {last.text}", meant)
}
