// Whether a ", or" is part of a list, or divides the line.
import /src/definitions { Definition }
import /src/features { Topic }
import /src/helpers { heard, pick }
import ./drawn_lists { LongList, list_denials, list_endings, list_openings, list_verbs }
import ./meanings { Phrase, Said, expect_meaning, names, new_phrases, plain_names, reading }

// "A, B, or C", with single features

test "a list of single features may have a comma before its last or" {
  expect reading(:sandwich, "two pieces of bread with meat, cheese, or a filling")
    == "has two outer pieces and has bread and (has meat or has cheese or has a filling)"
  expect reading(:sandwich, "bread without meat, cheese, or filling")
    == "has bread and is not such that (it has meat or has cheese or has a filling)"
  expect reading(:sandwich, "edible but hot, sweet, or wrapped")
    == "is edible and (is hot or is sweet or is wrapped)"
}

test "a list may start at a feature that opens a new phrase, such as for company" {
  expect reading(:pet, "an animal for company, for food, or a job but not human")
    == "((is an animal and is kept for company) or is kept for food or has a job) and is not human"
}

test "a list that follows any new phrase reads the same without its last comma" (
  topic: Topic,
  draws: [u8; 4],
) {
  words = draws.map(draw => pick(plain_names(topic), draw).text)
  for first in new_phrases(topic, draws[3]) {
    start = "{words[0]} but {words[0]} {first.text}, {words[1]}"
    end = "or {words[2]} but not {words[3]}"
    expect reading(topic, "{start}, {end}") == reading(topic, "{start} {end}")
  }
}

test "any three features read the same without the last comma, wherever they stand" (
  draws: [u8; 3],
) {
  items = draws.map(draw => pick(names(:sandwich), draw).text)
  for before in "/hot, bread with/bread but not/with a filling of/hot but bread that is".split(
    '/'
  ) {
    for after in "/in a bun/that is hot/and hot/, and hot/or hot/, or hot/unless hot".split('/') {
      (start, end) = ("{before} {items[0]}, {items[1]}", "or {items[2]} {after}")
      expect reading(:sandwich, "{start}, {end}") == reading(:sandwich, "{start} {end}")
    }
  }
}

test "a list of any length is one condition, with any mix of commas and ors" (
  topic: Topic,
  alternatives: LongList,
  draw: u8,
) {
  Said { text, meant } = pick(plain_names(topic), draw)
  for last_or in [" or", ", or"] {
    list = alternatives.said(topic, last_or)
    for link in ["with", "but", ", and", ". It is", "and either"] {
      expect_meaning(topic, "{text} {link} {list.text}", :all_of([meant, list.meant]))
    }

    plain = list.without_verbs().text
    expect_meaning(topic, "{text} that is {plain}", :all_of([meant, list.meant]))
    for denial in list_denials.split('/') {
      line = "{text} that {denial} {plain}"
      expect heard(topic, line) == :statement(:definition(:all_of([meant, :negated(list.meant)])))
    }

    expect_meaning(topic, "{text} without {list.text}", :all_of([meant, :negated(list.meant)]))
    expect_meaning(topic, "{list.text} but {text}", :all_of([list.meant, meant]))
  }
}

// "A, B, or C", with longer phrases

test "the items of a list with commas may be phrases" {
  for (line, meant) in [
    (
      "bread without meat, cheese, or a sweet filling",
      "has bread and is not such that (it has meat or has cheese or (is sweet and has a filling))",
    ),
    (
      "bread with no sweet filling, cheese, or meat",
      "has bread and is not such that (it (is sweet and has a filling) or has cheese or has meat)",
    ),
    (
      "a filling with a bun, flatbread, or two slices of bread",
      "has a filling and (has a bun or has flatbread or (has two outer pieces and has bread))",
    ),
    (
      "and it has no hot meat, cheese, layers, or sweet filling",
      "is not such that (it (is hot and has meat) or has cheese or has many layers or (is sweet"
        + " and has a filling))",
    ),
  ] {
    expect reading(:sandwich, line) == meant
  }
}

test "any phrases read the same without the last comma, wherever they stand" (
  topic: Topic,
  phrases: [Phrase; 5],
  draws: [u8; 3],
) {
  items = phrases[draws[0] % 3..].map(phrase => {
    Phrase { ..phrase, others: phrase.others.first_items(2) }.said(topic).without_verbs().text
  })

  other = pick(plain_names(topic), draws[1]).text
  after = pick(list_endings.split('/').list(), draws[2]).replace("X", other)
  for before in list_openings.replace("X", other).split('/') {
    start = "{before} {items[..items.size - 1].join(", the ")}"
    end = "or a {items[items.size - 1]} {after}"
    expect reading(topic, "{start}, {end}") == reading(topic, "{start} {end}")
  }
}

// "A, or B, or C"

test "a list may have a comma before each or" {
  for (line, meant) in [
    (
      "meat, or cheese, or a filling but not sweet",
      "(has meat or has cheese or has a filling) and is not sweet",
    ),
    (
      "meat, or cheese, or layers, or a filling, and bread",
      "(has meat or has cheese or has many layers or has a filling) and has bread",
    ),
    (
      "bread without meat, or cheese, or a filling",
      "has bread and is not such that (it has meat or has cheese or has a filling)",
    ),
    (
      "bread with meat, or a bun, or flatbread with cheese",
      "(has bread and has meat) or has a bun or (has flatbread and has cheese)",
    ),
  ] {
    expect reading(:sandwich, line) == meant
  }
}

test "any list with a comma before each or is one condition, after any verb or denial" (
  topic: Topic,
  drawn: [u8; 5],
  draws: [u8; 2],
) {
  known = plain_names(topic).map(name => name.without_verbs())
  items = drawn[draws[0] % 3..].map(draw => pick(known, draw))
  list = items.map(item => item.text).join(", or ")
  one_of = Definition.any_of(items.map(item => item.meant))
  other = pick(known, draws[1])
  for (openings, meant) in [
    ("/with/either/{list_verbs}", one_of),
    ("without/{list_denials}", Definition.negated(one_of)),
  ] {
    for opening in openings.split('/') {
      for link in ["but", ", and", "."] {
        expect_meaning(topic, "it {opening} {list} {link} {other.text}", :all_of([
          meant,
          other.meant,
        ]))
      }

      link = if opening.is_empty() { "but" } else { "and" }
      expect_meaning(topic, "{other.text} {link} {opening} {list}", :all_of([other.meant, meant]))
    }
  }
}

// A ", or" that divides the line

test "a comma before an or divides the line if it isn't in a list" {
  for (left, right) in [
    ("bread with meat", "cheese"),
    ("bread with meat", "cheese or a bun"),
    ("bread with hot meat, cheese", "in a bun"),
    ("bread with meat, some hot cheese", "a bun"),
    ("bread with meat, cheese in a bun", "a filling"),
    ("bread with meat, cheese between two slices", "a bun"),
    ("bread with meat, cheese", "has a hot bun"),
    ("bread with meat, hot cheese", "can be eaten"),
    ("bread with meat or cheese", "a sweet filling"),
    ("bread with meat, cheese", "no bun"),
    ("bread with meat or cheese", "a tortilla with a filling"),
    ("bread with meat or cheese", "a filling in a bun"),
    ("bread with meat or cheese", "wrapped and hot"),
    ("edible but hot and sweet or folded", "wrapped"),
  ] {
    expect reading(:sandwich, "{left}, or {right}")
      == reading(:sandwich, "({left.replace(",", ") or (")}) or ({right})")
  }

  expect reading(:sandwich, "Bread with meat or cheese. Or a bun.")
    == "(has bread and (has meat or has cheese)) or has a bun"
}

test "three features that aren't one list are divided at the first comma" {
  for (line, meant) in [
    ("hot and meat, or cheese, or a bun but sweet", "(hot and meat) or cheese or (bun and sweet)"),
    ("meat, or cheese, or a hot bun but sweet", "meat or cheese or (hot and bun and sweet)"),
    ("Meat. Or cheese, or a bun but sweet", "meat or cheese or (bun and sweet)"),
    ("no hot meat, or cheese, or a bun", "(no hot meat) or cheese or bun"),
    ("no meat, or hot cheese, or a bun", "(no meat) or hot cheese or bun"),
    ("no meat, or cheese, or a hot bun", "(no meat) or cheese or hot bun"),
    ("no meat, or cheese, or has a bun", "(no meat) or cheese or bun"),
    ("no meat, or cheese or a bun", "(no meat) or cheese or bun"),
    ("no meat, or cheese, layers, or a bun", "(no meat) or cheese or layers or bun"),
    ("hot and either no meat, or cheese, or a bun", "hot and ((no meat) or cheese or bun)"),
  ] {
    expect heard(:sandwich, line) == heard(:sandwich, meant)
  }
}
