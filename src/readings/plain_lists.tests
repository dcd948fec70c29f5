// A plain list after a denial is denied whole, and one after a verb is one condition.
import /src/definitions { Definition, conjunction, disjunction }
import /src/features { Topic }
import /src/helpers { pick }
import ./drawn_lists { LongList, list_denials, list_verbs }
import ./meanings { Phrase, Said, expect_meaning, new_phrases, plain_names, reading }

// Either single features, with commas anywhere that a list may have them, or longer phrases.
type PlainList =
  | features(LongList, has_last_comma: Bool)
  | phrases([Phrase; 2], List<(Phrase, Bool)>)

fn PlainList.said(self, topic: Topic) -> Said {
  match self {
    :features(list, has_last_comma) => {
      // "A or B, or C" is a list only if no phrase follows, so serial_commas.tests has those.
      is_serial = has_last_comma and list.earlier.last() is some((_, :comma))
      list.said(topic, if is_serial { ", or" } else { " or" })
    }
    :phrases(last_two, earlier) => {
      var text = "", parts = List<Definition>()
      for (phrase, has_comma) in earlier + [(last_two[0], false)] {
        item = phrase.said(topic)
        text += "{item.text}{if has_comma { "," } else { " or" }} "
        parts.push(item.meant)
      }

      last = last_two[1].said(topic)
      Said { text: text + last.text, meant: :any_of(parts + [last.meant]) }
    }
  }
}

// These words mean the same, and leave their neighbors alone, wherever they stand.
fn expect_one_condition(topic: Topic, condition: Said, head_draw: u8, next_draw: u8) {
  Said { text, meant } = condition
  head = pick(plain_names(topic), head_draw)
  for link in ["that", "with", "and", "but", ",", ", which", "and something that"] {
    expect_meaning(topic, "{head.text} {link} {text}", :all_of([head.meant, meant]))
  }

  for link in ["and", ", and", ",", "with"] {
    expect_meaning(topic, "it {text} {link} {head.text}", :all_of([meant, head.meant]))
  }

  // "That" and "which" take the last phrase out of a verb's list, which has a test of its own.
  followers = new_phrases(topic, head_draw)
    .filter(said => meant is :negated(_) or said.text.words().first() is not some("that" | "which"))
  next = pick(followers, next_draw)
  expect_meaning(topic, "it {text} {next.text}", :all_of([meant, next.meant]))
  expect_meaning(topic, "{head.text} unless {text}", :unless(head.meant, meant))
  expect_meaning(topic, "either {head.text} or {text}", disjunction([head.meant, meant]))
  expect_meaning(topic, "either ({text}) or {head.text}", disjunction([meant, head.meant]))
  line = "either {head.text}, ({text}) or {head.text}"
  expect_meaning(topic, line, disjunction([head.meant, meant, head.meant]))
}

// Ways to go on to an alternative that isn't part of a plain list.
const other_ors = ", or/. Or/or has/or it is/or with/or in a/or some/or must be"

// After a denial

test "a plain list after a denial is denied whole" {
  for (line, meant) in [
    (
      "furniture with no back or arms",
      "is furniture and is not such that (it has a back or has arms)",
    ),
    (
      "a seat that doesn't have arms, wheels, or legs",
      "can be sat on and is not such that (it has arms or has wheels or has legs)",
    ),
    (
      "a seat with no arms or wheels for one person",
      "can be sat on and is not such that (it has arms or has wheels) and is for one person",
    ),
    ("and not padded or wooden", "is not such that (it is padded or is wooden)"),
    ("has no arms or has wheels", "has no arms or has wheels"),
    ("either not padded or wooden", "is not padded or is wooden"),
  ] {
    expect reading(:chair, line) == meant
  }

  expect reading(:sandwich, "bread that has no sweet filling or cheese")
    == "has bread and is not such that (it (is sweet and has a filling) or has cheese)"
}

test "a denial covers all of any plain list, and nothing around it" (
  topic: Topic,
  plain: PlainList,
  draws: [u8; 3],
) {
  list = plain.said(topic).without_verbs()
  text = "{pick(list_denials.split('/').list(), draws[0])} {list.text}"
  expect_one_condition(topic, Said { text, meant: :negated(list.meant) }, draws[1], draws[2])
}

test "a denial doesn't reach an alternative that's outside a plain list" (
  topic: Topic,
  draws: [u8; 3],
) {
  (first, last) = (pick(plain_names(topic), draws[0]), pick(plain_names(topic), draws[1]))
  start = "it {pick(list_denials.split('/').list(), draws[2])} {first.text}"
  for joint in other_ors.split('/') {
    expect_meaning(topic, "{start} {joint} {last.text}", :any_of([
      :negated(first.meant),
      last.meant,
    ]))
  }
}

expect reading(:sandwich, "it is not hot or can be eaten") == "is not hot or is edible"

// After a verb

test "a plain list after a verb is read as if in brackets" {
  expect reading(:chair, "furniture that has a back or arms")
    == "is furniture and (has a back or has arms)"
  expect reading(:chair, "a seat that has legs and is made of wood or padded")
    == "can be sat on and has legs and (is wooden or is padded)"
  expect reading(:chair, "unless it has wheels or arms and is fixed")
    == "(has wheels or has arms) and is not movable"
  expect reading(:sandwich, "a filling that is hot or sweet between two slices of bread")
    == "has a filling and (is hot or is sweet) and has two outer pieces and has bread"
  expect reading(:sandwich, "bread that has meat or a bun that has cheese")
    == "(has bread and has meat) or (has a bun and has cheese)"
}

test "any plain list after any verb is one condition, wherever it stands" (
  topic: Topic,
  plain: PlainList,
  draws: [u8; 3],
) {
  list = plain.said(topic).without_verbs()
  text = "{pick(list_verbs.split('/').list(), draws[0])} {list.text}"
  expect_one_condition(topic, Said { text, meant: list.meant }, draws[1], draws[2])
}

test "a phrase with its own that or which leaves a verb's list, but not a denial's" (
  topic: Topic,
  phrase: Phrase,
  draws: [u8; 4],
) {
  known = plain_names(topic).map(name => name.without_verbs())
  (head, first, second) = (pick(known, draws[0]), pick(known, draws[1]), pick(known, draws[2]))
  start = "{head.text} that {pick(list_verbs.split('/').list(), draws[3])}"
  last = phrase.said(topic).without_verbs()
  other = conjunction([last.meant, :negated(head.meant)])
  for relative in ["that", "which"] {
    end = "or {last.text} {relative} is not {head.text}"
    expect reading(topic, "{start} {first.text} {end}")
      == reading(topic, "({start} {first.text}) {end}")

    for separator in [",", " or"] {
      list = "{first.text}{separator} {second.text} {end}"
      expect_meaning(topic, "{start} {list}", :any_of([
        :all_of([head.meant, :any_of([first.meant, second.meant])]),
        other,
      ]))
      expect_meaning(topic, "{start} no {list}", :all_of([
        head.meant,
        :negated(:any_of([first.meant, second.meant, last.meant])),
        :negated(head.meant),
      ]))
    }
  }
}

test "a verb takes no or that's outside a plain list" (topic: Topic, draws: [u8; 4]) {
  known = plain_names(topic)
  (head, first, last) = (pick(known, draws[0]), pick(known, draws[1]), pick(known, draws[2]))
  start = "{head.text} and {pick(list_verbs.split('/').list(), draws[3])} {first.text}"
  meant = Definition.any_of([:all_of([head.meant, first.meant]), last.meant])
  for joint in other_ors.split('/') { expect_meaning(topic, "{start} {joint} {last.text}", meant) }

  expect_meaning(topic, "either {start} or {last.text}", meant)
  expect_meaning(topic, "{head.text} and having {first.text} or {last.text}", meant)
}
