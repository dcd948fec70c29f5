// How far a denial reaches. plain_lists.tests has the denial of a whole list.
import /src/definitions { Definition, conjunction, disjunction }
import /src/features { Topic }
import /src/helpers { pick }
import ./meanings { Phrase, expect_meaning, new_phrases, plain_names, reading }

test "a denial stops where a new phrase starts" {
  expect reading(:sandwich, "a filling that is not sweet between two slices of bread")
    == "has a filling and is not sweet and has two outer pieces and has bread"
  expect reading(:sandwich, "bread without meat that is hot")
    == "has bread and has no meat and is hot"
  expect reading(:chair, "a seat with no arms for one person")
    == "can be sat on and has no arms and is for one person"
  expect reading(:chair, "something that is not alive that you can sit on")
    == "is not alive and can be sat on"
  expect reading(:chair, "and not padded that has a back") == "is not padded and has a back"
  expect reading(:pet, "a living animal that is not human kept for company")
    == "is alive and is an animal and is not human and is kept for company"
  expect reading(:pet, "not furry kept by a person") == "is not furry and has an owner"
}

test "a denial covers the features that are beside the first, or tied to it by of" {
  expect reading(:sandwich, "bread and no sweet filling")
    == "has bread and is not such that (it is sweet and has a filling)"
  expect reading(:sandwich, "edible and not {each("", "between")} two slices of bread")
    == "is edible and is not such that (it has two outer pieces and has bread)"
  expect reading(:sandwich, "not (meat that is hot)") == "is not such that (it has meat and is hot)"
}

type Denial = no | lacking | neither | without | is_not

test "any denial covers all of its own phrase, and none of the next" (
  topic: Topic,
  denial: Denial,
  phrase: Phrase,
  draw: u8,
) {
  denied = phrase.said(topic)
  for next in new_phrases(topic, draw) {
    line = "{denial.name.replace("_", " ")} {denied.text} {next.text}"
    expect_meaning(topic, line, :all_of([:negated(denied.meant), next.meant]))
  }
}

test "a denied bracket, and the alternatives after without, are denied whole" (
  topic: Topic,
  phrases: [Phrase; 2],
  draws: [u8; 2],
) {
  (first, second) = (phrases[0].said(topic), phrases[1].said(topic))
  next = pick(new_phrases(topic, draws[0]), draws[1])
  expect_meaning(topic, "without {first.text} or {second.text} {next.text}", :all_of([
    :negated(:any_of([first.meant, second.meant])),
    next.meant,
  ]))
  expect_meaning(topic, "not (no {first.text} {next.text}) {second.text}", conjunction([
    :negated(:all_of([:negated(first.meant), next.meant])),
    second.meant,
  ]))
}

// Where the alternatives after "without" end

test "without doesn't deny an alternative that has its own with or without" {
  expect reading(:chair, "a seat without arms or without wheels")
    == "can be sat on and (has no arms or has no wheels)"
  expect reading(:chair, "a seat without wheels or with a back")
    == "can be sat on and (has no wheels or has a back)"
}

table Sign    | text: Str     | is_denial: Bool {
  having      | "with"        | false
  without     | "without"     | true
  with_no     | "with no"     | true
  no          | "no"          | true
  that_is_not | "that is not" | true
}

test "an alternative that has its own with or denial means just what it says" (
  topic: Topic,
  draws: [u8; 2],
  others: List<(Sign, Phrase)>,
) {
  (head, first) = (pick(plain_names(topic), draws[0]), pick(plain_names(topic), draws[1]))
  for (opening, meant) in [("with", first.meant), ("without", Definition.negated(first.meant))] {
    var line = "{head.text} {opening} {first.text}", parts: List<Definition> = [meant]
    for (sign, phrase) in others {
      other = phrase.said(topic)
      line += " or {sign.text} {other.text}"
      parts.push(if sign.is_denial { :negated(other.meant) } else { other.meant })
    }

    expect_meaning(topic, line, :all_of([head.meant, disjunction(parts)]))
  }
}

// "Neither" and "nor"

test "a comma between neither and nor stands for nor" {
  expect reading(:sandwich, "bread that is neither hot, sweet{each("", ",")} nor wrapped")
    == "has bread and is not hot and is not sweet and is not wrapped"
}

test "a neither and its nor are one condition" {
  expect reading(:sandwich, "either wrapped or neither hot nor sweet")
    == "is wrapped or (is not hot and is not sweet)"
}

table NorSeparator | text: Str {
  comma            | ","
  plain_nor        | "nor"
  comma_nor        | ", nor"
}

test "neither excludes each item of its list, wherever that stands" (
  topic: Topic,
  draws: [u8; 3],
  middle: List<(NorSeparator, u8)>,
) {
  known = plain_names(topic)
  (head, first, last) = (pick(known, draws[0]), pick(known, draws[1]), pick(known, draws[2]))
  for link in ["", "with"] {
    var text = "neither {link} {first.text}", parts: List<Definition> = [:negated(first.meant)]
    for (separator, draw) in middle {
      item = pick(known, draw)
      text += " {separator.text} {link} {item.text}"
      parts.push(:negated(item.meant))
    }

    text += " nor {link} {last.text}"
    meant = conjunction(parts + [:negated(last.meant)])
    expect_meaning(topic, text, meant)
    expect_meaning(topic, "not {text}", :negated(meant))
    expect_meaning(topic, "{head.text}, {text}", conjunction([head.meant, meant]))
    for opening in ["", "either", "with"] {
      expect_meaning(topic, "{opening} {head.text} or {text}", :any_of([head.meant, meant]))
    }
  }
}

test "nor denies nothing before it unless a denial opened the list" (topic: Topic, draws: [u8; 3]) {
  known = plain_names(topic)
  (first, middle, last) = (pick(known, draws[0]), pick(known, draws[1]), pick(known, draws[2]))
  for (opening, meant) in [
    ("{first.text}", first.meant),
    ("(not {first.text})", Definition.negated(first.meant)),
    ("not {last.text} and {first.text}", Definition.all_of([:negated(last.meant), first.meant])),
  ] {
    line = "{opening}, {middle.text}, nor {last.text}"
    expect_meaning(topic, line, conjunction([meant, middle.meant, :negated(last.meant)]))
  }
}
