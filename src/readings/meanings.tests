// The tests in this folder hold his reading of a line against what the student meant by it, with a
// file for each rule. These helpers build the lines, and make the comparison.
import /src/asides
import /src/definitions { Definition, conjunction }
import /src/english
import /src/features { Topic }
import /src/helpers { heard, pick }

// What he reads back of a definition or an added clause, or else why he refuses it.
pub fn reading(topic: Topic, line: Str) -> Text {
  match heard(topic, line) {
    :statement(:definition(read)) | :statement(:extension(_, read)) => read.wording()
    :unclear(confusion) => asides.explain(confusion)
    else => panic("that isn't a definition")
  }
}

// The line gives this definition, and so does typing what he reads back.
pub fn expect_definition(topic: Topic, line: Str, meant: Definition) {
  expect reading(topic, line) == meant.wording()
  expect heard(topic, line) == :statement(:definition(meant))
  expect heard(topic, english.thesis(topic, meant)) == :statement(:definition(meant))
}

// The line means this both as a definition and as an added clause.
pub fn expect_meaning(topic: Topic, line: Str, meant: Definition) {
  expect_definition(topic, line, meant)
  expect heard(topic, "and {line}") == :statement(:extension(:condition, meant))
  expect heard(topic, "or {line}") == :statement(:extension(:alternative, meant))
  expect heard(topic, "unless {line}") == :statement(:extension(:exception, meant))
}

// Some words, and what a student means by them.
pub data Said { text: Text, meant: Definition }

// Whether these words start a new phrase, even straight after a feature.
pub fn Said.starts_phrase(self) -> Bool {
  @text.words().first() is some("between" | "for" | "at" | "made" | "designed" | "kept")
}

// "Can be eaten" has a verb of its own, so a plain list has to say "edible".
pub fn Said.without_verbs(self) -> Said {
  Said { ..self, text: @text.replace("can be eaten", "edible") }
}

// Every way to name one of the topic's features.
pub fn names(topic: Topic) -> List<Said> {
  var all = List<Said>()
  for feature in topic.features() {
    all += feature.synonyms.split('/').map(text => Said { text, meant: :has(feature) })
    all += feature.opposites.split('/').map(text => Said { text, meant: :negated(:has(feature)) })
  }

  all.filter(name => not name.text.is_empty())
}

// Leaves out the names that can't stand just anywhere, which have tests of their own.
pub fn plain_names(topic: Topic) -> List<Said> {
  names(topic).filter(name => topic is not :pet or name.text is not "human" | "person" | "living")
}

pub table Tie | text: Str {
  beside      | ""
  article     | "a"
  of          | "of"
  of_the      | "of the"
}

// Some features that are side by side or tied by "of".
pub data Phrase { first: u8, others: List<(Tie, u8)> }

pub fn Phrase.said(self, topic: Topic) -> Said {
  first = pick(plain_names(topic), @first)
  followers = plain_names(topic).filter(name => not name.starts_phrase())
  var text = copy first.text, parts: List<Definition> = [first.meant]
  for (tie, draw) in @others {
    next = pick(followers, draw)
    text += " {tie.text} {next.text}"
    parts.push_unique(next.meant)
  }

  Said { text, meant: conjunction(parts) }
}

// Ways to go on to another feature that end a denial.
pub fn new_phrases(topic: Topic, draw: u8) -> List<Said> {
  next = pick(plain_names(topic), draw)
  names(topic).filter(name => name.starts_phrase())
    + "that/which is/kept/in/on the/having/to/from/by/some/made of/of any".split('/')
      .map(words => Said { text: "{words} {next.text}", meant: next.meant })
}
