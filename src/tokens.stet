// Finds the features and the joining words in a typed definition.
import ./features { Ability, Feature, Topic, abilities }

pub data Token {
  kind: Kind,
  padding: [Text] = [],       // the words just before it that were left out
  words: [Text] = [],         // as they were typed
  rest: [Text] = [],          // the rest of the line
  starts_list: Bool = false,  // whether it's the first feature of a plain list
}

pub type Kind =
  | feature(Feature, is_present: Bool)
  | joint(Joint)
  | list_or  // This joins two phrases of a plain list.
  | negation(Denial)
  | either  // This and the next two start a run of alternatives that belong together.
  | with
  | without
  | unless
  | comma
  | open
  | close

pub fn Kind.starts_term(self) -> Bool {
  self is :feature(_, _) | :negation(_) | :either | :with | :without | :open
}

// Only a plain denial, such as "no" or "lacks", can start a plain list.
pub type Denial = plain | neither | nor

// "Nor" makes two tokens: "and", and then its denial.
pub const nor: List<Kind> = [:joint(:tight_and), :negation(:nor)]

pub fn starts_nor(line: [Token], at: Size) -> Bool { line.get(at + 1)?.kind == :negation(:nor) }

// A loose joint follows a comma, and so joins all that's on each side of it.
pub type Joint = loose_or | loose_and | tight_or | tight_and

pub data UnknownWord { word: Text }

type Phrase {
  words: List<Text>,
  kinds: List<Kind>,
  next_word: Text? = none,  // a word that has to follow it, but isn't part of it
}

fn Phrase.starts(self, line: [Text]) -> Bool {
  line.first_items(@words.size) == @words
    and (@next_word is none or line.get(@words.size) == @next_word)
}

// Words that can be left out without changing what a definition admits.
const padding = "a/an/the/some/any/it/its/is/are/be/has/have/having/does/do/can/must/that/which"
  + "/such/you/something/anything/thing/made/of/from/in/contains/containing"
  + "/to/by/on/kept/lives in/lives at"

const exceptions = "unless/except/except if/except when/but not if/but not when"

fn phrases(spellings: Str, kinds: [Kind]) -> List<Phrase> {
  spellings.split('/')
    .filter(spelling => not spelling.is_empty())
    .map(spelling => Phrase { words: spelling.words().map(word => "{word}"), kinds })
}

fn after_pause(spellings: Str, kinds: [Kind]) -> List<Phrase> {
  spellings.split('/').list().flat_map(spelling => phrases(", {spelling}/; {spelling}", kinds))
}

fn vocabulary(topic: Topic) -> List<Phrase> {
  var known = phrases(padding, [])
  if topic is :pet {
    known += phrases("by a person/by a human/its own", [])
    for next_word in ["in", "at", "indoors"] {
      known.push(Phrase { words: ["living"], kinds: [], next_word })
    }
  }

  known += phrases("and/&", [:joint(:tight_and)])
  known += phrases("or", [:joint(:tight_or)])
  known += phrases(";/but", [:joint(:loose_and)]) + after_pause("and/but", [:joint(:loose_and)])
  known += after_pause("or", [:joint(:loose_or)])
  known += phrases("not/no/lacks/lacking", [:negation(:plain)])
  known += phrases("neither", [:negation(:neither)]) + phrases("nor/, nor", nor)
  known += phrases("either", [:either]) + phrases("with", [:with])

  // "Without" starts two runs. The inner one is denied, and the outer one takes any alternative
  // that has its own sign, as the last one in "without arms or legs or with wheels" does.
  known += phrases("without", [:without, :negation(:plain), :without])
  known += phrases(exceptions, [:unless]) + after_pause(exceptions, [:unless])
  known += phrases(",", [:comma]) + phrases("(", [:open]) + phrases(")", [:close])
  for feature in topic.features() {
    known += phrases(feature.synonyms, [:feature(feature, true)])
    known += phrases(feature.opposites, [:feature(feature, false)])
  }

  for ability in abilities {
    if ability.feature.topic == topic { known.push(denial_of(ability)) }
  }

  known
}

// "Cannot" puts its "not" in the middle of a name such as "can be eaten", where the name would no
// longer be found. So the denied name is a phrase of its own, which is read as "not edible" is.
fn denial_of(ability: Ability) -> Phrase {
  Phrase {
    words: ["can", "not"] + ability.after_can,
    kinds: [:negation(:plain), :feature(ability.feature, true)],
  }
}

// Drops an opening such as "a sandwich is" or "something is a sandwich if".
fn without_preamble(topic: Topic, line: [Text]) -> [Text] {
  at = line.find_where(word => not padding.split('/').has(word)) else return line
  if line[at] != topic.name { return line }

  rest = line[at + 1..]
  match rest {
    ["if", "and", "only", "if", ..] => rest[4..]
    ["if" | "iff" | "when" | "means" | "=" | ";", ..] => rest[1..]
    else => rest
  }
}

// Of two phrases that both fit, the longer wins, and then the one that needs its next word.
fn Phrase.beats(self, other: Phrase) -> Bool {
  (@words.size, @next_word is not none) > (other.words.size, other.next_word is not none)
}

fn longest_phrase(known: [Phrase], line: [Text]) -> read Phrase? {
  var longest: read Phrase? = none
  for phrase in known {
    if not phrase.starts(line) { continue }
    if longest is some(best) and not phrase.beats(best) { continue }
    longest = phrase
  }

  longest
}

// Whether the line starts with words that he knows, and that don't name a feature.
pub fn starts_with_grammar(topic: Topic, line: [Text]) -> Bool {
  longest_phrase(vocabulary(topic), line) is some(phrase) and phrase.kinds is not [:feature(_, _)]
}

// If the line starts with any of the ways to say "unless", returns the rest of it.
pub fn after_unless(line: [Text]) -> [Text]? {
  opening = try longest_phrase(phrases(exceptions, [:unless]), line)
  line[opening.words.size..]
}

pub fn read(topic: Topic, line: [Text]) -> List<Token> {
  known = vocabulary(topic)
  var tokens = List<Token>(), rest = without_preamble(topic, line), after_token = rest
  while not rest.is_empty() {
    longest = longest_phrase(known, rest) else fail UnknownWord { word: rest[0] }
    skipped = after_token[..after_token.size - rest.size]
    words = rest[..longest.words.size]
    rest = rest[words.size..]
    for kind in longest.kinds {
      tokens.push(Token { kind, padding: skipped, words, rest })
      after_token = rest
    }
  }

  tokens
}
