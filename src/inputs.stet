// Works out what kind of thing the student has typed. A line counts as a ruling only if all of it
// is one, since a guess here could put words in the student's mouth.
import ./answers
import ./definitions { Definition }
import ./examples { Example }
import ./exams { Statement }
import ./features { Feature, Topic }
import ./parser
import ./tokens
import ./words

pub table Command | spellings: Str {
  help            | "help/?"
  features        | "features"
  hint            | "hint"
  undo            | "undo"
  position        | "position"
  quit            | "quit/exit/i give up"
}

pub type Input = blank | command(Command) | statement(Statement) | unclear(Confusion)

pub type Confusion =
  | qualified_answer
  | unknown_example
  | not_one_feature
  | bad_definition(parser.Problem)

pub fn read(topic: Topic, cabinet: [Example], typed: Str) -> Input {
  claim if result is :statement(:ruling(example, _)) { cabinet.has(example) }

  line = words.split(typed)
  whole = line.join(" ")
  if line.is_empty() { return :blank }
  if read_command(whole) is some(command) { return :command(command) }
  if whole == "reverse" { return :statement(:reversal) }
  if line is ["drop", ..] { return read_drop(topic, line[1..]) }
  if answers.read_yes_or_no(whole) is some(counts) { return :statement(:answer(counts)) }
  if read_known_ruling(topic, cabinet, line) is some(ruling) { return :statement(ruling) }
  if answers.has_reason(topic, line, typed) { return :unclear(:qualified_answer) }

  // "Anything with bread is a sandwich" has the form of a ruling, but it's a definition.
  if line is ["anything", .., "is", "a", name] and name == topic.name {
    return read_definition(topic, line[..line.size - 3])
  }

  if answers.is_full_ruling(topic, line) { return :unclear(:unknown_example) }
  read_definition(topic, line)
}

fn read_command(whole: Str) -> Command? {
  Command.all.first_where(command => command.spellings.split('/').has(whole))
}

// Reads a ruling on "it", or on an example in the cabinet.
fn read_known_ruling(topic: Topic, cabinet: [Example], line: [Text]) -> Statement? {
  claim if result is some(:ruling(example, _)) { cabinet.has(example) }

  ruling = try answers.read_ruling(topic, line)
  subject = without_articles(ruling.subject)
  if subject == ["it"] { return :answer(ruling.counts) }
  for example in cabinet {
    if without_articles(words.split(example.name)) == subject {
      return :ruling(example, ruling.counts)
    }
  }

  none
}

fn without_articles(line: [Text]) -> List<Text> { line.filter(word => not words.is_article(word)) }

fn read_drop(topic: Topic, rest: [Text]) -> Input {
  clause = parser.parse_clause(topic, rest) catch e {
    return :unclear(if e is :unknown_word(_) { :bad_definition(e) } else { :not_one_feature })
  }

  feature = lone_feature(clause) else return :unclear(:not_one_feature)
  :statement(:drop(feature))
}

// "Not cold" denies "hot" twice, and still names just that feature.
fn lone_feature(clause: Definition) -> Feature? {
  match clause {
    :has(feature) => feature
    :negated(inner) => lone_feature(inner)
    :all_of(_) | :any_of(_) | :unless(_, _) => none
  }
}

fn read_definition(topic: Topic, line: [Text]) -> Input {
  statement = parse_definition(topic, line) catch e { return :unclear(:bad_definition(e)) }
  :statement(statement)
}

// A line that starts with a joining word carries on from the current definition.
fn parse_definition(topic: Topic, line: [Text]) -> Statement {
  if tokens.after_unless(line) is some(clause) {
    return :extension(:exception, parser.parse_clause(topic, clause))
  }

  match line {
    ["and" | "but", ..] => :extension(:condition, parser.parse_clause(topic, line[1..]))
    ["or", ..] => :extension(:alternative, parser.parse_clause(topic, line[1..]))
    else => :definition(parser.parse(topic, line))
  }
}
