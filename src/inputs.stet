// Works out what kind of thing the student has typed. A line counts as a ruling only if all of it
// is one, since a guess here could put words in the student's mouth.
import ./definitions { Definition }
import ./examples { Example }
import ./exams { Statement }
import ./features { Feature, Topic }
import ./parser
import ./tokens
import ./words

pub table Command | spellings: Str {
  help            | "help/?"
  features        | "features"
  hint            | "hint"
  undo            | "undo"
  position        | "position"
  quit            | "quit/exit/i give up"
}

pub type Input = blank | command(Command) | statement(Statement) | unclear(Confusion)

pub type Confusion =
  | qualified_answer
  | unknown_example
  | not_one_feature
  | bad_definition(parser.Problem)

const assents = "yes/y/certainly/of course/obviously"
const denials = "no/n/certainly not/of course not/obviously not"

pub fn read(topic: Topic, cabinet: [Example], typed: Str) -> Input {
  claim if result is :statement(:ruling(example, _)) { cabinet.has(example) }

  line = words.split(typed)
  whole = line.join(" ")
  if line.is_empty() { return :blank }
  for command in Command.all {
    if command.spellings.split('/').has(whole) { return :command(command) }
  }

  if whole == "reverse" { return :statement(:reversal) }
  if line is ["drop", ..] { return read_drop(topic, line[1..]) }
  if assents.split('/').has(whole) { return :statement(:answer(true)) }
  if denials.split('/').has(whole) { return :statement(:answer(false)) }

  has_reason = is_verdict_with_reason(topic, line, typed)
  if read_verdict(topic, line) is some(verdict) {
    if verdict.subject == ["it"] { return :statement(:answer(verdict.counts)) }
    for example in cabinet {
      if without_articles(words.split(example.name)) == verdict.subject {
        return :statement(:ruling(example, verdict.counts))
      }
    }

    // "Anything with bread is a sandwich" has a ruling's shape, but it's a definition.
    if line[0] == "anything" and whole.ends_with(" is a {topic.name}") {
      return read_definition(topic, line[..line.size - 3])
    }

    if line.last() == topic.name and not has_reason { return :unclear(:unknown_example) }
  }

  if has_reason { return :unclear(:qualified_answer) }

  // Otherwise "no it has no bread" would be read as a double negative.
  if line is ["yes", ..] or (line is ["no", ..] and is_reason(topic, line[1..], typed)) {
    return :unclear(:qualified_answer)
  }

  read_definition(topic, line)
}

// Whether the line is just a yes or a no, such as "n" or "of course", and not a sentence.
pub fn is_yes_or_no(typed: Str) -> Bool {
  whole = words.split(typed).join(" ")
  assents.split('/').has(whole) or denials.split('/').has(whole)
}

// Whether what follows an opening "no" explains it, and isn't a feature that it denies.
fn is_reason(topic: Topic, rest: [Text], typed: Str) -> Bool {
  if words.has_dash_after(typed, "no") { return true }

  start = rest.find_where(word => word != "(") else return false
  rest[start] is "?" | "because" or tokens.starts_with_grammar(topic, rest[start..])
}

// Whether the line opens with a verdict and goes on to explain it, as in "it isn't - it's alive".
fn is_verdict_with_reason(topic: Topic, line: [Text], typed: Str) -> Bool {
  verdict_ends(topic, line).any(end => {
    next = line.get(end) else return false
    next is "," | ";"
      or line[end..].first_where(word => word != "(") is some("it" | "its" | "you")
      or words.has_dash_after(typed.replace(`"`, ""), line[..end].join(" "))
  })
}

// Each place where an opening verdict could end. "It is not a chair" has three.
fn verdict_ends(topic: Topic, line: [Text]) -> List<Int> {
  var end = match line {
    ["it" | "that", "is", ..] => 2
    ["its", ..] => 1
    else => return []
  }

  var ends: List<Int> = [end]
  if line.get(end) == "not" {
    end += 1
    ends.push(end)
  }

  if line.get(end) == "a" and line.get(end + 1) == topic.name { ends.push(end + 2) }
  ends
}

fn read_drop(topic: Topic, rest: [Text]) -> Input {
  clause = parser.parse_clause(topic, rest) catch e {
    return :unclear(if e is :unknown_word(_) { :bad_definition(e) } else { :not_one_feature })
  }

  feature = lone_feature(clause) else return :unclear(:not_one_feature)
  :statement(:drop(feature))
}

// "Not cold" denies "hot" twice, and still names just that feature.
fn lone_feature(clause: Definition) -> Feature? {
  match clause {
    :has(feature) => feature
    :negated(inner) => lone_feature(inner)
    :all_of(_) | :any_of(_) | :unless(_, _) => none
  }
}

fn read_definition(topic: Topic, line: [Text]) -> Input {
  statement = parse_definition(topic, line) catch e { return :unclear(:bad_definition(e)) }
  :statement(statement)
}

// A line that starts with a joining word carries on from the current definition.
fn parse_definition(topic: Topic, line: [Text]) -> Statement {
  if tokens.after_unless(line) is some(clause) {
    return :extension(:exception, parser.parse_clause(topic, clause))
  }

  match line {
    ["and" | "but", ..] => :extension(:condition, parser.parse_clause(topic, line[1..]))
    ["or", ..] => :extension(:alternative, parser.parse_clause(topic, line[1..]))
    else => :definition(parser.parse(topic, line))
  }
}

type Verdict { subject: List<Text>, counts: Bool }

// Reads "[yes,] SUBJECT is [a sandwich]" or "[no,] SUBJECT is not [a sandwich]".
fn read_verdict(topic: Topic, line: [Text]) -> Verdict? {
  if words.is_article(try line.last()) { return none }

  var subject = without_articles(line)
  _ = drop_last(edit subject, topic.name)
  counts = not drop_last(edit subject, "not")
  if not drop_last(edit subject, "is") { return none }

  if subject.first() is some("yes" | "no") {
    if (subject.remove(0) == "yes") != counts { return none }
    if subject.first() is some("," | ";") { _ = subject.remove(0) }
  }

  if subject.is_empty() { none } else { Verdict { subject, counts } }
}

fn drop_last(edit line: List<Text>, word: Str) -> Bool {
  if line.last() != word { return false }
  _ = line.pop()
  true
}

fn without_articles(line: [Text]) -> List<Text> { line.filter(word => not words.is_article(word)) }
