// Recognizes the ways to answer him: a yes or a no, a ruling, and an answer that has a reason.
import ./features { Topic }
import ./tokens
import ./words { has_dash_after, is_article }

const ways_to_say_yes = "yes/y/certainly/of course/obviously"
const ways_to_say_no = "no/n/certainly not/of course not/obviously not"

// Reads a line that's just a yes or a no, such as "n" or "of course", and not a sentence. `whole`
// is its words, joined by spaces.
pub fn read_yes_or_no(whole: Str) -> Bool? {
  if ways_to_say_yes.split('/').has(whole) { return true }
  if ways_to_say_no.split('/').has(whole) { return false }
  none
}

// A line that has the form of a ruling, whether or not he knows its subject.
pub data RulingLine { subject: [Text], counts: Bool }

// Reads "[yes,] SUBJECT is [a sandwich]" or "[no,] SUBJECT is not [a sandwich]".
pub fn read_ruling(topic: Topic, line: [Text]) -> RulingLine? {
  if is_article(try line.last()) { return none }

  sentence = before_last(line, topic.name) else line
  before_not = before_last(sentence, "not")
  counts = before_not is none
  var subject = try before_last(before_not else sentence, "is")

  (agreeing, disagreeing) = if counts { ("yes", "no") } else { ("no", "yes") }
  if after_first(subject, disagreeing) is not none { return none }
  if after_first(subject, agreeing) is some(rest) {
    subject = after_first(rest, ",") else after_first(rest, ";") else rest
  }

  if subject.all(word => is_article(word)) { none } else { RulingLine { subject, counts } }
}

// These two return the rest of a line that ends or starts with the word. Articles don't count.
fn before_last(line: [Text], wanted: Str) -> [Text]? {
  at = try line.find_last_where(word => not is_article(word))
  if line[at] == wanted { line[..at] } else { none }
}

fn after_first(line: [Text], wanted: Str) -> [Text]? {
  at = try line.find_where(word => not is_article(word))
  if line[at] == wanted { line[at + 1..] } else { none }
}

// Whether the line is a ruling that ends by naming the topic, as "pizza is a sandwich" does.
pub fn is_full_ruling(topic: Topic, line: [Text]) -> Bool {
  line.last() == topic.name and read_ruling(topic, line) is not none
}

// Whether the line opens with a yes, a no or a verdict, and goes on to explain it. `line` is the
// words of `typed`, which is needed too because they leave out its dashes.
pub fn has_reason(topic: Topic, line: [Text], typed: Str) -> Bool {
  match line {
    // In "yes, pizza is a sandwich", the yes is part of the ruling.
    ["yes" | "no", ..] if is_full_ruling(topic, line) => false
    ["yes", _, ..] => true

    // Quotation marks stay in here, so `"no" - sweet` is a definition, as `no sweet` is. They come
    // out below, since it's a rule that they don't hide a verdict. There's no such rule for "no".
    ["no", _, ..] => has_dash_after(typed, "no") or explains_no(topic, line[1..])
    else => verdict_ends(topic, line).any(end => {
      if end >= line.size { return false }
      has_dash_after(typed.replace(`"`, ""), line[..end].join(" ")) or explains_verdict(line[end..])
    })
  }
}

// What follows an opening "no" explains it, unless it's a feature for it to deny. Otherwise
// "no it has no bread" would be read as a double negative.
fn explains_no(topic: Topic, rest: [Text]) -> Bool {
  start = rest.find_where(word => word != "(") else return false
  rest[start] is "?" | "because" or tokens.starts_with_grammar(topic, rest[start..])
}

// A definition may run straight on from a verdict's words, as "it isn't alive" does. So it takes a
// pause or a new subject to start a reason.
fn explains_verdict(rest: [Text]) -> Bool {
  rest is ["," | ";", ..] or rest.first_where(word => word != "(") is some("it" | "its" | "you")
}

// Each place where an opening verdict could end. "It is not a chair" has three.
fn verdict_ends(topic: Topic, line: [Text]) -> List<Int> {
  var end = match line {
    ["it" | "that", "is", ..] => 2
    ["its", ..] => 1
    else => return []
  }

  var ends: List<Int> = [end]
  if line.get(end) == "not" {
    end += 1
    ends.push(end)
  }

  if line.get(end) == "a" and line.get(end + 1) == topic.name { ends.push(end + 2) }
  ends
}
