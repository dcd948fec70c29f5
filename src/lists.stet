// Finds the alternatives that belong together as a list.
import ./phrasing { continues_phrase, ends_phrase, is_feature, phrase_end, phrase_start }
import ./tokens { Token }
import ./words { is_article }

// Makes a plain "or" of each ", or" that's in a list, so that it doesn't divide the line.
pub fn mark_serial_commas(edit line: List<Token>) {
  for at in 0..line.size {
    if is_serial_comma(line, at) { line[at].kind = :joint(:tight_or) }
  }
}

// Whether this is the ", or" in a list of three or more single features or phrases.
fn is_serial_comma(line: [Token], at: Size) -> Bool {
  require at < line.size

  if not is_comma_or(line, at) { return false }

  ends_list_of_phrases(line, at)
    or ends_list_of_features(line, at)
    // In "A, or B, or C", the first ", or" is in the list if the second is.
    or (is_comma_or(line, at + 2) and ends_list_of_features(line, at + 2))
}

// Whether this joint ends "A, B, or C", "A or B, or C" or "A, or B, or C", with single features.
fn ends_list_of_features(line: [Token], at: Size) -> Bool {
  (first, middle, last) = (at - 3, at - 1, at + 1)
  if not [first, middle, last].all(item => is_feature(line, item)) { return false }

  separator = line[first + 1]
  if separator.kind is :comma {
    // A list may start after "a filling of" or at "for food", but not in the middle of "hot meat".
    is_first_compound = is_feature(line, first - 1)
      and line[first].padding.is_empty()
      and continues_phrase(line[first])
    return not is_first_compound and ends_phrase(line, last)
  }

  // "With meat or cheese" is a whole list already, so ", or a filling in a bun" isn't part of it.
  separates_items(separator)
    and is_whole_alternative(line, first)
    and is_whole_alternative(line, last)
}

// Whether this joint ends "A, B, or C", where B and C are phrases as in a plain list.
fn ends_list_of_phrases(line: [Token], at: Size) -> Bool {
  middle = phrase_start(line, at) else return false
  is_feature(line, middle - 2)
    and line.get(middle - 1)?.kind == :comma
    and [middle, at + 1].all(item => line.get(item) is some(token) and is_bare_feature(token))
}

// Whether this feature is neither denied nor joined to another condition.
fn is_whole_alternative(line: [Token], at: Size) -> Bool {
  previous = line.get(at - 1)?.kind
  if previous is some(:feature(_, _) | :negation | :close | :joint(:tight_and)) { return false }

  next = line.get(at + 1)?.kind else return true
  not next.starts_term() and next is not :joint(:tight_and)
}

// Makes one term of each plain list, as in "no back or arms" and "has a back or arms". The "or"s
// that are `kept` go with an "either", and are in no list.
pub fn mark_plain_lists(edit line: List<Token>, kept: Set<Int>) {
  var separators = Set<Int>(), starts = Set<Int>()
  for start in 0..line.size {
    found = plain_list_separators(line, start, kept)
    if not found.is_empty() { starts.add(start) }
    separators.extend(found)
  }

  for at, edit token in line {
    token.starts_list = starts.has(at)
    if separators.has(at) { token.kind = :list_or }
  }
}

// Finds the commas and the "or"s of the plain list that starts here, if one does.
fn plain_list_separators(line: [Token], start: Size, kept: Set<Int>) -> List<Int> {
  require start < line.size

  is_denied = follows_denial(line, start)
  if not (is_feature(line, start) and (is_denied or follows_verb(line[start]))) { return [] }

  // A comma isn't part of the list until an "or" comes after it.
  var found = List<Int>(), commas = List<Int>(), at = phrase_end(line, start)
  while line.get(at) is some(separator) and not kept.has(at) {
    is_or = match separator.words {
      [","] => false
      ["or"] => true
      [",", "or"] if found.size + commas.size > 0 and carries_list_on(line, start, at) => true
      [",", "or"] if at == start + 1 and is_comma_or(line, at + 2) => true
      else => break
    }

    if is_or { found.append(replace(edit commas, [])) }
    if not (line.get(at + 1) is some(next) and is_bare_feature(next)) { break }

    end = phrase_end(line, at + 1)
    if not is_denied and line.get(end - 1)?.rest is some(["that" | "which", ..]) { break }

    if is_or { found.push(at) } else { commas.push(at) }
    at = end
  }

  // "A, or B" is no list unless a third item has joined it.
  if found is [only] and is_comma_or(line, only) { [] } else { found }
}

fn follows_denial(line: [Token], at: Size) -> Bool {
  line.get(at - 1) is some(previous)
    and previous.kind is :negation
    and previous.words.any(word => word is "no" | "not" | "lacks" | "lacking")
}

fn follows_verb(token: Token) -> Bool {
  token.padding.any(word => word is "is" | "are" | "be" | "has" | "have" | "contains")
}

// Whether this is a feature with nothing but an article in front. "Can be eaten" has a verb there.
fn is_bare_feature(token: Token) -> Bool {
  token.kind is :feature(_, _)
    and token.padding.all(word => is_article(word))
    and token.words is not ["can", ..]
}

// Whether this ", or" is in a list of three or more items. The first feature of a plain list is a
// whole alternative whatever comes before it, which `is_serial_comma` couldn't know.
fn carries_list_on(line: [Token], start: Size, at: Size) -> Bool {
  require at < line.size

  line[at].kind == :joint(:tight_or) or (at == start + 3 and is_whole_alternative(line, at + 1))
}

// Reads "meat or cheese in a bun" as "(meat or cheese) in a bun".
pub fn bracket_opening_list(edit line: List<Token>) {
  end = opening_list_end(line) else return

  // A comma may come before the phrase, unless it stands for "or" and so carries on the list.
  has_comma = line.get(end) is some(Token { kind: :joint(:tight_and), words: [","], .. })
  if line.get(if has_comma { end + 1 } else { end }) is some(next) and starts_place(next) {
    line.insert(end, Token { kind: :close })
    line.insert(0, Token { kind: :open })
  }
}

// If the line opens with single features that are joined by "or", returns where they end.
fn opening_list_end(line: [Token]) -> Size? {
  start = if line.first()?.kind == :either { 1 } else { 0 }
  if not is_feature(line, start) { return none }

  var end = start + 1, ends_with_or = false
  while is_feature(line, end + 1) and separates_items(line[end]) {
    ends_with_or = line[end].words.has("or")
    end += 2
  }

  if ends_with_or { end } else { none }
}

// Whether a phrase that starts with "between", "in" or "on" begins here.
fn starts_place(token: Token) -> Bool {
  token.kind.starts_term()
    and (token.padding.first() else token.words.first()) is some("between" | "in" | "on")
}

fn separates_items(token: Token) -> Bool {
  token.kind is :joint(:tight_or | :loose_or) | :list_or and not token.words.has(";")
}

fn is_comma_or(line: [Token], at: Int) -> Bool { line.get(at)?.words is some([",", "or"]) }
