// Finds the alternatives that belong together as a list.
import ./phrasing { continues_phrase, ends_phrase, is_feature, phrase_end, phrase_start }
import ./tokens { Token }
import ./words { is_article }

// Makes a tight "or" of each ", or" that's in a list, so that it doesn't divide the line.
pub fn mark_serial_commas(edit line: List<Token>) {
  for at in 0..line.size {
    if is_serial_comma(line, at) { line[at].kind = :joint(:tight_or) }
  }
}

// Whether this is a ", or" in a list of three or more items. Any other one divides the line.
fn is_serial_comma(line: [Token], at: Size) -> Bool {
  if not is_comma_or(line, at) { return false }

  // The first ", or" of "A, or B, or C" has only one item before it, so it goes by the second.
  after_next_item = phrase_end(line, at + 1)
  joins_third_item(line, at) or joins_third_item(line, after_next_item)
}

// Whether this is the ", or" before C in "A, B, or C", "A or B, or C" or "A, or B, or C".
fn joins_third_item(line: [Token], comma_or: Size) -> Bool {
  if not is_comma_or(line, comma_or) { return false }

  // These are the places of A's last feature, what comes after it, and the starts of B and C.
  second = phrase_start(line, comma_or) else return false
  separator = second - 1
  (first, third) = (separator - 1, comma_or + 1)
  if not (is_feature(line, first) and is_feature(line, third)) { return false }

  // "A, B, or C" may be made of phrases, as a plain list is. Any other list needs single features.
  has_comma = line[separator].kind is :comma
  if has_comma and is_bare_feature(line[second]) and is_bare_feature(line[third]) { return true }
  if not (ends_phrase(line, second) and ends_phrase(line, third)) { return false }
  if has_comma { return not is_mid_phrase(line, first) }

  // "With meat or cheese" is a whole list already, so ", or a filling in a bun" isn't part of it.
  is_listing_or(line[separator])
    and is_whole_alternative(line, first)
    and is_whole_alternative(line, third)
}

// A list may start after "a filling of" or at "for food", but not in the middle of "hot meat".
fn is_mid_phrase(line: [Token], at: Size) -> Bool {
  require at < line.size

  is_feature(line, at - 1) and line[at].padding.is_empty() and continues_phrase(line[at])
}

// Whether this feature is neither denied nor joined to another condition.
fn is_whole_alternative(line: [Token], at: Size) -> Bool {
  previous = line.get(at - 1)?.kind
  if previous is some(:feature(_, _) | :negation(_) | :close | :joint(:tight_and)) { return false }

  next = line.get(at + 1)?.kind else return true
  not next.starts_term() and next is not :joint(:tight_and)
}

// Makes one term of each plain list, as in "no back or arms" and "has a back or arms". The "or"s
// that are `kept` go with an "either", and are in no list.
pub fn mark_plain_lists(edit line: List<Token>, kept: Set<Int>) {
  var separators = Set<Int>(), starts = Set<Int>()
  for start in 0..line.size {
    found = plain_list_separators(line, start, kept)
    if not found.is_empty() { starts.add(start) }
    separators.extend(found)
  }

  for at, edit token in line {
    token.starts_list = starts.has(at)
    if separators.has(at) { token.kind = :list_or }
  }
}

// Finds the commas and the "or"s of the plain list that starts here, if one does.
fn plain_list_separators(line: [Token], start: Size, kept: Set<Int>) -> List<Int> {
  require start < line.size

  is_denied = line.get(start - 1)?.kind == :negation(:plain)
  if not (is_feature(line, start) and (is_denied or follows_verb(line[start]))) { return [] }

  // A comma isn't part of the list until an "or" comes after it.
  var found = List<Int>(), commas = List<Int>(), at = phrase_end(line, start)
  while line.get(at) is some(separator) and not kept.has(at) {
    has_or = match separator.words {
      [","] => false
      ["or"] => true
      // Nothing before a plain list counts, so its first item is whole even after a "no".
      [",", "or"] if is_serial_comma(line[start..], at - start) => true
      else => break
    }

    if has_or { found.append(replace(edit commas, [])) }
    if not (line.get(at + 1) is some(next) and is_bare_feature(next)) { break }

    end = phrase_end(line, at + 1)
    if not is_denied and line.get(end - 1)?.rest is some(["that" | "which", ..]) { break }

    if has_or { found.push(at) } else { commas.push(at) }
    at = end
  }

  // "A, or B" is no list by itself, which is all that's left if C turned out not to be plain.
  if found is [only] and is_comma_or(line, only) { [] } else { found }
}

fn follows_verb(token: Token) -> Bool {
  token.padding.any(word => word is "is" | "are" | "be" | "has" | "have" | "contains")
}

// Whether this is a feature with nothing but an article in front. "Can be eaten" has a verb there.
fn is_bare_feature(token: Token) -> Bool {
  token.kind is :feature(_, _)
    and token.padding.all(word => is_article(word))
    and token.words is not ["can", ..]
}

// Reads "meat or cheese in a bun" as "(meat or cheese) in a bun".
pub fn bracket_opening_list(edit line: List<Token>) {
  end = opening_list_end(line) else return

  // A comma may come before the phrase, unless it stands for "or" and so carries on the list.
  has_comma = line.get(end) is some(Token { kind: :joint(:tight_and), words: [","], .. })
  if line.get(if has_comma { end + 1 } else { end }) is some(next) and starts_place(next) {
    line.insert(end, Token { kind: :close })
    line.insert(0, Token { kind: :open })
  }
}

// If the line opens with single features that are joined by "or", returns where they end.
fn opening_list_end(line: [Token]) -> Size? {
  start = if line.first()?.kind is some(:either | :with) { 1 } else { 0 }
  if not is_feature(line, start) { return none }

  var end = start + 1, ends_with_or = false
  while is_feature(line, end + 1) and is_listing_or(line[end]) {
    ends_with_or = line[end].words.has("or")
    end += 2
  }

  if ends_with_or { end } else { none }
}

// Whether a phrase that starts with "between", "in" or "on" begins here.
fn starts_place(token: Token) -> Bool {
  token.kind.starts_term()
    and (token.padding.first() else token.words.first()) is some("between" | "in" | "on")
}

// An "or" that opens a new sentence carries on no list.
fn is_listing_or(token: Token) -> Bool {
  token.kind is :joint(:tight_or | :loose_or) | :list_or and not token.words.has(";")
}

fn is_comma_or(line: [Token], at: Int) -> Bool { line.get(at)?.words is some([",", "or"]) }
