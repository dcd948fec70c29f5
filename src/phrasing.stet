// The fixed rules that settle a line's meaning by the words around its features.
import ./tokens { Joint, Token }
import ./words { is_article }

// Whether this is a feature that would carry on the phrase of a feature just before it, as the last
// ones in "sweet filling" and "two slices of bread" do.
pub fn continues_phrase(token: Token) -> Bool {
  token.kind is :feature(_, _)
    and token.padding.all(word => is_article(word) or word == "of")
    and token.words is not ["between" | "for" | "at" | "made" | "designed" | "kept", ..]
}

pub fn ends_phrase(line: [Token], at: Size) -> Bool {
  not (line.get(at + 1) is some(next) and continues_phrase(next))
}

// Whether the alternative that starts here says for itself if it's wanted, and so isn't denied by
// an earlier "without".
pub fn has_own_sign(line: [Token], at: Int) -> Bool {
  token = line.get(at) else return false
  token.kind is :negation or token.words is ["with" | "without"]
}

const nor: List<Text> = ["nor"]

// Reads "neither hot, sweet nor wrapped" as "neither hot nor sweet nor wrapped".
pub fn spell_out_nors(edit line: List<Token>) {
  commas = commas_for_nor(line)
  typed = replace(edit line, [])
  for at, token in take typed {
    if commas.has(at) {
      line.push(Token { kind: :joint(:tight_and), words: nor })
      line.push(Token { kind: :negation, words: nor })
    } else {
      line.push(token)
    }
  }
}

// Finds the commas in each list that starts with a denial and whose next joining word is "nor".
fn commas_for_nor(line: [Token]) -> Set<Int> {
  var found = Set<Int>(), outer = List<List<Int>?>()
  var since_denial: List<Int>? = none
  for at, token in line {
    match token.kind {
      :negation => since_denial = List<Int>()
      :comma => if edit since_denial is some(commas) { commas.push(at) }
      :joint(_) | :unless => if since_denial.take() is some(commas) and token.is_nor() {
        found.extend(commas)
      }
      :open => outer.push(since_denial.take())
      :close => if outer.pop() is some(commas) { since_denial = commas }
      :either | :feature(_, _) | :list_or => {}
    }
  }

  found
}

// A comma in a list stands for the next joining word, as in "hot, sweet or wrapped".
pub fn resolve_commas(edit line: List<Token>) {
  var next = Joint.tight_and, outer = List<Joint>()
  for at in reverse 0..line.size {
    if is_serial_comma(line, at) { line[at].kind = :joint(:tight_or) }
    match line[at].kind {
      :comma => line[at].kind = :joint(next)
      :joint(joint) => next = joint
      :either | :unless => next = :tight_and
      :close => outer.push(replace(edit next, :tight_and))
      // The parser reports a bracket that has no partner.
      :open => if outer.pop() is some(joint) { next = joint }
      :feature(_, _) | :negation | :list_or => {}
    }
  }
}

// Whether this is the ", or" in a list of three or more single features or phrases.
fn is_serial_comma(line: [Token], at: Size) -> Bool {
  require at < line.size

  if not is_comma_or(line, at) or line[at].kind is :list_or { return false }

  ends_list_of_phrases(line, at)
    or ends_list_of_features(line, at)
    // In "A, or B, or C", the first ", or" is in the list if the second is.
    or (is_comma_or(line, at + 2) and ends_list_of_features(line, at + 2))
}

// Whether this joint ends "A, B, or C", "A or B, or C" or "A, or B, or C", with single features.
fn ends_list_of_features(line: [Token], at: Size) -> Bool {
  (first, middle, last) = (at - 3, at - 1, at + 1)
  if not [first, middle, last].all(item => is_feature(line, item)) { return false }

  separator = line[first + 1]
  if separator.kind is :comma {
    // A list may start after "a filling of" or at "for food", but not in the middle of "hot meat".
    is_first_compound = is_feature(line, first - 1)
      and line[first].padding.is_empty()
      and continues_phrase(line[first])
    return not is_first_compound and ends_phrase(line, last)
  }

  // "With meat or cheese" is a whole list already, so ", or a filling in a bun" isn't part of it.
  separates_items(separator)
    and is_whole_alternative(line, first)
    and is_whole_alternative(line, last)
}

// Whether this joint ends "A, B, or C", where B and C are phrases as in a plain list.
fn ends_list_of_phrases(line: [Token], at: Size) -> Bool {
  middle = phrase_start(line, at) else return false
  is_feature(line, middle - 2)
    and line.get(middle - 1)?.kind == :comma
    and [middle, at + 1].all(item => line.get(item) is some(token) and is_bare_feature(token))
}

// Whether this feature is neither denied nor joined to another condition.
fn is_whole_alternative(line: [Token], at: Size) -> Bool {
  previous = line.get(at - 1)?.kind
  if previous is some(:feature(_, _) | :negation | :close | :joint(:tight_and)) { return false }

  next = line.get(at + 1)?.kind else return true
  not next.starts_term() and next is not :joint(:tight_and)
}

// Makes one term of each plain list, as in "no back or arms" and "has a back or arms". The line's
// commas have been resolved. The first "or" from each of the places in `kept_from` goes with an
// "either", and is in no list.
pub fn mark_plain_lists(edit line: List<Token>, kept_from: Set<Int>) {
  kept = next_ors(line, kept_from)
  var separators = Set<Int>(), starts = Set<Int>()
  for start in 0..line.size {
    found = plain_list_separators(line, start, kept)
    if not found.is_empty() { starts.add(start) }
    separators.extend(found)
  }

  for at, edit token in line {
    token.starts_list = starts.has(at)
    if separators.has(at) {
      token.kind = :list_or
    } else if token.words is [","] {
      token.kind = :comma
    }
  }

  // The other commas look past a plain list for their joining word, as they do past a bracket.
  resolve_commas(edit line)
}

// Finds the first "or" at or after each of these places.
fn next_ors(line: [Token], places: Set<Int>) -> Set<Int> {
  var found = Set<Int>(), is_looking = false
  for at, token in line {
    if places.has(at) { is_looking = true }
    if is_looking and token.words.has("or") {
      found.add(at)
      is_looking = false
    }
  }

  found
}

// Finds the commas and the "or"s of the plain list that starts here, if one does.
fn plain_list_separators(line: [Token], start: Size, kept: Set<Int>) -> List<Int> {
  require start < line.size

  is_denied = follows_denial(line, start)
  if not (is_feature(line, start) and (is_denied or follows_verb(line[start]))) { return [] }

  // A comma isn't part of the list until an "or" comes after it.
  var found = List<Int>(), commas = List<Int>(), at = phrase_end(line, start)
  while line.get(at) is some(separator) and not kept.has(at) {
    is_or = match separator.words {
      [","] => false
      ["or"] => true
      [",", "or"] if found.size + commas.size > 0 and carries_list_on(line, start, at) => true
      [",", "or"] if at == start + 1 and is_comma_or(line, at + 2) => true
      else => break
    }

    if is_or { found.append(replace(edit commas, [])) }
    if not (line.get(at + 1) is some(next) and is_bare_feature(next)) { break }

    end = phrase_end(line, at + 1)
    if not is_denied and line.get(end - 1)?.rest is some(["that" | "which", ..]) { break }

    if is_or { found.push(at) } else { commas.push(at) }
    at = end
  }

  // "A, or B" is no list unless a third item has joined it.
  if found is [only] and is_comma_or(line, only) { [] } else { found }
}

fn follows_denial(line: [Token], at: Size) -> Bool {
  line.get(at - 1) is some(previous)
    and previous.kind is :negation
    and previous.words.any(word => word is "no" | "not" | "lacks" | "lacking")
}

fn follows_verb(token: Token) -> Bool {
  token.padding.any(word => word is "is" | "are" | "be" | "has" | "have" | "contains")
}

// Whether this is a feature with nothing but an article in front. "Can be eaten" has a verb there.
fn is_bare_feature(token: Token) -> Bool {
  token.kind is :feature(_, _)
    and token.padding.all(word => is_article(word))
    and token.words is not ["can", ..]
}

// Whether this ", or" is in a list of three or more items. The first feature of a plain list is a
// whole alternative whatever comes before it, which `is_serial_comma` couldn't know.
fn carries_list_on(line: [Token], start: Size, at: Size) -> Bool {
  require at < line.size

  line[at].kind == :joint(:tight_or) or (at == start + 3 and is_whole_alternative(line, at + 1))
}

// If a phrase ends just before here, returns where it starts.
fn phrase_start(line: [Token], end: Size) -> Size? {
  for at in reverse 0..end {
    if not is_feature(line, at) { break }
    if at == 0 or not is_feature(line, at - 1) or ends_phrase(line, at - 1) { return at }
  }

  none
}

// Returns the place just after the phrase that starts here.
fn phrase_end(line: [Token], start: Size) -> Size {
  for at in start..line.size {
    if ends_phrase(line, at) { return at + 1 }
  }

  line.size
}

// Reads "meat or cheese in a bun" as "(meat or cheese) in a bun".
pub fn bracket_opening_list(edit line: List<Token>) {
  end = opening_list_end(line) else return

  // A comma may come before the phrase, unless it stands for "or" and so carries on the list.
  has_comma = line.get(end) is some(Token { kind: :joint(:tight_and), words: [","], .. })
  if line.get(if has_comma { end + 1 } else { end }) is some(next) and starts_place(next) {
    line.insert(end, Token { kind: :close })
    line.insert(0, Token { kind: :open })
  }
}

// If the line opens with single features that are joined by "or", returns where they end.
fn opening_list_end(line: [Token]) -> Size? {
  start = if line.first()?.kind == :either { 1 } else { 0 }
  if not is_feature(line, start) { return none }

  var end = start + 1, ends_with_or = false
  while is_feature(line, end + 1) and separates_items(line[end]) {
    ends_with_or = line[end].words.has("or")
    end += 2
  }

  if ends_with_or { end } else { none }
}

// Whether a phrase that starts with "between", "in" or "on" begins here.
fn starts_place(token: Token) -> Bool {
  token.kind.starts_term()
    and (token.padding.first() else token.words.first()) is some("between" | "in" | "on")
}

fn separates_items(token: Token) -> Bool {
  token.kind is :joint(:tight_or | :loose_or) | :list_or and not token.words.has(";")
}

fn is_comma_or(line: [Token], at: Int) -> Bool { line.get(at)?.words is some([",", "or"]) }

fn is_feature(line: [Token], at: Int) -> Bool { line.get(at)?.kind is some(:feature(_, _)) }
