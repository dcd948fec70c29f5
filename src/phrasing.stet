// The fixed rules that settle a line's meaning by the words around its features.
import ./tokens { Token }
import ./words { is_article }

// Whether this is a feature that would carry on the phrase of a feature just before it, as the last
// ones in "sweet filling" and "two slices of bread" do.
pub fn continues_phrase(token: Token) -> Bool {
  token.kind is :feature(_, _)
    and token.padding.all(word => is_article(word) or word == "of")
    and token.words is not ["between" | "for" | "at" | "made" | "designed" | "kept", ..]
}

// Whether the line mentions a human who might not be the thing that's being defined.
pub fn has_unclear_human(line: [Token]) -> Bool {
  for at, token in line {
    if token.kind is :feature(:human, true) and not describes_thing(line, at) { return true }
  }

  false
}

// Whether this feature is a whole phrase, alone or after "is" or "not".
fn describes_thing(line: [Token], at: Size) -> Bool {
  if line.get(at + 1) is some(next) and continues_phrase(next) { return false }

  if line[at].padding.last_where(word => not is_article(word)) is some(word) { return word == "is" }
  if line.get(at - 1) is some(previous) {
    if previous.words is ["not"] { return true }
    if not is_joining(previous) { return false }
  }

  // The subject of a verb isn't alone, as in "unless a person has it".
  line[at].rest is not ["is" | "are" | "has" | "have" | "does" | "do" | "can" | "must", ..]
}

fn is_joining(token: Token) -> Bool {
  token.kind is :joint(_) | :unless | :open
    or token.words.last() is some("either" | "neither" | "nor")
}

// Reads "meat or cheese in a bun" as "(meat or cheese) in a bun".
pub fn bracket_opening_list(edit line: List<Token>) {
  end = opening_list_end(line) else return
  after_list = if line.get(end)?.words is some([","]) { end + 1 } else { end }
  if line.get(after_list) is some(next) and starts_place(next) {
    line.insert(end, Token { kind: :close })
    line.insert(0, Token { kind: :open })
  }
}

// If the line opens with single features that are joined by "or", returns where they end.
fn opening_list_end(line: [Token]) -> Size? {
  start = if line.first()?.kind == :either { 1 } else { 0 }
  if not is_feature(line, start) { return none }

  var end = start + 1, ends_with_or = false
  while is_feature(line, end + 1) and separates_items(line[end]) {
    ends_with_or = line[end].words.has("or")
    end += 2
  }

  if ends_with_or { end } else { none }
}

// Whether a phrase that starts with "between", "in" or "on" begins here.
fn starts_place(token: Token) -> Bool {
  token.kind.starts_term()
    and (token.padding.first() else token.words.first()) is some("between" | "in" | "on")
}

fn separates_items(token: Token) -> Bool {
  token.kind is :joint(:tight_or | :loose_or) and not token.words.has(";")
}

fn is_feature(line: [Token], at: Int) -> Bool { line.get(at)?.kind is some(:feature(_, _)) }
