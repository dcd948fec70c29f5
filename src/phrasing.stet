// Finds where a phrase starts and ends, which is how far a denial or an item of a list reaches.
import ./tokens { Token }
import ./words { is_article }

// Whether this is a feature that would carry on the phrase of a feature just before it, as the last
// ones in "sweet filling" and "two slices of bread" do.
pub fn continues_phrase(token: Token) -> Bool {
  token.kind is :feature(_, _)
    and token.padding.all(word => is_article(word) or word == "of")
    and token.words is not ["between" | "for" | "at" | "made" | "designed" | "kept", ..]
}

pub fn ends_phrase(line: [Token], at: Size) -> Bool {
  not (line.get(at + 1) is some(next) and continues_phrase(next))
}

// If a phrase ends just before here, returns where it starts.
pub fn phrase_start(line: [Token], end: Size) -> Size? {
  for at in reverse 0..end {
    if not is_feature(line, at) { break }
    if at == 0 or not is_feature(line, at - 1) or ends_phrase(line, at - 1) { return at }
  }

  none
}

// Returns the place just after the phrase that starts here.
pub fn phrase_end(line: [Token], start: Size) -> Size {
  for at in start..line.size {
    if ends_phrase(line, at) { return at + 1 }
  }

  line.size
}

pub fn is_feature(line: [Token], at: Int) -> Bool { line.get(at)?.kind is some(:feature(_, _)) }
