// Wordings that he refuses to read, since they could mean either of two things.
import ./features { abilities }
import ./phrasing { ends_phrase }
import ./tokens { Token }
import ./words { is_article }

// Whether the line says what a thing may be or have, without saying that it must.
pub fn has_optional_feature(line: [Text]) -> Bool {
  for at in 0..line.size {
    match line[at..] {
      ["can", "have" | "be", ..] if not starts_with_ability(line[at + 1..]) => return true
      ["not", "have", "to", ..] => return true
      else => {}
    }
  }

  false
}

// Whether these words, which follow a "can", make it part of a feature's name.
fn starts_with_ability(rest: [Text]) -> Bool {
  abilities.any(ability => rest.first_items(ability.after_can.size) == ability.after_can)
}

// Whether the line mentions a human who might not be the thing that's being defined.
pub fn has_unclear_human(line: [Token]) -> Bool {
  for at, token in line {
    if token.kind is :feature(:human, true) and not describes_thing(line, at) { return true }
  }

  false
}

// Whether this feature is a whole phrase, alone or after "is", "be" or "not".
fn describes_thing(line: [Token], at: Size) -> Bool {
  require at < line.size

  if not ends_phrase(line, at) { return false }

  if line[at].padding.last_where(word => not is_article(word)) is some(word) {
    return word is "is" | "be"
  }

  if line.get(at - 1) is some(previous) {
    if previous.words is ["not"] { return true }
    if not is_joining(previous) { return false }
  }

  // The subject of a verb isn't alone, as in "unless a person has it".
  line[at].rest is not ["is" | "are" | "has" | "have" | "does" | "do" | "can" | "must", ..]
}

fn is_joining(token: Token) -> Bool {
  token.kind is :joint(_) | :comma | :unless | :open | :either | :negation(:neither | :nor)
}
