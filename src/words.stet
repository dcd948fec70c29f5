// Splits a typed line into plain words, so that nothing else has to care about case or punctuation.

const respellings: List<(Text, Text)> = [
  ("’", "'"),
  ("can't", "can not"),
  ("cannot", "can not"),
  ("n't", " not"),
  ("it's", "it is"),
  ("that's", "that is"),
]

fn respelled(line: Str) -> Text {
  var plain = line.lower_ascii()
  for (from, to) in respellings { plain = plain.replace(from, to) }
  plain
}

// Brackets, commas and question marks come back as words, and any longer pause as a semicolon.
pub fn split(line: Str) -> List<Text> {
  var spaced = ""
  for char in respelled(line).chars {
    match char {
      '(' | ')' | ',' | '?' => spaced.add(" {char} ")
      ';' | ':' | '.' | '!' => spaced.add(" ; ")
      '-' | '"' => spaced.add(" ")
      else => spaced.push_char(char)
    }
  }

  var words: List<Text> = spaced.words().map(word => "{word}")
  while words.last() is some("," | ";") { _ = words.pop() }
  words
}

// Whether the line opens with these words and a dash, which `split` treats as it does a hyphen.
pub fn has_dash_after(line: Str, opening: Str) -> Bool {
  plain = respelled(line).words().list().join(" ")
  [" -", "- ", "--"].any(dash => plain.starts_with("{opening}{dash}"))
}

pub fn is_article(word: Str) -> Bool { word is "a" | "an" | "the" }

expect split("It's HOT; (open-faced)...") == ["it", "is", "hot", ";", "(", "open", "faced", ")"]
expect split("isn’t it?") == ["is", "not", "it", "?"]
expect split(" \t. ").is_empty()
