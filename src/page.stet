// Lays out speeches as in a printed play.
import unicode/wrapping

// An aside helps the player, and is no part of the dialogue.
pub type Passage = examiner(Text) | aside(Text)

const margin = 10
const text_width = 68.0

// Ends with a newline, so that printing it leaves a blank line.
pub fn Passage.layout(self) -> Text {
  match self {
    :examiner(text) => hanging("EXAMINER:", text)
    :aside(text) => hanging("", "[{text}]")
  }
}

fn hanging(label: Str, text: Str) -> Text {
  var page = ""
  for at, row in wrapping.at_spaces(text, text_width, word => F64(word.char_count())) {
    page.add("{(if at == 0 { label } else { "" }).pad_end(margin)}{row}\n")
  }

  page
}

expect Passage.examiner("So.\nWell?").layout() == "EXAMINER: So.\n          Well?\n"
expect Passage.aside("word ".repeat(40)).layout().lines().all(line => line.size < 80)
