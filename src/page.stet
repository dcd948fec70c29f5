// Lays out speeches as in a printed play.
import unicode/wrapping

pub type Passage =
  | examiner(Text)
  | student(Text)
  | aside(Text)                     // This helps the player, and is no part of the dialogue.
  | hint(line: Text, effect: Text)  // This aside's line may be pasted, so it's never wrapped.
  | heading(Text)
  | narration(Text)

const page_width = 78
const indent = "          "  // as wide as a speaker's label

// Ends with a newline, so that printing it leaves a blank line.
pub fn Passage.layout(self) -> Text {
  match self {
    :examiner(text) => hanging("EXAMINER: ", text)
    :student(text) => hanging("STUDENT:  ", text)
    :aside(text) => hanging(indent, "[{text}]")
    :hint(line, effect) => "{indent}[Try: {line}\n" + hanging(indent, "{effect}]")
    :heading(text) => "{text}\n{"-".repeat(text.size)}\n"
    :narration(text) => hanging("", text)
  }
}

fn hanging(label: Str, text: Str) -> Text {
  rows = wrapping.at_spaces(text, F64(page_width - label.size), word => F64(word.char_count()))
  "{label}{rows.join("\n" + " ".repeat(label.size))}\n"
}

expect Passage.examiner("So.\nWell?").layout() == "EXAMINER: So.\n          Well?\n"
expect Passage.aside("word ".repeat(40)).layout().lines().all(line => line.size < 80)
