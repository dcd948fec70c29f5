// Helpers that the tests of several modules share.
import ./cabinets
import ./definitions { Definition }
import ./examples { Example }
import ./exams { Exam }
import ./features { Topic }
import ./inputs { Input }
import ./parser
import ./sessions { Session }
import ./words

// Turns a generated number into one of the choices.
pub fn pick<T: Copy>(choices: [T], draw: u8) -> T { choices[Int(draw) % choices.size] }

pub fn defined(line: Str) -> Definition { parser.parse(:sandwich, words.split(line)) }

pub fn named(name: Str) -> Example {
  cabinets.of(:sandwich).first_where(example => example.name == name) else panic("no such example")
}

// What he takes a typed line to be.
pub fn heard(topic: Topic, line: Str) -> Input { inputs.read(topic, cabinets.of(topic), line) }

// Begins an exam whose cabinet has just three examples.
pub fn short_exam(line: Str) -> Exam {
  Exam.new([named("a ham sandwich"), named("a mattress"), named("a taco")], defined(line))
}

// Types a line, checks that the prompt suits his reply, and returns that reply.
pub fn reply_to(edit session: Session, line: Str) -> Text {
  passages = session.respond(line)
  [:examiner(speech), ..] = passages else panic("he refused \"{line}\"")
  prompt = if passages is [_, :aside(text)] { text } else { "" }
  expect prompt.contains("Type yes, no") == speech.ends_with("?")
  expect prompt.ends_with("or type drop FEATURE, hint or reverse.") == speech.ends_with("amended.")
  speech
}

// Types a definition or an amendment, and returns the thesis that he reads back.
pub fn read_back(edit session: Session, line: Str) -> Text {
  speech = reply_to(edit session, line)
  rest = speech.cut_text("a thing is").1 else panic("he read nothing back")
  "a thing is{rest.cut('\n').0}"
}

// Types a line that should get just an aside, and change nothing.
pub fn expect_refusal(edit session: Session, line: Str) {
  before = copy session
  expect session.respond(line) is [:aside(_)]
  expect session == before
}
