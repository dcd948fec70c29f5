// One sitting of the exam: lines go in, and passages come out.
import ./asides
import ./cabinets
import ./closing
import ./english
import ./examiner
import ./exams { Exam, Statement }
import ./features { Topic }
import ./inputs { Command }
import ./page { Passage }

pub type Session {
  topic: Topic,
  exam: Exam? = none,  // It starts with the first definition.
  dialogue: List<Passage>,
  has_quit: Bool = false,
}

pub fn Session.new(topic: Topic) -> Session {
  Session { topic, dialogue: [:examiner(examiner.opening(topic))] }
}

pub fn Session.opening(self) -> List<Passage> {
  [
    :examiner(examiner.opening(@topic)),
    :aside(asides.features(@topic)),
    :aside(asides.how_to_define(@topic)),
  ]
}

pub fn Session.is_over(self) -> Bool {
  @has_quit or (@exam is some(exam) and exam.objection() is none)
}

pub fn Session.respond(edit self, line: Str) -> List<Passage> {
  match inputs.read(@topic, cabinets.of(@topic), line) {
    :blank => []
    :command(command) => @obey(command)
    :statement(statement) => @hear(statement, line)
    :unclear(confusion) => [:aside(asides.explain(confusion))]
  }
}

fn Session.obey(edit self, command: Command) -> List<Passage> {
  match command {
    :help => [:aside(asides.help(@topic))]
    :features => [:aside(asides.features(@topic))]
    :position => [:aside(asides.position(@topic, @exam))]
    :quit => {
      @has_quit = true
      []
    }
  }
}

fn Session.hear(edit self, statement: Statement, line: Str) -> List<Passage> {
  edit exam = @exam else return @begin(statement, line)
  before = copy exam.position
  move = exam.hear(statement) else return [:aside(asides.refusal(statement))]
  @exchange(spoken(statement, line), examiner.reply(@topic, before, move, exam))
}

fn Session.begin(edit self, statement: Statement, line: Str) -> List<Passage> {
  :definition(definition) = statement else return [:aside(asides.how_to_define(@topic))]
  exam = Exam.new(cabinets.of(@topic), definition)
  @exam = exam
  @exchange(spoken(statement, line), examiner.first_reply(@topic, exam))
}

// Adds both speeches to the dialogue, and returns what to show now.
fn Session.exchange(edit self, speech: Text, reply: Text) -> List<Passage> {
  @dialogue.push(:student(speech))
  @dialogue.push(:examiner(reply))

  var passages: List<Passage> = [:examiner(reply)]
  if @exam is some(exam) and asides.prompt(exam) is some(prompt) { passages.push(:aside(prompt)) }
  passages
}

// The student's own words, tidied for print.
fn spoken(statement: Statement, line: Str) -> Text {
  match statement {
    :answer(counts) => if counts { "Yes." } else { "No." }
    :reversal => "I reverse my ruling."
    :definition(_) | :extension(_, _) | :ruling(_, _) => english.sentence(line)
  }
}

// The printed dialogue, which ends with the student's position.
pub fn Session.transcript(self) -> List<Passage> {
  exam = @exam else return [:examiner(examiner.on_silence)]
  title = Passage.heading("ON THE {@topic.name.upper_ascii()}: A DIALOGUE")
  [title] + @dialogue + closing.final_position(@topic, exam)
}
