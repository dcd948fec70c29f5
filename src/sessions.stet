// One sitting of the exam: lines go in, and passages come out.
import ./asides
import ./cabinets
import ./examiner
import ./exams { Exam, Statement }
import ./features { Topic }
import ./inputs { Command }
import ./page { Passage }

pub type Session {
  topic: Topic,
  exam: Exam? = none,  // It starts with the first definition.
  has_quit: Bool = false,
}

pub fn Session.new(topic: Topic) -> Session { Session { topic } }

pub fn Session.opening(self) -> List<Passage> {
  [
    :examiner(examiner.opening(@topic)),
    :aside(asides.features(@topic)),
    :aside(asides.how_to_define(@topic)),
  ]
}

pub fn Session.is_over(self) -> Bool {
  @has_quit or (@exam is some(exam) and exam.objection() is none)
}

pub fn Session.respond(edit self, line: Str) -> List<Passage> {
  match inputs.read(@topic, cabinets.of(@topic), line) {
    :blank => []
    :command(command) => @obey(command)
    :statement(statement) => @hear(statement)
    :unclear(confusion) => [:aside(asides.explain(confusion))]
  }
}

fn Session.obey(edit self, command: Command) -> List<Passage> {
  match command {
    :help => [:aside(asides.help(@topic))]
    :features => [:aside(asides.features(@topic))]
    :position => [:aside(asides.position(@topic, @exam))]
    :quit => {
      @has_quit = true
      []
    }
  }
}

fn Session.hear(edit self, statement: Statement) -> List<Passage> {
  edit exam = @exam else return @begin(statement)
  before = copy exam
  move = exam.hear(statement) else return [:aside(asides.out_of_turn(statement))]
  with_prompt(examiner.reply(@topic, before, move, exam), exam)
}

fn Session.begin(edit self, statement: Statement) -> List<Passage> {
  :definition(definition) = statement else return [:aside(asides.how_to_define(@topic))]
  exam = Exam.new(cabinets.of(@topic), definition)
  @exam = exam
  with_prompt(examiner.first_reply(@topic, exam), exam)
}

fn with_prompt(reply: Text, exam: Exam) -> List<Passage> {
  var passages: List<Passage> = [:examiner(reply)]
  if asides.prompt(exam) is some(prompt) { passages.push(:aside(prompt)) }
  passages
}
