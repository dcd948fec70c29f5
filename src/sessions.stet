// One sitting of the exam: lines go in, and passages come out.
import ./answers
import ./asides
import ./cabinets
import ./closing
import ./english
import ./examiner
import ./exams { Exam, Statement, amounts_to, ends_in_amendment }
import ./features { Topic }
import ./hints
import ./inputs { Command }
import ./page { Passage }
import ./positions { conflicts }
import ./words

pub type Session {
  topic: Topic,
  exam: Exam? = none,  // It starts with the first definition.
  dialogue: List<Passage>,
  hints_taken: Int = 0,
  has_fresh_hint: Bool = false,  // whether one has been given since the record last changed
  has_quit: Bool = false,
}
  // After his opening, each move has two speeches.
  claim @dialogue.size == 1 + 2 * (@exam?.moves.size else 0)
  claim if @exam is some(exam) { exam.cabinet == cabinets.of(@topic) }
  // Only the cabinet's examples are ruled on, so listing theirs leaves out no ruling.
  claim if @exam is some(exam) {
    every move in exam.moves {
      if move is :rule(example, _) { exam.cabinet.has(example) }
    }
  }

pub fn Session.new(topic: Topic) -> Session {
  claim result.topic == topic and result.exam is none and not result.has_quit

  Session { topic, dialogue: [:examiner(examiner.opening(topic))] }
}

pub fn Session.opening(self) -> List<Passage> {
  [
    :examiner(examiner.opening(@topic)),
    :aside(asides.features(@topic)),
    :aside(asides.how_to_define(@topic)),
  ]
}

pub fn Session.is_over(self) -> Bool {
  claim result
    == (@has_quit
      or (@exam is some(exam)
        and every example in exam.cabinet { not conflicts(exam.position, example) }))

  @has_quit or (@exam is some(exam) and exam.objection() is none)
}

// Whether `after` is what the statement makes of the exam, which is none before it has begun.
spec fn is_recorded(statement: Statement, before: Exam?, after: Exam?) -> Bool {
  earlier = before else {
    :definition(definition) = statement else return after is none
    return after is some(exam) and exam.moves == [:define(definition)]
  }

  exam = after else return false
  if exam.moves == earlier.moves { return amounts_to(statement, earlier, none) }

  exam.moves.last() is some(move)
    and exam.moves == earlier.moves + [move]
    and amounts_to(statement, earlier, move)
}

spec fn move_count(session: Session) -> Int { session.exam?.moves.size else 0 }

// Whether `after` is what an undo makes of the sitting. If the record ends in an amendment, that
// goes, with its two speeches. Otherwise nothing changes.
spec fn is_undone(before: Session, after: Session) -> Bool {
  if before.exam is some(earlier) and ends_in_amendment(earlier.moves) {
    after.exam is some(exam)
      and exam.moves == earlier.moves[..earlier.moves.size - 1]
      and identical(exam.position.rulings, earlier.position.rulings)
      and after.dialogue == before.dialogue[..before.dialogue.size - 2]
      and after.hints_taken == before.hints_taken
  } else {
    identical(after, before)
  }
}

pub fn Session.respond(edit self, line: Str) -> List<Passage> {
  claim @topic == old @topic

  // Only "quit" quits, and only a statement goes on record, as just what it amounts to. Only "undo"
  // takes anything off it.
  claim if inputs.read(@topic, cabinets.of(@topic), line) returns input {
    @has_quit == (old @has_quit or input is :command(:quit))
      and if input is :statement(statement) {
        is_recorded(statement, old @exam, @exam)
      } else if input is :command(:undo) {
        is_undone(old self, self)
      } else {
        identical(@exam, old @exam)
      }
  }

  // A line either makes one move, and goes into the dialogue with his reply, or gets only asides.
  // Then it changes neither, unless it's "undo".
  claim if result.first() is some(:examiner(reply)) {
    move_count(self) == move_count(old self) + 1
      and @dialogue.get((old @dialogue).size) is some(:student(speech))
      and @dialogue == old @dialogue + [:student(speech), :examiner(reply)]
  } else {
    result.all(passage => passage is :aside(_) | :hint(_, _))
      and if inputs.read(@topic, cabinets.of(@topic), line) returns input {
        input is :command(:undo) or (identical(@exam, old @exam) and @dialogue == old @dialogue)
      }
  }

  match inputs.read(@topic, cabinets.of(@topic), line) {
    :blank => []
    :command(command) => @obey(command)
    :statement(statement) => @hear(statement, line)
    :unclear(confusion) => [:aside(asides.explain(confusion))]
  }
}

fn Session.obey(edit self, command: Command) -> List<Passage> {
  match command {
    :help => [:aside(asides.help(@topic))]
    :features => [:aside(asides.features(@topic))]
    :hint => @hint()
    :undo => @undo()
    :position => [:aside(asides.position(@topic, @exam))]
    :quit => {
      @has_quit = true
      []
    }
  }
}

fn Session.hint(edit self) -> List<Passage> {
  exam = @exam else return [:aside(asides.no_position)]
  raised = exam.objection() else return []  // The exam is over.
  hint = hints.pick(exam.position, exam.cabinet, @topic.features(), raised)
  if hint.repair.is_too_deep(exam.position.definition) { return [:aside(asides.no_small_repair)] }

  if not @has_fresh_hint { @hints_taken += 1 }
  @has_fresh_hint = true
  [:hint(hint.repair.line(), asides.effect(hint))]
}

fn Session.undo(edit self) -> List<Passage> {
  edit exam = @exam else return [:aside(asides.nothing_to_undo)]
  if not exam.undo() { return [:aside(asides.undo_refusal(exam))] }

  @dialogue.truncate(@dialogue.size - 2)  // The amendment goes, and so does his reply.
  @has_fresh_hint = false

  raised = exam.objection() else return []  // The exam was over before the amendment.
  [Passage.aside(asides.undone(@topic, exam, raised))] + prompt(exam)
}

fn Session.hear(edit self, statement: Statement, line: Str) -> List<Passage> {
  proved require if statement is :ruling(example, _) { cabinets.of(@topic).has(example) }

  edit exam = @exam else return @begin(statement, line)
  before = copy exam.position
  move = exam.hear(statement) else return [:aside(asides.refusal(statement, exam))]
  @has_fresh_hint = false
  reply = examiner.reply(@topic, before, move, exam)
  exchange(edit @dialogue, spoken(statement, line), reply) + prompt(exam)
}

fn Session.begin(edit self, statement: Statement, line: Str) -> List<Passage> {
  proved require @exam is none

  :definition(definition) = statement else return [:aside(asides.how_to_define(@topic))]
  exam = Exam.new(cabinets.of(@topic), definition)
  @exam = exam
  reply = examiner.first_reply(@topic, exam)
  exchange(edit @dialogue, spoken(statement, line), reply) + prompt(exam)
}

// Adds both speeches to the dialogue, and returns the one to show now.
fn exchange(edit dialogue: List<Passage>, speech: Text, reply: Text) -> List<Passage> {
  dialogue.push(:student(speech))
  dialogue.push(:examiner(reply))
  [:examiner(reply)]
}

fn prompt(exam: Exam) -> List<Passage> {
  if asides.prompt(exam) is some(text) { [:aside(text)] } else { [] }
}

// The student's own words, tidied for print.
fn spoken(statement: Statement, line: Str) -> Text {
  match statement {
    :answer(counts) if is_yes_or_no(line) => if counts { "Yes." } else { "No." }
    :reversal => "I reverse my ruling."
    :definition(_) | :extension(_, _) | :drop(_) | :answer(_) | :ruling(_, _) =>
      english.sentence(line)
  }
}

fn is_yes_or_no(line: Str) -> Bool {
  answers.read_yes_or_no(words.split(line).join(" ")) is not none
}

// The printed dialogue, which ends with the student's position.
pub fn Session.transcript(self) -> List<Passage> {
  // Every speech comes after the title, in order, and none is added.
  claim if @exam is not none {
    result.size > @dialogue.size and every at, passage in result {
      if 1 <= at <= @dialogue.size {
        passage == @dialogue[at - 1]
      } else {
        passage is :heading(_) | :narration(_)
      }
    }
  }

  exam = @exam else return [:examiner(examiner.on_silence)]
  title = Passage.heading("ON THE {@topic.name.upper_ascii()}: A DIALOGUE")
  [title] + @dialogue + closing.final_position(@topic, exam, @hints_taken)
}
