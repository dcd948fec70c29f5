// The record of an exam. Only this module can change it, and only for something the student said.
import ./definitions { Addition, Definition, is_extension }
import ./examples { Example }
import ./features { Feature }
import ./positions { Position, conflicts, is_first_worst }

// What a student can say on the record.
pub type Statement =
  | definition(Definition)
  | extension(Addition, clause: Definition)
  | drop(Feature)
  | answer(Bool)                   // yes or no
  | ruling(Example, counts: Bool)  // a whole sentence, which names its example
  | reversal

// A statement, once it's clear which example it's about.
pub type Move = define(Definition) | rule(Example, counts: Bool)

spec fn last_ruling(moves: [Move], name: Text) -> Bool? {
  last = try moves.last()
  if last is :rule(example, counts) and example.name == name { return counts }
  last_ruling(moves[..moves.size - 1], name)
}

spec fn last_definition(moves: [Move]) -> Definition? {
  claim moves.last_where(move => move is :define(_))
    == if result is some(found) { Move.define(found) } else { none }

  last = try moves.last()
  if last is :define(definition) { definition } else { last_definition(moves[..moves.size - 1]) }
}

pub type Exam {
  pub readonly cabinet: List<Example>,
  pub readonly moves: List<Move>,
  pub readonly position: Position,
}
  // The position is the student's last word on each matter, with nothing added or forgotten.
  claim every name: Text { @position.rulings.get(name) == last_ruling(@moves, name) }
  claim last_definition(@moves) == @position.definition

pub fn Exam.new(take cabinet: List<Example>, definition: Definition) -> Exam {
  claim result.moves == [:define(definition)] and result.cabinet == cabinet

  Exam { cabinet, moves: [:define(definition)], position: Position { definition } }
}

// The case that the examiner is pressing, or none if he has nothing left.
pub fn Exam.objection(self) -> Example? {
  claim (result is none) == every example in @cabinet { not conflicts(@position, example) }
  claim result == pressed_case(self)

  @position.most_embarrassing(@cabinet)
}

// The case that he has to press, for the claims: the first of the worst conflicts.
pub spec fn pressed_case(exam: Exam) -> Example? {
  exam.cabinet.first_where(example => is_first_worst(exam.position, exam.cabinet, example))
}

// The case that a bare yes or no is about.
spec fn open_case(exam: Exam) -> Example? {
  pressed = try pressed_case(exam)
  if exam.moves.last() is some(:rule(example, _)) and example == pressed { none } else { pressed }
}

// The case that "reverse" is about.
spec fn case_under_discussion(exam: Exam) -> Example? {
  if pressed_case(exam) is some(pressed) and exam.position.rulings.has(pressed.name) {
    return pressed
  }

  if exam.moves.last() is some(:rule(example, _)) { example } else { none }
}

// Whether `heard` is what the statement amounts to at this point, where none is a refusal.
pub spec fn amounts_to(statement: Statement, exam: Exam, heard: Move?) -> Bool {
  match statement {
    :definition(definition) => heard == :define(definition)
    :extension(addition, clause) => {
      extended = exam.position.definition.extended(addition, clause)
      is_extension(extended, exam.position.definition, addition, clause)
        and if extended.is_too_deep() { heard is none } else { heard == :define(extended) }
    }
    :drop(feature) => {
      before = exam.position.definition
      if before.mentions(feature) and before.without(feature) is some(left) {
        heard == :define(left)
      } else {
        heard is none
      }
    }
    :ruling(example, counts) => heard == :rule(example, counts)
    :answer(counts) => heard == open_case(exam).map(asked => Move.rule(asked, counts))
    :reversal => if case_under_discussion(exam) is some(example) {
      last_ruling(exam.moves, example.name) is some(ruled) and heard == :rule(example, not ruled)
    } else {
      heard is none
    }
  }
}

fn Exam.just_ruled_on(self) -> Example? {
  if @moves.last() is some(:rule(example, _)) { example } else { none }
}

// The case on which he's waiting for a ruling. When the student has just conceded it, he's waiting
// for an amendment instead, and a "yes" might only mean "yes, I'll amend it".
pub fn Exam.question(self) -> Example? {
  claim result == open_case(self)

  raised = try @objection()
  if @just_ruled_on() == raised { none } else { raised }
}

// The ruling that he's holding against the student, or else the one that was just given.
fn Exam.reversal(self) -> Move? {
  if @objection() is some(raised) and @position.ruling(raised) is some(ruled) {
    return :rule(raised, not ruled)
  }

  if @moves.last() is some(:rule(example, ruled)) { :rule(example, not ruled) } else { none }
}

// Records a statement. Returns none if there's nothing for it to answer, to reverse or to drop, or
// if it would make the definition too deep or leave nothing of it.
pub fn Exam.hear(edit self, statement: Statement) -> Move? {
  claim @cabinet == old @cabinet
  claim @moves == if result is some(move) { old @moves + [move] } else { old @moves }
  claim if result is none { identical(self, old self) }

  // What's recorded is what was said.
  claim amounts_to(statement, old self, result)

  // A yes, a no or a reversal never rules on a case that neither of them has brought up.
  claim if statement is :answer(_) | :reversal and result is some(move) {
    move is :rule(example, counts)
      and (conflicts(old @position, example) or (old @moves).last() == :rule(example, not counts))
  }

  move: Move = match statement {
    :definition(definition) => :define(definition)
    :extension(addition, clause) => {
      extended = @position.definition.extended(addition, clause)
      if extended.is_too_deep() { return none }
      :define(extended)
    }
    :drop(feature) => {
      if not @position.definition.mentions(feature) { return none }
      :define(try @position.definition.without(feature))
    }
    :ruling(example, counts) => :rule(example, counts)
    :answer(counts) => :rule(try @question(), counts)
    :reversal => try @reversal()
  }

  match move {
    :define(definition) => @position.definition = definition
    :rule(example, counts) => @position.rulings[example.name] = counts
  }

  @moves.push(move)
  move
}

// Whether there's an amendment that hasn't been undone.
pub fn Exam.is_amended(self) -> Bool { @moves.count(move => move is :define(_)) > 1 }

// The last move is a definition, and isn't the first one.
pub spec fn ends_in_amendment(moves: [Move]) -> Bool {
  moves.last() is some(:define(_)) and last_definition(moves[..moves.size - 1]) is not none
}

// Takes back the last move if it's an amendment, and says whether it did. An amendment that has
// been followed by a ruling stays, since to go back past the ruling would be to forget it.
pub fn Exam.undo(edit self) -> Bool {
  claim @cabinet == old @cabinet
  claim result == ends_in_amendment(old @moves)
  claim if result {
    @moves == (old @moves)[..(old @moves).size - 1]
  } else {
    identical(self, old self)
  }

  // No concession is forgotten or invented.
  claim identical(@position.rulings, old @position.rulings)

  if @moves.last() is not some(:define(_)) { return false }
  some(:define(previous)) =
    @moves[..@moves.size - 1].last_where(move => move is :define(_)) else return false

  @position.definition = previous
  _ = @moves.pop()
  true
}

spec fn is_undoable(statement: Statement, before: Exam) -> Bool {
  var exam = copy before
  some(:define(_)) = exam.hear(statement) else return true
  exam.undo() and identical(exam, before)
}

// Any amendment can be undone, and that leaves the exam just as it was before.
claim every statement: Statement, exam: Exam { is_undoable(statement, exam) }
