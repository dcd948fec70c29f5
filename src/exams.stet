// The record of an exam. Only this module can change it, and only for something the student said.
import ./definitions { Addition, Definition }
import ./examples { Example }
import ./positions { Position, conflicts }

// What a student can say on the record.
pub type Statement =
  | definition(Definition)
  | extension(Addition, clause: Definition)
  | answer(Bool)                   // yes or no
  | ruling(Example, counts: Bool)  // a whole sentence, which names its example
  | reversal

// A statement, once it's clear which example it's about.
pub type Move = define(Definition) | rule(Example, counts: Bool)

spec fn last_ruling(moves: [Move], name: Text) -> Bool? {
  last = try moves.last()
  if last is :rule(example, counts) and example.name == name { return counts }
  last_ruling(moves[..moves.size - 1], name)
}

spec fn last_definition(moves: [Move]) -> Definition? {
  last = try moves.last()
  if last is :define(definition) { definition } else { last_definition(moves[..moves.size - 1]) }
}

pub type Exam {
  pub readonly cabinet: List<Example>,
  pub readonly moves: List<Move>,
  pub readonly position: Position,
}
  // The position is the student's last word on each matter, with nothing added or forgotten.
  claim every name: Text { @position.rulings.get(name) == last_ruling(@moves, name) }
  claim last_definition(@moves) == @position.definition

pub fn Exam.new(take cabinet: List<Example>, definition: Definition) -> Exam {
  claim result.moves == [:define(definition)] and result.cabinet == cabinet

  Exam { cabinet, moves: [:define(definition)], position: Position { definition } }
}

// The case that the examiner is pressing, or none if he has nothing left.
pub fn Exam.objection(self) -> Example? {
  claim (result is none) == every example in @cabinet { not conflicts(@position, example) }
  claim if result is some(raised) { conflicts(@position, raised) }

  @position.most_embarrassing(@cabinet)
}

fn Exam.just_ruled_on(self) -> Example? {
  if @moves.last() is some(:rule(example, _)) { example } else { none }
}

// The case on which he's waiting for a ruling. When the student has just conceded it, he's waiting
// for an amendment instead, and a "yes" might only mean "yes, I'll amend it".
pub fn Exam.question(self) -> Example? {
  raised = try @objection()
  if @just_ruled_on() == raised { none } else { raised }
}

// The ruling that he's holding against the student, or else the one that was just given.
fn Exam.reversal(self) -> Move? {
  if @objection() is some(raised) and @position.ruling(raised) is some(ruled) {
    return :rule(raised, not ruled)
  }

  if @moves.last() is some(:rule(example, ruled)) { :rule(example, not ruled) } else { none }
}

// Records a statement. Returns none if there's nothing for it to answer or to reverse, or if it
// would make the definition too deep.
pub fn Exam.hear(edit self, statement: Statement) -> Move? {
  claim @cabinet == old @cabinet
  claim @moves == if result is some(move) { old @moves + [move] } else { old @moves }

  // What's recorded is what was said.
  claim match statement {
    :definition(definition) => result == :define(definition)
    :extension(addition, clause) => {
      extended = (old @position).definition.extended(addition, clause)
      if extended.is_too_deep() { result is none } else { result == :define(extended) }
    }
    :ruling(example, counts) => result == :rule(example, counts)
    :answer(counts) => result == (old self).question().map(asked => Move.rule(asked, counts))
    :reversal => result is none
      or (result is some(:rule(example, counts)) and (old @position).ruling(example) == not counts)
  }

  move: Move = match statement {
    :definition(definition) => :define(definition)
    :extension(addition, clause) => {
      extended = @position.definition.extended(addition, clause)
      if extended.is_too_deep() { return none }
      :define(extended)
    }
    :ruling(example, counts) => :rule(example, counts)
    :answer(counts) => :rule(try @question(), counts)
    :reversal => try @reversal()
  }

  match move {
    :define(definition) => @position.definition = definition
    :rule(example, counts) => @position.rulings[example.name] = counts
  }

  @moves.push(move)
  move
}
