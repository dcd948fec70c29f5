must only panic explicitly

import cli
import io
import ./features { Topic }
import ./page { Passage }
import ./sessions { Session }

// Sit an oral exam with a philosopher.
data Options {
  topic: Topic = :sandwich,  // what to define: sandwich (the default), chair or pet
}

Options is cli.Cli { topic as "TOPIC" }

fn show(passages: [Passage]) {
  for passage in passages { Console.print(passage.layout()) }
}

fn main() -> u8 {
  // He takes no line once the exam is over, and ends it no sooner unless the input ends or fails.
  claim before Session.respond(sitting, _) { not sitting.is_over() }
  claim before Session.transcript(sitting) {
    sitting.is_over() or last io.Reader.read_line returned none or io.Reader.read_line failed
  }

  // However a sitting ends, its dialogue is written up.
  claim after Session.new(_) returned _ { Session.transcript called }

  options = cli.read<Options>("define") catch e { return cli.report(e) }
  var session = Session.new(options.topic), input = io.stdin(), exit_code = u8(0)
  show(session.opening())
  while not session.is_over() {
    next = input.read_line() catch e {
      exit_code = io.report(1, "define: {e}")
      break
    }

    line = next else break
    Console.print("")
    show(session.respond(line.utf8_lossy()))
  }

  show(session.transcript())
  exit_code
}
