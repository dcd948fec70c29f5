import system { FakeEnv }
import server/scenarios { becomes_true, run_command, start_command }

// Undoes the wrapping, so that a test can look for a sentence.
fn unwrapped(output: Str) -> Text { output.words().list().join(" ") }

fn sit(arguments: Str, input: [u8]) -> Text {
  result = run_command(arguments, input)
  expect result.exit_code == 0 and result.stderr == ""
  unwrapped(result.stdout)
}

fn with_program(scene: fn()) { scenarios.run(main, autostart: false, scene) }

test "he answers each line as it arrives" with scenarios {
  with_program(() => {
    exam = start_command("")
    for (line, expected) in [
      ("", "What makes something a sandwich?"),
      ("edible\n", "Is a bowl of soup a sandwich? [It is edible and is hot."),
      ("no\n", "It will have to be amended."),
      ("yes\n", "You have ruled already."),
      ("position\n", "* A bowl of soup is not a sandwich."),
    ] {
      exam.type_text(line)
      expect becomes_true(1s, () => unwrapped(exam.stdout()).contains(expected))
    }

    exam.type_text("quit\n")
    expect exam.wait_for_exit(1s) == 0
  })
}

const readme: [u8] = embed "../README.md"

// The indented block of README.md that opens with these words.
fn readme_sample(opening: Str) -> List<Text> {
  lines = (readme.utf8() else panic("README.md isn't text")).lines()
  start = lines.find_where(line => line.starts_with("    {opening}")) else panic("no such sample")
  size = lines[start..].find_where(line => not line.is_empty() and not line.starts_with("    "))
    else panic("nothing follows the sample")
  lines[start..start + size].map(line => "{line.trim_prefix("    ")}\n")
}

// His lines start with his label, or are indented.
fn is_typed(line: Str) -> Bool { line.get(0) is some('a'..='z') }

test "the sitting in README.md runs just as it's shown" with scenarios {
  with_program(() => {
    shown = readme_sample("EXAMINER: Come in")
    typed = shown.filter(line => is_typed(line)).join("")
    printed = run_command("chair", typed + "quit\n").stdout
    expect printed.cut_text("\nON THE CHAIR").0 == shown.filter(line => not is_typed(line)).join("")
    expect printed.ends_with(readme_sample("THE FINAL POSITION").join(""))
  })
}

test "a line that he can't use is explained, and the exam goes on" with scenarios {
  with_program(() => {
    output = sit("", concat(["yes\nmustard\n\u{1b}x\n", [u8(255)], "\nbread\nreverse\nhelp"]))
    expect output.contains("He doesn't know the word \"mustard\".")
    expect not output.contains("\u{1b}")
    expect output.contains("So a thing is a sandwich when it has bread.")
    expect output.contains("No ruling of yours is under discussion.")
    expect output.contains("features: list")
  })
}

test "however the student leaves, the dialogue is printed without the asides" with scenarios {
  with_program(() => {
    output = sit("", "edible\nmustard\nn\n" + each("", "quit\nbread\n"))
    (_, some(dialogue)) = output.cut_text("ON THE SANDWICH: A DIALOGUE") else panic("no dialogue")
    expect dialogue.contains("something a sandwich? STUDENT: Edible. EXAMINER: So a thing is")
    expect dialogue.contains("Is a bowl of soup a sandwich? STUDENT: No. EXAMINER:")
    expect dialogue.count("STUDENT:") == 2 and not dialogue.contains("[")
    expect dialogue.ends_with("The definition has still to deal with a bowl of soup.")
  })
}

// Gives its bytes one at a time, and then fails or ends.
type Keyboard { unread: List<u8>, has_fault: Bool }

Keyboard is Stdin {
  fn read_into(edit self, edit into: [u8]) -> Stdin.read_into {
    if @unread.is_empty() {
      return if @has_fault { :failed(:other) } else { :closed }
    }

    into[0] = @unread.remove(0)
    :ok(1)
  }

  fn read(self, _max_bytes: Int) -> Stdin.read { panic("a Reader uses read_into") }
  fn open_file(self) -> Stdin.open_file { :stream }
  fn stat_file(self) -> Stdin.stat_file { :stream }
}

fn printed_by_main(input: Str, has_fault: Bool) -> Text {
  start = Console.print.calls.size
  with Stdin = Keyboard { unread: copy input.bytes, has_fault } {
    expect main() == if has_fault { 1 } else { 0 }
  }

  Console.print.calls[start..].map(call => call.args.t).join("\n")
}

test "the dialogue is printed even if the input fails" with Env = FakeEnv.new() {
  expect printed_by_main("edible\nno\n", has_fault: true)
    .contains("* A bowl of soup is not a sandwich.")
}

test "after any line, a failed read prints all that the end of the input does"
    with Env = FakeEnv.new() {
  lines = ["mustard\n", "edible\n", "no\n", "and bread\n", "yes\n", "reverse\n", "position\n"]
  input = lines[..each(0..=lines.size)].join("")
  expect printed_by_main(input, has_fault: true) == printed_by_main(input, has_fault: false)
}

test "an exam can be won a clause at a time, and then it ends" with scenarios {
  with_program(() => {
    output = sit("pet", "or furry\nanimal\nand alive\nunless human\nand for company\nfurry\n")
    expect output.contains(
      "After 4 attempts, the student holds that a thing is a pet when it is an animal and is alive"
        + " and is kept for company, unless it is human. Result: passed with distinction."
    )
  })
}

test "a student who says nothing is given no position" with scenarios {
  with_program(() => { expect sit("", "").ends_with("that I have never refuted.") })
}

test "commands work before the first definition, and nothing is read after I give up"
    with scenarios {
  with_program(() => {
    expect sit("", "features\n\nposition\nno\ni give up\nbread\n").ends_with(
      "is sweet, has meat, has cheese.] [You have no position yet.] [Type a definition that joins"
        + " features by and, or, not and unless, such as: bread and (meat or cheese) unless sweet"
        + " Or type help.] EXAMINER: No definition at all. It is the one position that I have never"
        + " refuted."
    )
  })
}

test "the command line chooses the topic" with scenarios {
  topic = each(Topic.all)
  with_program(() => {
    expect sit(topic.name, "").contains("What makes something a {topic.name}?")
  })
}

test "an unknown topic is refused" with scenarios {
  with_program(() => {
    result = run_command("justice")
    expect result.exit_code == 2 and result.stdout == "" and result.stderr.contains("TOPIC")
  })
}

// Types the lines, and looks for what he says to each of them, in order. The printed dialogue has
// to include `ending`.
fn expect_replies(topic: Topic, turns: [(Str, Str)], ending: Str = "Result: ") {
  with_program(() => {
    output = sit(topic.name, turns.map(((line, _)) => "{line}\n").join(""))
    expect output.contains(ending)
    var rest = output.cut_text("A DIALOGUE").0
    for (line, reply) in turns {
      rest = rest.cut_text(reply).1 else panic("after \"{line}\", expected: {reply}")
    }
  })
}

test "he says what's wrong with each line that he refuses" with scenarios {
  too_deep = "[That is nested too deeply, even for a philosopher.]"
  expect_replies(
    :sandwich,
    [
      ("bread and (meat", "[One of those brackets has no partner.]"),
      ("bread and", "[A feature is missing from that definition. Type features for a list.]"),
      ("either bread with meat, or cheese, or a bun", `[Which "or" goes with that "either"?`),
      ("bread", "Is a wallet"),
      ("reverse", "[No ruling of yours is under discussion.]"),
      (
        "pizza is a sandwich",
        "[He has no example by that name. Call it exactly what he called it.]",
      ),
      ("{"(".repeat(101)}hot{")".repeat(101)}", too_deep),
      ("exit", "ON THE SANDWICH"),
    ],
    ending: "The student holds that a thing is a sandwich when it has bread. Result: adjourned.",
  )
  expect_replies(:sandwich, [
    ("{"not ".repeat(100)}bread", "Is a wallet"),
    ("hint", "[No small repair will do. Type a new definition.]"),
    ("unless hot", too_deep),
    ("n", "A wallet between two slices of rye is not a sandwich."),
  ])
}

test "an exam can be won by biting bullets, however I say yes" with scenarios {
  expect_replies(
    :pet,
    [
      ("animal and for company", "Is a husband a pet?"),
      ("y", "A husband is a pet."),
      ("Of course!", "A stuffed parrot is a pet."),
    ],
    ending: "* A husband is a pet. * A stuffed parrot is a pet. Result: passed, with 2 bullets bitten.",
  )
  expect_replies(
    :chair,
    [
      ("for sitting and a back", "Is a toilet a chair?"),
      ("obviously", "A toilet is a chair."),
      ("it's a chair", "A rocking horse is a chair."),
      ("Y", "A park bench is a chair."),
      ("obviously", "A sofa is a chair."),
      ("it's a chair", "A driver's seat is a chair."),
    ],
    ending: "Result: passed, with 5 bullets bitten. The position is perfectly consistent, and nobody"
      + " else will ever hold it. A career in philosophy is indicated.",
  )
}

test "he raises the right cases against a definition with a keeper" with scenarios {
  expect_replies(:pet, [("an animal kept by a person", "Is a dairy cow a pet?")])
  expect_replies(:pet, [
    ("an animal owned by a human", "Is a dairy cow a pet?"),
    ("no", "It will have to be amended."),
    ("an animal fed and loved by a person", "Is a baby a pet?"),
    ("and kept by a human", "Is a hamster that nobody likes a pet?"),
  ])
  expect_replies(:pet, [
    ("an animal with a human owner", "Who is the human?"),
    ("an animal that is not a person", "Is a wolf a pet?"),
    ("an animal that is a human companion", "Who is the human?"),
    ("an animal in a house with a person", "Who is the human?"),
    ("a living animal that is not human kept for company", "I have nothing left."),
  ])
}

test "he raises the right cases against a definition with a denial" with scenarios {
  expect_replies(:sandwich, [
    ("a filling that is not sweet between two slices of bread", "Is a jam sandwich"),
    ("bread without meat that is hot", "Is a ham sandwich"),
  ])
  expect_replies(:chair, [
    ("a seat with no arms for one person", "Is a horse a chair?"),
    ("something that is not alive that you can sit on", "Is a dining table a chair?"),
    ("and not padded that has a back", "Is an armchair a chair?"),
  ])
  expect_replies(:sandwich, [
    ("bread and no sweet filling", "Is a jam sandwich"),
    ("edible and not two slices of bread", "Is a ham sandwich"),
    ("a filling in a bun or a filling between two slices of bread", "Is a wallet"),
    ("bread with meat, or cheese", "Is a jam sandwich"),
  ])
}

test "he raises the right cases against a definition with a list" with scenarios {
  expect_replies(:sandwich, [
    ("meat or cheese between two slices of bread", "Is a jam sandwich"),
    ("no", "Is a cucumber sandwich"),
    ("no", "Is a banh mi"),
    ("A sandwich is meat or cheese in a bun", "Is a ham sandwich"),
    ("meat, cheese, or a filling on bread", "I ask again: is a jam sandwich"),
  ])
  expect_replies(:sandwich, [
    ("two pieces of bread with meat, cheese, or a filling", "Is a wallet"),
    ("bread without meat, cheese, or filling", "Let me show you a ham sandwich."),
    ("edible but hot, sweet, or wrapped", "That does not dispose of a ham sandwich."),
  ])
}

test "he raises the right cases against a definition with a plain list" with scenarios {
  expect_replies(:chair, [
    ("furniture with no back or arms", "since it has a back. Is a kitchen chair"),
    ("a seat that doesn't have arms, wheels, or legs", "since it has legs. Is a kitchen chair"),
    ("a seat with no arms or wheels for one person", "Is a horse"),
    ("and not padded or wooden", "excludes it, since it is wooden."),
  ])
  expect_replies(:chair, [
    ("furniture that has a back or arms", "Is a park bench"),
    ("a seat that has legs and is made of wood or padded", "Is a grandfather"),
    ("unless it has wheels or arms and is fixed", "is padded and is movable. Is a grandfather"),
  ])
  expect_replies(:sandwich, [
    ("a filling that is hot or sweet between two slices of bread", "Is a ham sandwich"),
    ("bread that has no sweet filling or cheese", "Is a grilled cheese"),
    ("bread that has meat or a bun that has cheese", "since it has no meat and has no bun."),
    ("it has no meat or has cheese", "since it has meat and has no cheese."),
    ("bread and either not hot or sweet", "since it is hot and is not sweet."),
  ])
}

test "he reads back where each list starts and stops" with scenarios {
  expect_replies(:sandwich, [
    (
      "bread that is neither hot, sweet nor wrapped",
      "when it has bread and is not hot and is not sweet and is not wrapped.",
    ),
    (
      "no hot meat, or cheese, or layers, or a bun",
      "when it is not such that (it is hot and has meat) or has cheese or has many layers or has a bun.",
    ),
    ("no meat, or cheese or a bun", "when it has no meat or has cheese or has a bun."),
    (
      "either hot or no meat or cheese",
      "it is hot or is not such that (it has meat or has cheese).",
    ),
    ("bread without meat or without cheese", "it has bread and (has no meat or has no cheese)."),
    ("meat or cheese, in a bun", "when it (has meat or has cheese) and has a bun."),
  ])
}

test "he asks about an optional feature, and the exam goes on" with scenarios {
  expect_replies(:chair, [
    ("a seat that can have arms", "[Is that required?"),
    ("furniture that can be sat on", "So a thing is a chair when"),
    ("a seat that doesn't have to have arms", "[Is that required?"),
    ("and it can be padded", "[Is that required?"),
    ("and it can't have wheels", "when it is furniture and can be sat on and has no wheels."),
  ])
  expect_replies(:pet, [
    ("an animal that has its own cage", "since it is not confined. Is a family spaniel"),
    ("an animal not living in a house", "since it is in the house. Is a family spaniel"),
    ("a living animal that you own", "Is a dairy cow"),
    ("and it can be human", "[Is that required?"),
    ("and it must not be human", "and is not human. Is a dairy cow"),
  ])
}

test "except adds an exception, and but not a condition" with scenarios {
  expect_replies(:sandwich, [
    ("bread", "Is a wallet"),
    ("except hot", "has bread, unless it is hot."),
    ("but not if it is sweet", "has bread, unless it is hot or is sweet."),
    ("except when it is wrapped or folded", "is hot or is sweet or is wrapped or is folded."),
    ("but not open", "has bread and is not open-faced, unless it is hot"),
  ])
}

test "features can be dropped one at a time" with scenarios {
  expect_replies(:sandwich, [
    ("bread and (meat or (cheese and hot)) unless sweet or (wrapped and hot)", "Is a jam sandwich"),
    (
      "drop meat",
      "when it has bread and has cheese and is hot, unless it is sweet or (is wrapped and is hot).",
    ),
    ("drop cold", "when it has bread and has cheese, unless it is sweet or is wrapped."),
    (`drop "is not sweet"`, "when it has bread and has cheese, unless it is wrapped."),
    ("drop wrapped", "when it has bread and has cheese. That does not dispose of a ham sandwich."),
  ])
  expect_replies(
    :pet,
    [
      ("an animal that is loved", "Is a baby a pet?"),
      ("no", "It will have to be amended."),
      ("an animal that is loved and not human", "Is a hamster that nobody likes a pet?"),
      (
        "drop human",
        "You have tried that already, but as you wish: a thing is a pet when it is an",
      ),
      ("hint", "[Try: and it is kept for company That would settle 5 of the 9 cases against you.]"),
      ("and it is kept for company", "Is a husband a pet?"),
    ],
    ending: "* A baby is not a pet. The student took 1 hint. Result: adjourned.",
  )
}

test "a drop is refused for the first reason that applies" with scenarios {
  expect_replies(:chair, [
    ("drop cushions and wheels", `[He doesn't know the word "cushions".`),
    ("drop alive and wheels", "[Name one feature to drop.]"),
    ("drop arms", "[Type a definition that joins features"),
    ("a seat unless alive or wheeled", "Is a dining table a chair?"),
    ("drop cushions", `[He doesn't know the word "cushions".`),
    ("drop alive and wheels", "[Name one feature to drop.]"),
    ("drop arms", "[Your definition doesn't mention that.]"),
    (`drop "can be sat on"`, "when it is not such that (it is alive or has wheels)."),
    ("drop the wheels", "when it is not alive."),
    ("drop arms", "[Your definition doesn't mention that.]"),
    ("drop alive", "[That would leave nothing. Type a new definition.]"),
  ])
}

test "an exam can be won by hints alone" with scenarios {
  expect_replies(
    :chair,
    [
      ("four legs and a back", "Is a horse a chair?"),
      ("hint", "[Try: and it is furniture That would settle 3 of the 11 cases against you.]"),
      ("and it is furniture", "Is an office chair a chair?"),
      ("hint", `[Try: drop "has four legs" That would settle 5 of the 8 cases against you.]`),
      (`drop "has four legs"`, "Is a park bench a chair?"),
      ("hint", "[Try: and it is for one person That would settle 2 of the 3 cases against you.]"),
      ("and it is for one person", "Is a wheelchair a chair?"),
      (
        "hint",
        "[Try: or it is for one person and has arms That would settle the last case against you.]",
      ),
      ("or it is for one person and has arms", "I have nothing left."),
    ],
    ending: "has arms). The student took 4 hints. Result: passed with distinction.",
  )
}

test "a hint needs a definition, and asking twice counts once" with scenarios {
  hint = "[Try: and it is edible That would settle 1 of the 6 cases against you.]"
  expect_replies(
    :sandwich,
    [
      ("hint", "[You have no position yet.]"),
      ("drop bread", "[Type a definition that joins features"),
      ("help", "hint: get a repair for the case at hand."),
      ("a filling between two slices of bread", "Is a wallet"),
      ("hint", hint),
      ("drop", "[Name one feature to drop.]"),
      ("hint", hint),
    ],
    ending: "has bread. The student took 1 hint. Result: adjourned.",
  )
}

test "hints go by my rulings" with scenarios {
  expect_replies(
    :sandwich,
    [
      ("edible and bread and a filling and two slices", "Is a bread-and-butter pudding"),
      ("a hot dog is a sandwich", "unless ...), or type drop FEATURE, hint or reverse.]"),
      ("hint", "[Try: or it has a bun and is folded That would settle 3 of the 6 cases"),
      ("or it has a bun and is folded", "Is a bread-and-butter pudding"),
      ("hint", "[Try: unless it has many layers and is not handheld That would settle 2 of the 3"),
      ("yes", "Is a quesadilla"),
      ("hint", "[Try: unless it has flatbread That would settle 1 of the 2 cases"),
      ("unless it has flatbread", "Is a Swedish sandwich cake"),
    ],
    ending: "* A hot dog is a sandwich. The student took 3 hints. Result: adjourned.",
  )
}

test "a slip can be undone, and leaves no trace in the dialogue" with scenarios {
  with_program(() => {
    output =
      sit("chair", "four legs and a back\nno\nit must have a back\nundo\nunless it is alive\n")
    expect output.contains(
      "[Undone. A thing is a chair when it has four legs and has a back. The case at hand is a"
        + " horse.] [It can be sat on, is for one person, has legs, has four legs, has a back, is"
        + " movable and is alive. Type a new definition, add to it (and ..., or ..., unless ...),"
        + " or type drop FEATURE, hint or reverse.] EXAMINER: The creature grows another leg."
    )
    expect output.contains("After 2 attempts")

    flawless = sit("chair", "four legs and a back\nno\nunless it is alive\n")
    expect output.cut_text("A DIALOGUE").1 == flawless.cut_text("A DIALOGUE").1
  })
}

test "each undo takes back one more amendment, but not my first definition" with scenarios {
  undone = "[Undone. A thing is a sandwich when it has bread and has a filling"
  expect_replies(
    :sandwich,
    [
      ("undo", "[There is nothing to undo.] EXAMINER:"),
      ("bread and a filling", "Is a wallet"),
      ("undo", "[There is nothing to undo.] EXAMINER:"),
      ("and edible", "Is a stuffed turkey"),
      ("unless hot", "Is a grilled cheese"),
      ("drop filling", "Is a grilled cheese"),
      ("undo", "{undone} and is edible, unless it is hot. The case at hand is a grilled cheese.]"),
      ("undo", "{undone} and is edible. The case at hand is a stuffed turkey.]"),
      ("undo", "{undone}. The case at hand is a wallet between two slices of rye.]"),
      ("undo", "Type yes, no, or a new definition.] [There is nothing to undo.] ON THE"),
    ],
    ending: "POSITION ------------------ The student holds that a thing is a sandwich when it has"
      + " bread and has a filling. Result: adjourned.",
  )
}

test "an undo looks past commands and refused lines, and reopens his question" with scenarios {
  expect_replies(:pet, [
    ("an animal that has an owner", "Is a dairy cow a pet?"),
    ("tame", "Is a husband a pet?"),
    ("position", "[A thing is a pet when it is tame.]"),
    ("zork", "[He doesn't know the word"),
    ("drop furry", "[Your definition doesn't mention that.]"),
    ("undo", "it is an animal and has an owner. The case at hand is a dairy cow.]"),
    ("no", "I am relieved to hear it. A dairy cow is not a pet."),
    ("help", "undo: take back your last amendment."),
  ])
}

test "an amendment that was undone isn't one that I've tried already" with scenarios {
  expect_replies(
    :sandwich,
    [
      ("bread", "Is a wallet"),
      ("meat or cheese", "Very well, we begin again."),
      ("undo", "[Undone. A thing is a sandwich when it has bread."),
      ("meat or cheese", "Very well, we begin again."),
      ("bread", "You have tried that already"),
      ("undo", "[Undone. A thing is a sandwich when it has meat or has cheese."),
      ("bread", "You have tried that already"),
    ],
    ending: "After 3 attempts",
  )
}

test "hints still count after an undo, and the next is a new one" with scenarios {
  hint = "[Try: and it is kept for company That would settle 7 of the 8 cases against you.]"
  expect_replies(
    :pet,
    [
      ("an animal that has an owner", "Is a dairy cow a pet?"),
      ("hint", hint),
      ("and it is furry", "Is a goldfish a pet?"),
      ("hint", "[Try: or it is not human and is tame"),
      ("undo", "The case at hand is a dairy cow.]"),
      ("hint", hint),
      ("undo", "[There is nothing to undo.]"),
      ("hint", hint),
      ("and it is kept for company", "Is a stuffed parrot a pet?"),
      ("and it is alive", "I have nothing left."),
    ],
    ending: "The student took 3 hints. Result: passed with distinction.",
  )
}

test "an undo goes back to my concession, which I can still reverse" with scenarios {
  expect_replies(
    :chair,
    [
      ("four legs and a back", "Is a horse a chair?"),
      ("no", "It will have to be amended."),
      ("drop back", "I ask again: is a horse a chair?"),
      ("undo", "The case at hand is a horse.]"),
      ("yes", "[You have ruled already."),
      ("reverse", "So a horse is a chair after all."),
    ],
    ending: "The student has ruled both ways on a horse.",
  )
}

test "an undo never makes him forget a concession" with scenarios {
  expect_replies(
    :pet,
    [
      ("an animal that has an owner", "Is a dairy cow a pet?"),
      ("tame", "Is a husband a pet?"),
      ("no", "A husband is not a pet."),
      ("undo", "[You have ruled since your last amendment, so it can't be undone.]"),
    ],
    ending: "a pet when it is tame. The student has granted: * A husband is not a pet.",
  )
}

test "an answer with a reason is refused, and his question stays open" with scenarios {
  refusal = "[One thing at a time: type just yes, just no, or just a definition.]"
  expect_replies(
    :chair,
    [
      ("four legs and a back", "Is a horse a chair?"),
      ("It is a chair. You can sit on it.", refusal),
      ("It isn't - it's alive", refusal),
      ("It is - it has four legs", refusal),
      ("It isn't (it's alive)", refusal),
      ("That's a chair, you can ride it", refusal),
      ("its not its alive", refusal),
      ("It is not a chair! Alive!", refusal),
      ("it isn't", "A horse is not a chair."),
    ],
    ending: "The student holds that a thing is a chair when it has four legs and has a back.",
  )
  expect_replies(:sandwich, [
    ("It is a sandwich: it has a filling", refusal),
    ("it is a sandwich if it has a filling", "So a thing is a sandwich when it has a filling."),
    ("It isn't -- no bread", refusal),
    ("it is a sandwich it has bread", refusal),
    ("it isn't sweet", "when it is not sweet."),
    ("it is not (hot or sweet)", "when it is not such that (it is hot or is sweet)."),
    ("it is open-faced", "when it is open-faced."),
    ("a sandwich: bread with a filling", "when it has bread and has a filling."),
  ])
}

test "he tells an answer with a reason from a ruling and from a definition" with scenarios {
  refusal = "[One thing at a time: type just yes, just no, or just a definition.]"
  expect_replies(:chair, [
    ("four legs and a back", "Is a horse a chair?"),
    ("No - alive", refusal),
    ("no (it's alive)", refusal),
    (`"It is" - alive`, refusal),
    ("That is a chair.", "[He has no example by that name."),
    ("it is -- not a chair", "A horse is not a chair."),
    ("No-arms", "Now a thing is a chair when it has no arms."),
    ("Anything with a back is a chair", "Now a thing is a chair when it has a back."),
  ])
}

test "a long hint is printed on one line" with scenarios {
  with_program(() => {
    input = "has a filling and is hot\nor it is handheld and has meat\nor it has bread and is sweet\nhint\n"
    expect run_command("", input).stdout.contains(
      "\n          [Try: or it is edible and has bread and has a filling and is handheld\n"
        + "          That would settle 2 of the 12 cases against you.]\n\n"
    )
  })
}

test "cannot be eaten is read in a definition, a drop and a clause" with scenarios {
  expect_replies(:sandwich, [
    ("bread unless it cannot be eaten", "when it has bread, unless it is not edible."),
    ("drop cannot be eaten", "when it has bread."),
    ("unless it can't be eaten", "when it has bread, unless it is not edible."),
    ("a filling that can not be eaten", "when it has a filling and is not edible."),
  ])
}

test "he says when a ruling is what stops an undo" with scenarios {
  ruled = "[You have ruled since your last amendment, so it can't be undone.]"
  expect_replies(:chair, [
    ("four legs and a back", "Is a horse a chair?"),
    ("it must have a back", "Is a horse a chair?"),
    ("no", "It will have to be amended."),
    ("undo", "{ruled} EXAMINER:"),
    ("and it is furniture", "Is a park bench a chair?"),
    ("undo", "[Undone. A thing is a chair when it has a back."),
    ("undo", "{ruled} ON THE"),
  ])
  expect_replies(:chair, [
    ("four legs and a back", "Is a horse a chair?"),
    ("no", "It will have to be amended."),
    ("undo", "[There is nothing to undo.]"),
    ("drop back", "I ask again: is a horse a chair?"),
    ("undo", "[Undone."),
    ("undo", "[There is nothing to undo.]"),
    ("reverse", "So a horse is a chair after all."),
    ("undo", "[There is nothing to undo.]"),
    ("and it is furniture", "I ask again: is a horse a chair?"),
    ("a horse is a chair", "So you stand by it"),
    ("undo", "{ruled} ON THE"),
  ])
}
