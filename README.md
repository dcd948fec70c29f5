# Define a Sandwich

This is a game for the terminal, in which you sit an oral exam with a philosopher. You define a
sandwich, a chair or a pet, and he searches his cabinet of examples for the most embarrassing thing
that your definition admits or excludes. He remembers everything that you concede. When he has nothing
left, or you give up, the exam is printed as a dialogue that ends with your final position.

## Sitting an exam
Build the program, and start it with `sandwich`, `chair` or `pet`. If you name no topic, he asks
about sandwiches.

    stet build
    tmp/main chair

Here is a sitting. The student types three lines: `four legs and a back`, `no` and
`unless it is alive`.

    EXAMINER: Come in, and mind the cabinet. There is only one question, and a
              child could answer it. What makes something a chair?

              [You may say whether a thing can be sat on, is made for sitting, is
              for one person, has legs, has four legs, has a back, has arms, is
              furniture, is movable, is padded, is wooden, has wheels, is alive.]

              [Type a definition that joins features by and, or, not and unless,
              such as:
              legs and (wooden or padded) unless wheels
              Or type help.]

    four legs and a back

    EXAMINER: So a thing is a chair when it has four legs and has a back.
              I have here a horse. Four legs, a back, and room for one. Getting it
              into the cabinet was the hard part. Your definition admits it, since
              it has four legs and has a back. Is a horse a chair?

              [It can be sat on, is for one person, has legs, has four legs, has a
              back, is movable and is alive.
              Type yes, no, or a new definition.]

    no

    EXAMINER: I am relieved to hear it. A horse is not a chair.
              Yet your definition admits it, since it has four legs and has a
              back. It will have to be amended.

              [It can be sat on, is for one person, has legs, has four legs, has a
              back, is movable and is alive.
              Type a new definition, add to it (and ..., or ..., unless ...), or
              type drop FEATURE, hint or reverse.]

    unless it is alive

    EXAMINER: The creature grows another leg. Now a thing is a chair when it has
              four legs and has a back, unless it is alive.
              From the next drawer I take an office chair. It stands on a stalk,
              and goes round in circles like a committee. Your definition excludes
              it, since it lacks four legs. Is an office chair a chair?

              [It can be sat on, is made for sitting, is for one person, has a
              back, has arms, is furniture, is movable, is padded and has wheels.
              Type yes, no, or a new definition.]

If the student now types `quit`, he prints the whole dialogue, which ends like this:

    THE FINAL POSITION
    ------------------

    The student came in holding that a thing is a chair when it has four legs and
    has a back.
    After 2 attempts, the student holds that a thing is a chair when it has four
    legs and has a back, unless it is alive.

    The student has granted:
    * A horse is not a chair.

    Result: adjourned. The definition has still to deal with an office chair.

You begin by typing a definition, which joins his features with `and`, `or`, `not` and `unless`.
`A unless B` means `A and not B`. He reads your definition back, and asks about a case that it gets
wrong. You can rule on that case, or amend your definition, which concedes nothing. Once you've conceded
a case, he waits for an amendment, and won't take another yes or no.

| Type | To |
|-|-|
| `bread and (meat or cheese) unless sweet` | give a definition, or replace it |
| `and edible`, `or wrapped`, `unless hot` | add to it |
| `drop hot` | take a feature out of it |
| `hint` | get a repair for the case that he's pressing |
| `undo` | take back your last amendment |
| `yes`, `no` | rule on the case that he has asked about |
| `a hot dog is not a sandwich` | rule on any of his examples by name |
| `reverse` | turn round the ruling that he's holding against you, or else the one you've just given |
| `features`, `position`, `help` | see what you can mention, where you stand, or this list |
| `quit` | leave with the dialogue so far |

Give a yes or a no without a reason, or he'll refuse it. The end of the input counts as `quit`, while
Ctrl-C ends the exam at once, with no dialogue. Nothing is saved.

You may disagree with him about anything. Your ruling then replaces his view, he holds you to it, and
the final position counts it as a bullet that you've bitten. You pass as soon as he has nothing left. To
pass with distinction, fit his whole cabinet without overruling him, which can be done in all three
topics.

## Check what he reads back
He reads by fixed rules, and your definition means what he reads back. These lines are accepted, but
probably not as you meant them. If that happens, type `undo` before you answer him, or just type a new
definition. Brackets settle any doubt about what goes with what.

| Beware that | If you type | He takes it that the thing |
|-|-|-|
| "But" means "and". | `any animal but a human` | is an animal and is human |
| A denial stops at "and". | `a seat without arms and wheels` | can be sat on and has no arms and has wheels |
| "Unless" runs past a full stop. | `bread unless sweet. It is edible.` | has bread, unless it is sweet and is edible |
| `!` and `-` deny nothing. | `bread !sweet` or `bread -sweet` | has bread and is sweet |
| "Any" ends a plain list. | `bread with no meat or any cheese` | has bread and (has no meat or has cheese) |
| "Kept" ends one too. | `not caged or kept for food` | is not confined or is kept for food |
| "Neither" starts no plain list. | `neither arms or wheels` | has no arms or has wheels |
| "Containing" starts none either. | `bread containing meat or cheese` | (has bread and has meat) or has cheese |
| A person after "is" is the thing itself. | `an animal with an owner that is a person` | is an animal and has an owner and is human |
| So is a person after "or". | `loved by a person or a human` | is loved or is human |
| This is a definition, and not an answer. | `It isn't (alive)` | is not alive |

A plain list is a run of alternatives that he keeps together, as in `no meat or cheese`.
[How he reads](#how-he-reads) has the exact rules.

## Repairing a definition
`drop FEATURE` takes every mention of one feature out of your definition, and he answers as if you'd
typed what's left. Name it as you would in an added clause, denied or not: `drop hot`, `drop cold`,
`drop not cold` and `drop "is not hot"` are the same. A group with nothing left in it goes, with any
`not` before it. `A unless B` becomes `A` if B goes, and `not B` if A goes. Nothing else is simplified.

`hint` suggests a line to type, and changes neither your position nor the dialogue:

    Try: unless it has many layers and is not handheld
    That would settle 2 of the 5 cases against you.

`Try: ` and the line to type are printed on one line, however long, so that you can paste it.

The line is *safe*: it deals with the case that he's pressing, and breaks none that you have right,
going by your rulings or else by his view. If any drop is safe, he picks the one that settles most.
Otherwise he picks a clause of facts about that case, with `unless` if your definition admits it and
`or` if not. The fewest facts win, and then the most settled. Following hints always finishes the
exam, unless your definition gets too deep, and then he asks for a new one. The final position says how
many hints you took, but your result is the same.

## Undoing a slip
`undo` takes back your latest amendment, whether that was a new definition, an added clause or a drop.
The exam goes back to where it stood just before you typed it:

    Undone. A thing is a chair when it has four legs and has a back.
    The case at hand is a horse.

The amendment and his reply leave the dialogue, and it no longer counts as an attempt, or as something
that you've tried. Hints that you took still count, and the next is a new one. Another `undo` takes
back the amendment before that.

An undo never goes back past a ruling, even a repeated or a reversed one, so undo a slip before you
answer him. Commands and lines that he refuses don't get in its way. If a ruling does, he says
`You have ruled since your last amendment, so it can't be undone.` If you have no amendment left, he
says `There is nothing to undo.`, whether or not you've ruled.

## Answers that have a reason
He refuses an answer that comes with a reason, so that he doesn't mistake the reason for a new
definition. A *verdict* is `it is`, `its` or `that is`, then perhaps `not`, then perhaps `a chair`, or
whatever the topic is. Contractions count. Unless the whole line is a ruling, he refuses one that opens
with a verdict if what comes straight after it is:

- a pause, and then more words, as in `It is a chair. You can sit on it.` A pause is one of `.,:;!`, or
  a dash, which is `--` or a `-` with a space before or after it.
- `it`, `its` or `you`, even inside a bracket, as in `It isn't (it's alive)`.

He says `One thing at a time`, ahead of any other refusal, even before your first definition. The line
changes neither your definition nor your rulings, and stays out of the dialogue.
`It is a chair if it has legs`, `it isn't alive` and `a chair: a seat with a back` are definitions.

## How he reads
You don't need these rules for a first sitting. Unless they say otherwise, they apply to added clauses
too. [NOTES.md](NOTES.md) has the finer points.

**Denials and exceptions**
- A denial covers the next feature, and those that are directly beside it or tied to it by `of`, as
  in `not two slices of bread`. Articles don't count. It stops at any other word, and before a
  feature that starts with `between`, `for`, `at`, `made` or `designed`. What follows is one more
  condition. A denied bracket, and the alternatives after `without`, are denied whole. Those end
  before one that has its own `with` or denial, so a seat `without arms or without wheels` lacks one
  or the other.
- A line that starts with `except`, `except if`, `except when`, `but not if` or `but not when` does
  just what it would with `unless`. `But not hot` adds a condition.

**Lists**
- A *plain list* is two or more phrases joined by `or`, with commas as in any list. Each phrase runs
  as far as a denial does, and those after the first have nothing but an article in front. So
  `has no arms or has wheels` isn't one. Nor is `either not padded or wooden`, since `either` keeps
  its `or`.
- A plain list after `no`, `not`, `lacks` or `lacking` is denied whole, as in `no back or arms` and
  `doesn't have arms, wheels, or legs`.
- A plain list after `is`, `are`, `be`, `has`, `have` or `contains` is one condition, as if in
  brackets, as in `furniture that has a back or arms`. Only words that add nothing, such as `made of`,
  may come between the verb and the list. This list stops before a phrase that's followed by `that`
  or `which`, as in `bread that has meat or a bun that has cheese`.
- If a definition opens with a list of single features joined by `or`, a phrase straight after it
  that starts with `between`, `in` or `on` applies to all of them, as in
  `a sandwich is meat or cheese in a bun`. That doesn't go for a clause that you add.
- A list of three or more single features means the same with or without a comma before its last
  `or`, as in `bread with meat, cheese, or a filling`. So does `A, B, or C`, or a longer list, if its
  items are phrases as in a plain list, as in `bread without meat, cheese, or a sweet filling`.
- `A, or B, or C`, or a longer list, is one list wherever `A or B, or C` is. So in
  `meat, or cheese, or a filling but not sweet`, none of the three may be sweet.
- The first side of an `either` runs as far as its `or`, as in
  `edible and either bread and meat or a filling`. He refuses an `either` that's left with no `or`,
  as in `either bread with meat or a bun`, where `with` takes it.

**Particular words**
- He refuses a definition with `can have`, `can be` or `not have to`, and asks for `must` or
  `must not`. Only an unknown word is reported first. `Can be eaten`, `can be sat on` and
  `you can sit on` name features, and `cannot` and `can't` deny them.
- In the pet exam, `by a person` and `by a human` add nothing, except that `kept by` either one means
  "has an owner". `Human` or `person` describes the thing itself only as a whole phrase, alone or
  after `is`, `be` or `not`. He refuses any other use, such as `with a person` or `a human owner`.
  `Non-human` can go anywhere.
- In the pet exam, `own` adds nothing straight after `its`, and `living` adds nothing straight before
  `in`, `at` or `indoors`.

## What's proved
`stet prove` shows that the rules in this section hold for every exam, and not just for those that a
test has tried.

The proofs start from what he took your line to be, and stop before his choices are put into words.
So they don't show that he understood you, or that what's printed is right. The rules below hold as
long as the program doesn't crash or hang.

No index, sum or division in the program's own code can crash it, with one exception that isn't
proved, which is adding one to the 64-bit count of hints. Running out of stack or memory isn't ruled
out, nor is a crash in a library.

Below, a case *conflicts* if your definition goes against your ruling on it or, if you've given none,
against his own view. The *record* is the list of your definitions and rulings, in order.

**Definitions**
- A definition admits just what its `and`, `or`, `not` and `unless` say, and a clause that you add
  applies to the whole of it.
- The features that he picks as reasons are just those that count toward the definition's verdict,
  each once. They're enough: anything that shares them gets the same verdict.
- A drop takes out every mention of its feature, and keeps every other feature. What's left gives the
  verdicts that your definition would if those mentions, and the groups they empty, were passed over.

**His search**
- The case that he picks really conflicts.
- He picks a contradiction of your own ruling if there is one, and among cases of the same kind, one
  that he's surest of. A tie goes to the first in the cabinet.
- His search comes up empty exactly when no case in the cabinet conflicts.
- A precedent for a case is an example that differs from it in at most two features, where your ruling
  on the example is the opposite of your definition's verdict on the case. His search finds one exactly
  when there is one. It's the closest, and a tie goes to the first in the cabinet.

**Hints**
- The repair that he picks for a case ends that case's conflict, and starts no new one in the cabinet.
  It settles just as many as he counts, and his count of all the conflicts is right too.
- So each repair leaves fewer conflicts than there were, and following them can't go on forever.
- If any drop that he tries is safe, he picks a drop, and none of the safe ones settles more. That he
  tries every feature of your topic is only tested.
- Making the repair gives you the definition that he had in mind, unless it's a clause that would nest
  too deeply.

**The record**
- He holds you to just your latest ruling on each example. An amendment adds or removes none.
- A bare yes or no rules on the case that he's pressing, and is refused if you've just ruled on that.
- `reverse` turns the ruling that he's holding against you, or else the one that you've just given,
  and is refused only if there's neither.
- A definition that he has read is always recorded. Once you have one, so is a ruling by name. A clause
  is refused only if it nests too deeply, and a drop only if its feature isn't mentioned or nothing
  would be left.
- An undo straight after any amendment leaves the record, and so your definition, exactly as it was
  before. It never changes a ruling. It's refused just when the record is empty, or ends in a ruling
  or your first definition.
- The list of rulings that he draws up for the final position has your latest on each example and no
  others, in the cabinet's order. Sorting them into those that you granted and those that you maintain
  is only tested, and so is your result.

**The sitting**
- Each definition, amendment or ruling that he accepts adds one entry to the record, and one exchange
  to the dialogue. A line that he refuses changes neither, and nor does `hint`, `position`, `features`,
  `help` or `quit`.
- An undo takes just the last entry off the record and the last exchange out of the dialogue, and keeps
  the count of hints. One that's refused changes nothing at all.
- He takes no more lines once you've quit or nothing in your topic's cabinet conflicts, and he
  doesn't close the exam any sooner unless the input ends or fails. In each of those cases, the
  dialogue is written up.
- Once you've given a definition, the write-up has every exchange that you haven't undone, in order,
  and no others.

## What's only tested
`stet test --scripts` tries the rest on chosen and on generated inputs.

- His reading of your lines is only tested, and that includes telling a verdict with a reason from a
  definition. Generated lines are compared with what they were built to mean.
- Tests check that typing his reading back gives the same definition. They try generated definitions in
  every topic, every pair of features, and the deepest nesting that he accepts.
- Tests check that a drop simplifies nothing else and nests no deeper, and that he answers it just as
  he would what's left.
- The rest of a hint is only tested: that it's for the case he's pressing, which clause wins, how ties
  go, and that its words are read as he meant them. A slow search tries each line on the whole cabinet,
  and then pastes the printed hints to the end of the exam. That he always finds a clause rests on the
  examples all differing, and he'd panic if he didn't.
- Tests check that he withholds a hint that's too deep, and how many hints the final position says that
  you took.
- Tests check what he says to an undo, including why he refuses one, and that after an undo he speaks
  just as if the slip had never been typed.
- The count of how deeply a definition nests is only tested, and the proofs take it as given.
- Putting his choices and the record into sentences, and printing them, is only tested. Generated
  sittings are compared with a notebook that's kept separately, for the case that he asks about, his
  reasons and precedents, the `position` command and the final position. Other tests check your words
  in the dialogue, and his remarks on how an amendment compares with earlier ones.
- Tests check that each cabinet's examples all differ, that it has a perfect answer, and that some
  definition that you can type fits any rulings.
