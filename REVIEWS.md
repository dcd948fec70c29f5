# Reviews

## 2027-01-08, at 6166b33
I tried these on the built program:
- About 250 lines written by hand, in all three topics: the rules in "How he reads", two at once,
  and ordinary English that looks like a ruling, a command or a definition.
- 1,000 random sittings of definitions, clauses, drops, rulings, reversals, hints and undos. A separate
  model checked the case at hand, each refusal, each hint's safety and counts, and the hints taken. Each
  dialogue was compared with that of the same exam without the undone lines. All agreed.
- Hints at the nesting limit, lines of 50,000 features, 20,000 nested words, 40,000 rulings and 5,000
  undos. Nothing crashed, and the slowest took 6 seconds.
- CRLF, bytes that aren't UTF-8, no final newline, a folder as input, and his output as his input.
- The 26 given cases, which match, with example 16 as turns.jsonl changes it.

I found two bugs, both in reading a line.

### Bug 1: a yes with a reason replaces my definition
Input, to `tmp/main chair`:

    four legs and a back
    It is a chair. You can sit on it.

The second line answers "Is a horse a chair?"

**Right answer:** he refuses it and changes nothing. `It is a chair.` alone is a yes, and NOTES.md says
that "a yes or no with anything but the verdict after it" changes nothing and stays out of the dialogue.
He does refuse `Yes. You can sit on it.` and `it is a chair, you can sit on it`.

**What he did:** "Very well, we begin again. Now a thing is a chair when it can be sat on." My definition
is replaced by one that I never offered, it counts as an attempt, and he asks about the horse again. If
I then answer `yes`, it can't be undone. `It is a sandwich: it has a filling` goes the same way.

### Bug 2: "cannot be eaten" is refused
Input, to `tmp/main`:

    bread unless it cannot be eaten

**Right answer:** "So a thing is a sandwich when it has bread, unless it is not edible." README.md says
that `can be eaten` names a feature, and that `cannot` and `can't` deny it. `It can be eaten` is read,
and so is `cannot be sat on` in the chair exam.

**What he did:** `He doesn't know the word "eaten". Type features for a list.` He says the same to
`it can't be eaten`, to the clause `unless it cannot be eaten`, and to `drop cannot be eaten`.

### For the owner to decide
These follow README.md or NOTES.md, but could hurt a student.

1. **A slip can't be undone once I've answered him.** In the chair exam, type `four legs and a back`,
   `it must have a back`, `no` and `undo`. He says "There is nothing to undo.", and the slip stays in the
   dialogue. That's the ticket's own slip, noticed one line late, and he doesn't say that the ruling is
   what's in the way. It's the open question at the top of NOTES.md.
2. **Some plain English is read as its opposite, or nearly.** He reads each of these back, but doesn't
   refuse it.

   | I type | He takes it as | Because |
   |-|-|-|
   | `any animal but a human` | is an animal and is human | `but` always means `and` |
   | `bread that doesn't have any meat or any cheese` | (has bread and has no meat) or has cheese | `any` ends a plain list |
   | `bread without meat, cheese, or a sweet filling` | (has bread and has no meat) or has cheese or (is sweet and has a filling) | `, or` joins only single features |
   | `bread unless sweet. it must be edible.` | has bread, unless it is sweet and is edible | `unless` runs past a full stop |
   | `bread containing meat or cheese` | (has bread and has meat) or has cheese | `contains` starts a plain list, but `containing` doesn't |

## 2027-01-08, at 2406072
A second review of the same code, where the first didn't look. Its two bugs are still open. I tried:
- 600 random sittings of rulings by name, and then hints to the end (3,333 hints). A separate model checked
  which hint wins, ties, precedents, his remarks on the last definition, and the final position's lists,
  attempts and bullets. Each first definition was also typed back in his words. All agreed.
- 5,677 lists, each with and without a comma before the last `or`. They differed only where the first item
  wasn't a single feature, which the rule leaves out.
- About 200 more lines by hand: `without`, `neither`, `either`, humans and owners, dashes and other
  punctuation, and answers that don't say "yes", "no" or the topic's name.
- A real terminal (Ctrl-D at and inside a line, Ctrl-C, an arrow key), bad arguments, closed input, a full
  disk for output, and a line of 40 MB, which took 8 seconds. I also read the three cabinets against their
  descriptions. Nothing was wrong.

I found one bug.

### Bug 3: "It isn't", a dash and a reason replace my definition
Input, to `tmp/main chair`:

    four legs and a back
    It isn't - it's alive

The second line answers "Is a horse a chair?"

**Right answer:** he refuses it and changes nothing. `It isn't` alone is a no, and NOTES.md says that "a yes
or no with anything but the verdict after it" changes nothing and stays out of the dialogue. He does refuse
`No - it's alive` and `it isn't, it's alive`.

**What he did:** "Very well, we begin again. Now a thing is a chair when it is not alive." My definition is
replaced by one that I never offered, and it counts as an attempt. If I answer his next question, it can't
be undone, and the final position says that I hold it. `It is - it has four legs` goes the same way, and
so does `It isn't - it has no bread` in the sandwich exam.

It breaks the same rule as bug 1, but these lines never name the topic, so try both after a fix.

### For the owner to decide
These don't break a rule in README.md or NOTES.md, but could hurt a student.

3. **A long hint is printed on two lines, and pasting it can replace my definition.** About 4% of the hints
   above were that long. Type `has a filling and is hot`, `or it is handheld and has meat`,
   `or it has bread and is sweet` and `hint`:

       [Try: or it is edible and has bread and has a filling and is
       handheld

   Pasted as printed, the first line is refused, and the second makes `handheld` my whole definition.
   `undo` mends it, if I notice before I answer.
4. **More lines are read as their opposite, or nearly.** He reads each back, but doesn't refuse it.

   | I type | He takes it as | Because |
   |-|-|-|
   | `a seat without arms and wheels` | can be sat on and has no arms and has wheels | a denial stops at `and` |
   | `a seat with neither arms or wheels` | can be sat on and (has no arms or has wheels) | `neither` starts no plain list |
   | `an animal that is not caged or kept for food` | (is an animal and is not confined) or is kept for food | `kept` ends a plain list |
   | `an animal loved by a person or a human` | (is an animal and is loved) or is human | a human after `or` is the thing itself |
   | `an animal with an owner that is a person` | is an animal and has an owner and is human | so is a person after `is` |
   | `bread !sweet` or `bread -sweet` | has bread and is sweet | `!` is a full stop, and `-` is a space |
5. **Two refusals give a misleading reason.** `seats one person` gets `He doesn't know the word "person"`,
   though `seats one` and `is for one person` are both read. `a chair is: a seat with a back` gets "A feature
   is missing from that definition", though it's only the colon that's in the way.
