# Reviews

## 2027-01-08, at 6166b33
I tried these on the built program:
- About 250 lines written by hand, in all three topics: the rules in "How he reads", two at once,
  and ordinary English that looks like a ruling, a command or a definition.
- 1,000 random sittings of definitions, clauses, drops, rulings, reversals, hints and undos. A separate
  model checked the case at hand, each refusal, each hint's safety and counts, and the hints taken. Each
  dialogue was compared with that of the same exam without the undone lines. All agreed.
- Hints at the nesting limit, lines of 50,000 features, 20,000 nested words, 40,000 rulings and 5,000
  undos. Nothing crashed, and the slowest took 6 seconds.
- CRLF, bytes that aren't UTF-8, no final newline, a folder as input, and his output as his input.
- The 26 given cases, which match, with example 16 as turns.jsonl changes it.

I found two bugs, both in reading a line.

### Bug 1: a yes with a reason replaces my definition
Input, to `tmp/main chair`:

    four legs and a back
    It is a chair. You can sit on it.

The second line answers "Is a horse a chair?"

**Right answer:** he refuses it and changes nothing. `It is a chair.` alone is a yes, and NOTES.md says
that "a yes or no with anything but the verdict after it" changes nothing and stays out of the dialogue.
He does refuse `Yes. You can sit on it.` and `it is a chair, you can sit on it`.

**What he did:** "Very well, we begin again. Now a thing is a chair when it can be sat on." My definition
is replaced by one that I never offered, it counts as an attempt, and he asks about the horse again. If
I then answer `yes`, it can't be undone. `It is a sandwich: it has a filling` goes the same way.

### Bug 2: "cannot be eaten" is refused
Input, to `tmp/main`:

    bread unless it cannot be eaten

**Right answer:** "So a thing is a sandwich when it has bread, unless it is not edible." README.md says
that `can be eaten` names a feature, and that `cannot` and `can't` deny it. `It can be eaten` is read,
and so is `cannot be sat on` in the chair exam.

**What he did:** `He doesn't know the word "eaten". Type features for a list.` He says the same to
`it can't be eaten`, to the clause `unless it cannot be eaten`, and to `drop cannot be eaten`.

### For the owner to decide
These follow README.md or NOTES.md, but could hurt a student.

1. **A slip can't be undone once I've answered him.** In the chair exam, type `four legs and a back`,
   `it must have a back`, `no` and `undo`. He says "There is nothing to undo.", and the slip stays in the
   dialogue. That's the ticket's own slip, noticed one line late, and he doesn't say that the ruling is
   what's in the way. It's the open question at the top of NOTES.md.
2. **Some plain English is read as its opposite, or nearly.** He reads each of these back, but doesn't
   refuse it.

   | I type | He takes it as | Because |
   |-|-|-|
   | `any animal but a human` | is an animal and is human | `but` always means `and` |
   | `bread that doesn't have any meat or any cheese` | (has bread and has no meat) or has cheese | `any` ends a plain list |
   | `bread without meat, cheese, or a sweet filling` | (has bread and has no meat) or has cheese or (is sweet and has a filling) | `, or` joins only single features |
   | `bread unless sweet. it must be edible.` | has bread, unless it is sweet and is edible | `unless` runs past a full stop |
   | `bread containing meat or cheese` | (has bread and has meat) or has cheese | `contains` starts a plain list, but `containing` doesn't |
