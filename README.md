# Define a Sandwich

An oral exam with a philosopher. You define a sandwich, a chair or a pet, and he searches his
cabinet for the most embarrassing thing that your definition admits or excludes. When he has nothing
left, or you give up, the exam is printed as a dialogue that ends with your final position.

    stet build
    tmp/main          # What makes something a sandwich?
    tmp/main chair    # or pet

A sitting goes like this, with some of his lines cut:

    EXAMINER: What makes something a chair?
    four legs and a back
    EXAMINER: I have here a horse. Four legs, a back, and room for one. Getting it
              into the cabinet was the hard part. Your definition admits it, since
              it has four legs and has a back. Is a horse a chair?
    no
    EXAMINER: I am relieved to hear it. A horse is not a chair.
    unless it is alive
    EXAMINER: The creature grows another leg. Now a thing is a chair when it has
              four legs and has a back, unless it is alive.

| Type | To |
|-|-|
| `bread and (meat or cheese) unless sweet` | give a definition, or replace it |
| `and edible`, `or wrapped`, `unless hot` | add to it |
| `yes`, `no` | rule on the case that he has asked about |
| `a hot dog is not a sandwich` | rule on any of his examples by name |
| `reverse` | turn the ruling under discussion into its opposite |
| `features`, `position`, `help` | see what you can mention, where you stand, or this list |
| `quit` | leave with the dialogue so far |

You may disagree with him about anything, and he'll hold you to it. To pass with distinction, fit
his whole cabinet without overruling him. It can be done in all three.

## How he reads
English can't always settle what you meant, so he reads by fixed rules, and brackets settle any
doubt. Your definition means what he reads back, so check it.

- In the pet exam, `by a person` and `by a human` add nothing, except that `kept by` either one means
  "has an owner". `Human` or `person` describes the thing itself only as a whole phrase, alone or
  after `is` or `not`. He refuses any other use, such as `with a person` or `a human owner`.
  `Non-human` can go anywhere.
- A denial covers the next feature, and those that are directly beside it or tied to it by `of`, as
  in `not two slices of bread`. Articles don't count. It stops at any other word, and before a
  feature that starts with `between`, `for`, `at`, `made` or `designed`. What follows is one more
  condition. A denied bracket, and the alternatives after `without`, are denied whole.
- If a definition opens with a list of single features joined by `or`, a phrase straight after it
  that starts with `between`, `in` or `on` applies to all of them, as in
  `a sandwich is meat or cheese in a bun`. That doesn't go for a clause that you add.
- A list of three or more single features means the same with or without a comma before its last
  `or`, as in `bread with meat, cheese, or a filling`.

## What's proved
- The case that he picks conflicts with your definition: it goes against your ruling on that case
  or, if you've given none, against his own view.
- He picks a contradiction of your own ruling if there is one, and among cases of the same kind, one
  that he's surest of.
- His search comes up empty exactly when no case in the cabinet conflicts.
- The rulings on record are just your latest ones on each example. An amendment adds or removes none.
- The rulings that are selected for the final position are all of those on record for the cabinet's
  examples, and no others. A precedent is on record too.

## What's only tested
- Reading your lines, and working out what a definition admits. The proofs take both as given.
  Generated lines are compared with what they were built to mean, and his reading is typed back in.
- Which case a bare yes, no or reverse refers to.
- Putting his choices and the record into sentences. Generated sittings are compared with a
  notebook that's kept separately.
- The cabinets: each has a perfect answer, and some definition fits any rulings.
