# Notes

## Rules that must always hold
1. Every case that he raises really conflicts with my definition: it goes against my own ruling on
   that case or, if I've given none, against the view in his cabinet.
2. He raises the most embarrassing case that he has.
3. He never says that I conceded something that I didn't, and never forgets something that I did.
4. He admits that he has nothing left when my definition fits every case, and only then.
5. My definition means what he reads back to me, and he never skips a word that he doesn't know.
   Typing his reading back gives the same definition.
6. I can always finish: whatever I've ruled, some definition fits it.
7. Typing the rest of a hint's printed line after `Try: ` deals with the case at hand, settles just as
   many as it says, and never breaks a case that I had right.
8. Whatever I've ruled, following hints finishes the exam, unless my definition gets too deep.
9. After an undo, my definition is exactly the one that I had before that amendment.
10. An undo that's refused changes nothing.
11. A verdict with a reason after it changes neither my definition nor my rulings, and stays out of the
    dialogue.

## Other rules
These are the ones that neither SPEC.md nor README.md gives.

### Joining words and commas
- From the tightest to the loosest, a definition's parts are joined by `not`, `and`, `or`, `, and`
  (or `but`, or a full stop), `, or` and `unless`. The rules for lists come first.
- Within a line, a second `unless` is an exception to the exception. A line that starts with `unless`
  adds one more exception to the whole definition.
- A comma stands for the next joining word, or for `and` if there's none, or if `with`, `without` or
  `either` comes first. It looks past a bracket or a plain list, so "tame, has a name or works" has to
  be tame. It stands for `nor` only after the list's last denial, so "neither hot, sweet nor wrapped"
  excludes all three. A `neither` and its `nor`s are one condition.
- A ", or" divides the line, as in "no meat, or cheese", unless it's in a list of three or more items.
  That depends on the two items before it and the one after, and a plain list counts only its own. So
  "tame, has a name, or works" is three alternatives.
  - "A, B, or C" with single features is a list whatever phrase follows it.
  - "A or B, or C" is a list only if all three are single features, and neither A nor C belongs to a
    longer alternative. So it's divided in "no meat or cheese, or a sweet filling", and in "bread with
    meat or cheese, or a filling in a bun".
  - A ", or" after the first item is in the list only if the second item has one too, and the first
    three items would be a list without that comma. So it divides "no meat, or cheese or a bun", and
    "no hot meat, or cheese, or layers, or a bun".
- "Either" keeps just the one "or" that it would have if there were no plain lists, even past the end of
  a denial. So "either padded or no arms or wheels" denies the wheels too. Only a "with" or a bracket
  straight after it shares that "or", as in "either with meat or with cheese". A later "with" takes a
  whole list, commas and all, so he asks for brackets in "either bread with meat, or cheese, or a bun".

### Denials and lists
- Once a denial has stopped, an "or" belongs where it would if "and" had been typed at the stop. So
  "bread without meat in a bun or cheese" is "(bread, no meat and a bun) or cheese", and "with no
  meat" goes the same way.
- A plain list ends before an alternative that isn't plain, so "no arms or legs or has wheels" admits
  anything with wheels.
- A plain list ends the alternatives of "with" or "either", as a bracket does. So in "with meat or a
  filling that is hot or sweet", it's the whole thing that's hot or sweet.
- An opening list may start with "either" or "with", but has no denial in it, so "no meat, or cheese in
  a bun" doesn't share the bun. A comma may come before its phrase, as in "meat or cheese, in a bun",
  unless a later "or" makes that comma part of the list. It shares just that phrase, so "meat or cheese
  in a bun or wrapped" admits anything that's wrapped.
- A definition may nest 100 levels deep, where each denial, `unless`, and run of `and` or of `or` is
  a level. A deeper one is refused, even if it's built by adding clauses, and so is a line with more
  than 100 brackets open at once.

### Particular words
- "Can be eaten" is one feature with a verb of its own, so it isn't plain after an "or", and its "be"
  starts no list. "Cannot be eaten" is read just as "is not edible" is, so "cannot be eaten or sweet"
  denies both. A "can be" that names no feature is refused even in "something can be a chair if it has
  legs".
- "Human" is a whole phrase if a denial wouldn't run on from it. It's alone at the start, or after a
  joining word or an opening bracket, unless a verb such as "is", "has" or "must" comes next. So
  "neither human nor wild" and "must be human" are read, and "no human" and "a person has it" aren't.
- Where "own" or "living" adds nothing, it's treated as "kept" is. It stops a denial, isn't plain after
  an "or", and doesn't start a phrase that an opening list shares.

### Answers and rulings
- A ruling may stop at "is" or "is not", as in "it is", but "it is a" is unfinished and is refused. A
  ruling before the first definition is refused too.
- A "yes" with more after it is refused, unless the whole line is a ruling. So is a "no", unless a
  feature comes next, or next inside a bracket, as in "no meat". So "no its not bread", "no (it has no
  bread)" and "no - sweet" are refused.
- A pause may follow any verdict that the line opens with, and not just the longest, so "it is - not
  alive" is refused. A bracket or a question mark after the pause counts as a word. "It is the chair"
  isn't a verdict, though alone it's a ruling.
- Quotation marks don't hide a verdict or its dash, but they do hide the dash after a "no". So
  `"It is" - sweet` is refused, and `"No" - sweet` is a definition.
- The dialogue prints a drop, and an answer that's a sentence, as I typed it. The other answers, such
  as `y` and `of course not`, are printed as "Yes." or "No."

### Amendments and hints
- Retyping the definition that I already hold is an amendment, and takes an undo of its own.
- A drop is refused for the first of these that applies: it has an unknown word, it isn't one feature
  under any number of denials, there's no definition yet, the definition doesn't mention the feature, or
  nothing would be left. Whatever else he'd refuse in a clause, such as "can be hot", isn't one feature.
- A hint names a feature to drop in the words that `features` uses, and words a clause's facts as in his
  readings. The facts come in the order of `features`, and a tie between hints goes to the line whose
  first differing feature comes earlier there.
- A hint's "unless" is turned round if its only fact is a feature that the case lacks, as in "and it
  is edible".
- If the line that he picked is too deep, he doesn't try another. That doesn't count as a hint, and nor
  does asking before the first definition.
- Asking for a hint again before the next definition, ruling or undo counts only once. A clause or a
  drop is a definition, a reversal or a repeated ruling is a ruling, and a line that he refuses is none
  of them, even if it's `undo`.

### The sitting
- The same lines always give the same exam.
- Input that can't be read ends the exam as `quit` does, and also gives an error and exit code 1.
