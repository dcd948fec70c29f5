# Notes

## Rules that must always hold
1. Every case that he raises really conflicts with my definition: it goes against my own ruling on
   that case or, if I've given none, against the view in his cabinet.
2. He raises the most embarrassing case that he has.
3. He never says that I conceded something that I didn't, and never forgets something that I did.
4. He admits that he has nothing left when my definition fits every case, and only then.
5. My definition means what he reads back to me, and he never skips a word that he doesn't know.
   Typing his reading back gives the same definition.
6. I can always finish: whatever I've ruled, some definition fits it.
7. Typing the rest of a hint's printed line after `Try: ` deals with the case at hand, settles just as
   many as it says, and never breaks a case that I had right.
8. Whatever I've ruled, following hints finishes the exam, unless my definition gets too deep.
9. After an undo, my definition is exactly the one that I had before that amendment.
10. An undo that's refused changes nothing.
11. A verdict with a reason after it changes neither my definition nor my rulings, and stays out of the
    dialogue.

## Other rules
- Equally embarrassing cases come in the cabinet's order, so the same lines always give the same exam.
- A ruling that goes against his own view of an example replaces that view, and goes into the final
  position as a bullet that was bitten.
- Amending a definition doesn't concede the case that prompted it. Only a ruling does.
- "A unless B" is "A and not B", so it excludes the thing when B holds.
- From the tightest to the loosest, a definition's parts are joined by `not`, `and`, `or`, `, and`
  (or `but`, or a full stop), `, or` and `unless`. README.md's rules for lists come first.
- Outside a plain list, a joining word stops a denial too. So "no meat, or cheese" and "no meat or has
  cheese" mean "(no meat) or cheese".
- A plain list ends before an alternative that isn't plain, so "no arms or legs or has wheels" admits
  anything with wheels. "Can be eaten" is one feature with a verb of its own, so it isn't plain after
  an "or", and its "be" starts no list.
- In a plain list, as in any, a ", or" takes three or more items. It looks at the last three, and if
  one is a longer phrase, the first two need a comma between them. So it divides the line in "no meat
  or cheese, or a sweet filling". "Tame, has a name, or works" is three alternatives.
- A comma before a plain list looks past it, as it would past a bracket. So "furniture, which has a
  back or arms" has to be furniture, and "tame, has a name or works" has to be tame.
- A plain list ends the alternatives of "with" or "either", as a bracket does. So in "with meat or a
  filling that is hot or sweet", it's the whole thing that's hot or sweet.
- "Either" keeps just the one "or" that it would have if there were no plain lists. So "either padded
  or no arms or wheels" denies the wheels too.
- Once a denial has stopped, an "or" belongs where it would if "and" had been typed at the stop. So
  "bread without meat in a bun or cheese" is "(bread, no meat and a bun) or cheese", and "with no
  meat" goes the same way. But "either" always keeps its "or".
- Only a "with" or a bracket straight after "either" shares its "or", as in "either with meat or with
  cheese". A later "with" takes the "or", so he asks for brackets unless another is left for "either".
  It takes a whole list, commas and all, so he asks about "either bread with meat, or cheese, or a bun".
- "Without" doesn't deny an alternative that has its own "with" or denial. "A seat without arms or
  without wheels" is a seat that lacks one or the other.
- "Human" is a whole phrase if a denial wouldn't run on from it. It's alone at the start, or after a
  joining word or an opening bracket, unless a verb such as "is", "has" or "must" comes next. So
  "neither human nor wild" and "must be human" are read, and "no human" and "a person has it" aren't.
- A phrase is "straight after" an opening list even if a comma comes first. So "meat or cheese, in a
  bun" needs the bun, unless a later "or" makes that comma part of the list. The list may also start
  with "either" or "with".
- An opening list has no denial in it, so "no meat, or cheese in a bun" doesn't share the bun.
- An opening list shares just its phrase, and not a later "or": "meat or cheese in a bun or wrapped"
  admits anything that's wrapped.
- "Meat or cheese, or a filling" is a list of three, unless its first or last feature belongs to a
  longer alternative, as in "bread with meat or cheese, or a filling in a bun". "Meat, cheese, or a
  filling" is a list whatever phrase follows it.
- A ", or" after a list's first item is part of the list only if the second item has one too, and the
  first three items would be one list without that comma. So it divides the line in "no meat, or cheese
  or a bun", and in "no hot meat, or cheese, or layers, or a bun".
- A comma in a list stands for the next joining word, or for `and` if there's none, or if `with`,
  `without` or `either` comes first. It stands for `nor` only after the list's last denial, so
  "neither hot, sweet nor wrapped" excludes all three. A `neither` and its `nor`s are one condition.
- Within a line, a second `unless` is an exception to the exception. A line that starts with `unless`
  adds one more exception to the whole definition.
- A definition may nest 100 levels deep, where each denial, `unless`, and run of `and` or of `or` is
  a level. A deeper one is refused, even if it's built by adding clauses, and so is a line with more
  than 100 brackets open at once.
- A line that he can't use changes nothing, and stays out of the dialogue. That includes a ruling
  before the first definition, and the word "yes" or "no" with a reason after it.
- Where "own" or "living" adds nothing, it's treated as "kept" is. It stops a denial, isn't plain after
  an "or", and doesn't start a phrase that an opening list shares.
- "Can be" is refused anywhere in a definition, even in "something can be a chair if it has legs".
- "Cannot be eaten" is read just as "is not edible" is, so its denial runs on: "cannot be eaten or
  sweet" denies both.
- An opening "no" starts a definition only if a feature comes next, or next inside a bracket, as in
  "no meat". So "no its not bread", "no (it has no bread)" and "no - sweet" are refused.
- A pause may follow any verdict that the line opens with, and not just the longest, so "it is - not
  alive" is refused. Quotation marks don't hide a verdict, and a bracket or a question mark after the
  pause counts as a word. "It is the chair" isn't a verdict, though alone it's a ruling.
- A ruling may stop at "is" or "is not", as in "it is", but "it is a" is unfinished and is refused.
- In the dialogue, an answer that's a sentence is printed as I typed it, and the others, such as `y` and
  `of course not`, as "Yes." or "No."
- Just after a concession he wants an amendment, and doesn't take a bare yes or no as a ruling.
- `reverse` applies to the ruling that he's holding against you, or else to one that you've just given.
- A drop is an amendment. He answers as if what's left had been typed, it counts as an attempt, and
  the dialogue has the words that were typed.
- A drop is refused for the first of these that applies: it has an unknown word, it isn't one feature
  or its denial, there's no definition yet, the definition doesn't mention the feature, or nothing
  would be left. Whatever else he'd refuse in a clause, such as "can be hot", isn't one feature.
- `drop not cold` is the same as `drop hot`, however many denials there are.
- A hint names a feature to drop in the words that `features` uses. A clause's facts come in the order
  of `features`, and are worded as in his readings.
- A tie between hints goes to the line whose first differing feature comes earlier in `features`.
- A hint's "unless" is turned round if its only fact is a feature that the case lacks, as in "and it
  is edible".
- If he'd refuse the line that he picked as too deep, he asks for a new definition, and doesn't try
  another line. That doesn't count as a hint, and nor does asking before the first definition.
- Asking for a hint again before the next definition, ruling or undo counts only once. A clause or a
  drop is a definition, a reversal or a repeated ruling is a ruling, and a line that he refuses is none
  of them, even if it's `undo`.
- A reversal stops an undo, as any ruling does. Commands and lines that he refuses don't get in its way.
- Retyping the definition that I already hold is an amendment, and takes an undo of its own.
- He cites a ruling as a precedent if its example differs from the case at hand in at most two features.
- The exam ends as soon as he has nothing left. The end of the input counts as `quit`. So does
  input that can't be read, which also gives an error and exit code 1. Nothing is saved.
