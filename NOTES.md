# Notes

## Open questions about the spec
- **Who wins when a ruling goes against the examiner's own view of an example?** The student does.
  The ruling replaces his view, and goes into the final position as a bullet that was bitten.
- **What does "A unless B" mean when B holds?** That the thing is excluded: it's "A and not B", and
  not the logician's "A or B".
- **Does amending a definition concede the case that prompted it?** No. Only a ruling does.

## Rules that must always hold
1. Every case that he raises really conflicts with my definition: it goes against my own ruling on
   that case or, if I've given none, against the view in his cabinet.
2. He raises the most embarrassing case that he has.
3. He never says that I conceded something that I didn't, and never forgets something that I did.
4. He admits that he has nothing left when my definition fits every case, and only then.
5. My definition means what he reads back to me, and he never skips a word that he doesn't know.
6. I can always finish: whatever I've ruled, some definition fits it.
