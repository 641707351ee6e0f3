# Notes

## Open questions about the spec
- **Which occurrence does "before" mean, when something happens twice?** Any of them. "You will
  lose something before you meet a stranger" is true if some loss is on an earlier day than some
  meeting, even if another meeting came first. Both have to happen within the week.
- **Does "until" promise that the second thing happens?** No. If it never does, the first half has
  to hold for the whole week.
- **Can the player see the passersby's weeks?** Yes, since only displayed events may be judged.

## Rules that must always hold
1. Every table can be won: there's a fortune that I can type, which comes true for all its diners
   and fails for at least one passerby.
2. My fortune is judged only by the events on the screen, and "before" always means an earlier day.
3. A fortune that fails even one diner earns nothing, and one that fits them all is never punished.
4. At the same table, a true fortune that fails for more passersby always scores more, however long
   I took to write it.
5. The fortune that's judged is the one that I see on the slip.
6. Each cookie is scored once, and it only hardens while I can see the table.
