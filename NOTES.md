# Notes

## Open questions about the spec
- **Which occurrence does "before" mean, when something happens twice?** Any of them. "You will
  lose something before you meet a stranger" is true if some loss is on an earlier day than some
  meeting, even if another meeting came first. Both have to happen within the week.
- **Does "until" promise that the second thing happens?** No. If it never does, the first half has
  to hold for the whole week.
- **Can the player see the passersby's weeks?** Yes, since only displayed events may be judged.

## Rules that must always hold
1. Every table can be won: there's a fortune that I can type, which comes true for all its diners
   and fails for at least one passerby.
2. My fortune is judged only by the events on the screen, and "before" always means an earlier day.
3. A fortune that fails even one diner earns nothing, and one that fits them all is never punished.
4. At the same table, a true fortune that fails for more passersby always scores more, however long
   I took to write it.
5. The fortune that's judged is the one that I see on the slip.
6. Each cookie is scored once, and it only hardens while I can see the table.

## Other rules
- A day has at most two events, and the order in which they're drawn means nothing.
- A prediction may name one omen twice: "sing before sing" is true of anyone who sings on two days.
- All eight omens can be typed at every table, even those that are in nobody's week.
- When time runs out, a whole fortune on the slip is served, with its suggested words. Anything else
  makes an empty cookie.
- Enter on a typo or an unfinished fortune costs nothing but time.
- A shortened word means the first word that fits: a filler that's still to come, and then the
  keywords in the order shown. So "a" is "a" in "meet a stranger", and otherwise "after" before
  "and". Capitals count as small letters. Other characters, pasted text and a word's letters past
  the twelfth are ignored.
- Keys other than Esc do nothing during the two seconds in which a week plays out.
- The clock stops during a pause, while the window is under 80 by 24, and while the program is
  suspended. Resuming it can cost one tick, a tenth of a second.
- Every table has a fortune of one omen that misses one passerby, and none that misses more.
- Another evening uses the next seed. The best score lasts until the program ends, and nothing is
  saved.
- Quitting exits with 0, Ctrl-C with 130, a wrong option with 2, and having no terminal with 1.
