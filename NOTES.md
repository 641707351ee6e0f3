# Notes

## Open questions about the spec
- **Which occurrence does "before" mean, when something happens twice?** Any of them. "You will
  lose something before you meet a stranger" is true if some loss is on an earlier day than some
  meeting, even if another meeting came first. Both have to happen within the week. The alternative
  is to count only the first meeting, which would fail about half of the house's "before" fortunes.
- **Does "until" promise that the second thing happens?** No. If it never does, the first half has
  to hold for the whole week.
- **Is "sing until kiss" true of someone who kisses on Monday?** No, since no day of singing comes
  first. The alternative is yes, as "never sing until kiss" is.
- **Can the player see the passersby's weeks?** Yes, since only displayed events may be judged.
- **Should a lone "a" always mean "after"?** Not after meet, find, hear or ride, where it's the "a"
  of "meet a stranger". So "s a k" is "sing after kiss", but "m a s" is only "meet", and "m a k" is
  a typo. The alternative is to wait for the next word, which would still leave "m a s" in doubt.
- **Does the clock have to keep exact time?** No. It counts ticks, and one that's missed is the
  player's gain, as on a very slow terminal, or each time that the window shrinks too far. The
  alternative is to measure how long the table has been on show.

## Rules that must always hold
1. Every table can be won: there's a fortune that I can type, which comes true for all its diners
   and fails for at least one passerby.
2. My fortune is judged only by the events on the screen, and "before" always means an earlier day.
3. A fortune that fails even one diner earns nothing, and one that fits them all is never punished.
4. At the same table, a true fortune that fails for more passersby always scores more, however long
   I took to write it.
5. The fortune that's judged is the one that I see on the slip.
6. Each cookie is scored once, and it only hardens while I can see the table.

## Other rules
- A day has at most two events, and the order in which they're drawn means nothing.
- A prediction may name one omen twice: "sing before sing" is true of anyone who sings on two days.
- All eight omens can be typed at every table, even those that are in nobody's week.
- When time runs out, a whole fortune on the slip is served, with its suggested words. Anything else
  makes an empty cookie.
- Enter on a typo or an unfinished fortune costs nothing but time.
- A shortened word means the first word that fits: a filler that's still to come, and then the
  keywords in the order shown. Capitals count as small letters. Other characters, pasted text and a
  word's letters past the twelfth are ignored.
- "Next word" lists the keywords that can follow the slip, with its suggested words, or else those
  that can replace a typo.
- A verdict that rests on something not happening is shown on Sunday, unless an "until" ends sooner.
- The bill cuts a long fortune short, with an ellipsis.
- Keys other than Esc do nothing during the two seconds in which a week plays out.
- The clock stops during a pause, while the window is under 80 by 24, and while the program is
  suspended. Resuming it can cost one tick, a tenth of a second.
- Every table has a fortune of one omen that misses one passerby, and none that misses more.
- Another evening uses the next seed. The best score lasts until the program ends, and nothing is
  saved.
- Quitting exits with 0, Ctrl-C with 130, a wrong option with 2, and having no terminal with 1.
