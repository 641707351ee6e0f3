# Notes

## Open questions about the spec
- Should quitting warn if everything was saved, and the book has gone out of reach since? It doesn't,
  since nothing is waiting, unless the game had already found the book unreadable. The price is that
  a `--book` folder that's deleted after the last save looks like one that's only away, and quitting
  says nothing of it. A book that has been spoiled since does get the warning, and one that has been
  removed or set back is saved again.

## Rules that must always hold
1. Every table can be won: there's a fortune that I can type, which comes true for all its diners
   and fails for at least one passerby.
2. My fortune is judged only by the events on the screen, and "before" always means an earlier day.
3. A fortune that fails even one diner earns nothing, and one that fits them all is never punished.
4. At the same table, a true fortune that fails for more passersby always scores more, however long
   I took to write it.
5. The fortune that's judged is the one that I see on the slip.
6. Each cookie is scored once, and it only hardens while I can see the table.
7. An unfinished fortune is never judged, or shown as if it had been.
8. Any fortune typed in the shorthand that the game's own screens teach comes out on the slip as
   that fortune.
9. Once I've seen a verdict without a warning, that cookie stays in the book as it was served, even
   if the game is killed or another is running, until I strike its evening.
10. The best score only comes from my first sitting at a seed, against the clock. Practice never
    changes a score or a star.
11. A practice table is the one that I was dealt, and is judged as in an evening.
12. A book that's damaged or unreadable, or a file that isn't a book, is left untouched.
13. Only the evening that the question named is struck, and only by Y. If the book can be read, Y
    never strikes an evening whose score isn't the one that was named. Every other evening keeps its
    cookies and solved tables.
14. Once I've seen an evening go without a warning, it never comes back to the list, even if the game
    is killed or another is running.
15. When I quit, everything that I played, solved or struck is in the book, or I'm told that it isn't.

## Other rules
- "Before" and "after" take any pair of occurrences. "Lose before meet" is true if some loss is on
  an earlier day than some meeting, even if another meeting came first. Both have to happen within
  the week.
- "Until" doesn't promise its second event. If that never happens, the first half has to hold all
  week. "Sing until kiss" is false of someone who kisses on Monday.
- The passersby's weeks are shown.
- A day has at most two events, and the order in which they're drawn means nothing.
- A prediction may name one omen twice: "sing before sing" is true of anyone who sings on two days.
- All eight omens can be typed at every table, even those that are in nobody's week.
- When time runs out, a whole fortune on the slip is served, with its suggested words. Anything else
  makes an empty cookie, even if its first prediction is whole.
- An empty cookie's slip keeps its words as they stood, suggested words and typo included, and they
  can't be edited. No omen is lit, nobody is marked and there's no "True if" line. Once the week has
  played out, the message is "The cookie hardened before the fortune was finished. You lose a star."
- A slip with nothing beyond "you will", whether typed or suggested, goes blank instead, and the
  message is "The cookie hardened with no fortune inside. You lose a star." A typo is always kept,
  even one in place of "you will".
- Enter on a typo or an unfinished fortune costs nothing but time.
- A shortened word means the first word that fits: a filler that's still to come, and then the
  keywords in the order shown. Capitals count as small letters. Other characters, pasted text and a
  word's letters past the twelfth are ignored.
- A lone "a" is the filler where one is still to come, as after meet, find, hear or ride. So "s a k"
  is "sing after kiss", but "m a s" is only "meet a stranger", and "m a k" is a typo.
- "Next word" lists the keywords that can follow the slip, with its suggested words, or else those
  that can replace a typo. It writes "after (af)" and "and (an)".
- The rules page, at the start and in a pause, says to type af for "after" and an for "and", and
  that one letter is enough for every other main word.
- A verdict that rests on something not happening is shown on Sunday, unless an "until" ends sooner.
- The bill cuts a long fortune short, with an ellipsis. An opened evening does so sooner, to make
  room for its other columns.
- Keys other than Esc, and `?` in practice, do nothing during the two seconds in which a week plays
  out.
- The clock counts ticks, and a missed tick is the player's gain, as on a very slow terminal, or
  each time that the window shrinks too far.
- The clock stops during a pause, while the window is under 80 by 24, and while the program is
  suspended. Resuming it can cost one tick, a tenth of a second.
- Every table has a fortune of one omen that misses one passerby, and none that misses more.
- Another evening uses the next seed, even if that has seven digits or makes a replay.
- Without `--seed`, the seed is chosen at the start, from those of 0 to 999999 that the book doesn't
  have, even as a struck evening. If it has them all, the evening is a replay, and so it may be if
  the book couldn't be opened then.
- "Newest first" is the order in which evenings went into the book, whatever their dates. The date is
  in UTC if TZ names a zone that the machine doesn't have.
- Other games' evenings and strikes are read whenever something is saved, at the bill, when B opens
  the book, and at X and Y. Until then, a list that's open still has an evening that another game
  has struck.
- If the chosen evening is no longer in the book at X or Y, as when the book has been removed,
  nothing is asked or struck.
- The score is compared once, at Y. A strike that has to wait goes in later whatever the evening has
  scored since, just as another game can play on after a strike.
- An empty file isn't a book, and nor is a folder, a pipe or a device. A book that has been edited
  counts as damaged.
- A book that has no place, because HOME isn't set, is one that can never be opened.
- The title page doesn't watch for a mended book, so its warning stays until B. Nor does the warning
  come back if the book is spoiled after it has been read.
- "Not saved" shows from the moment that a cookie is served, in practice too. What wasn't saved is
  tried again whenever the book is next read, and the warning goes once all of it is in.
- A save fails if another game holds the book for three seconds, or if the book can't be read. The
  usual folder is made when needed.
- If `--book` names a link, the folder that has to be there is the one that the link leads into.
- An empty list in a book that can be read, but not written, still says that it has no evenings.
- If the book is removed during a run, from a folder that's still there or along with the usual
  folder, the evenings that this run played, struck or solved a table of go into a new one, and the
  struck ones stay struck.
- A struck evening is crossed out and not erased: the file still has its cookies.
- Ctrl-Z is one of the other keys at the question about a strike, so it keeps the evening and doesn't
  suspend the game. Pasted text is no answer.
- The list, the title page and a struck evening's bill say "Not saved" only while a strike is waiting
  to be saved. A struck evening's verdicts say just "Struck".
- If another game strikes the evening that I'm practicing, the practice goes on. Once this game has
  read of the strike, Esc goes back to the list.
- In practice, a table is solved as the fortune is served, even if Esc cuts the week short. Enter
  brings the slip back just as it was typed, also from the house's fortune. Q is a letter there.
- The key that closes the rules in practice does nothing else, except that Ctrl-Z also suspends the
  game, and Ctrl-C quits. The week waits while they show.
- Closing the terminal, or a signal such as SIGTERM, tries the last save just as quitting does.
- Quitting exits with 0, Ctrl-C with 130, a wrong option with 2, and having no terminal with 1.
