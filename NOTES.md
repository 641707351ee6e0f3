# Notes

## Rules that must always hold
1. Every table can be won: there's a fortune that I can type, which comes true for all its diners
   and fails for at least one passerby.
2. My fortune is judged only by the events on the screen, and "before" always means an earlier day.
3. A fortune that fails even one diner earns nothing, and one that fits them all is never punished.
4. At the same table, a true fortune that fails for more passersby always scores more, however long
   I took to write it.
5. The fortune that's judged is the one that I see on the slip.
6. Each cookie is scored once, and it only hardens while I can see the table.
7. An unfinished fortune is never judged, or shown as if it had been.
8. Any fortune typed in the shorthand that the game's own screens teach comes out on the slip as
   that fortune.
9. Once I've seen a verdict without a warning, that cookie stays in the book as it was served, even
   if the game is killed or another is running, until I strike its evening.
10. The best score only comes from my first sitting at a seed, against the clock. Practice never
    changes a score or a star.
11. A practice table is the one that I was dealt, and is judged as in an evening.
12. A book that's damaged or unreadable, or a file that isn't a book, is left untouched.
13. Only the evening that the question named is struck, and only by Y. If the book can be read, Y
    never strikes an evening whose score isn't the one that was named. Every other evening keeps its
    cookies and solved tables.
14. Once I've seen an evening go without a warning, it never comes back to the list, even if the game
    is killed or another is running.
15. When I quit, everything that I played, solved or struck is in the book, or I'm told that it isn't.
    This has one limit. If all was saved and the book has only gone out of reach since, quitting says
    nothing, unless the game had already found the book unreadable.

## Other rules
These are the ones that neither SPEC.md nor README.md gives.

### At the table
- A day has at most two events, and the order in which they're drawn means nothing.
- A fortune may name any omen, even one that's in nobody's week, or the same one twice: "sing before
  sing" is true of anyone who sings on two days.
- Every table has a fortune of one omen that misses one passerby, and none that misses more.
- A shortened word means the first word that fits: a filler that's still to come, and then the
  keywords in the order shown. So "s a k" is "sing after kiss", but "m a s" is only "meet a
  stranger", and "m a k" is a typo. Capitals count as small letters. Other characters, pasted text
  and a word's letters past the twelfth are ignored.
- "Next word" lists the keywords that can follow the slip, with its suggested words, or else those
  that can replace a typo. It and the rules page both teach `af` and `an`.
- Enter on a typo or an unfinished fortune costs nothing but time.
- When time runs out, suggested words count toward a whole fortune, but a whole first prediction
  isn't enough. An empty cookie's slip keeps its suggested words and any typo, and can't be edited.
  No omen is lit, nobody is marked, and there's no "True if" line. A slip with no typo and nothing
  beyond "you will" goes blank instead, and its verdict says "no fortune inside".
- A week takes two seconds to play out, in which only Esc, and `?` in practice, do anything. A mark
  that rests on something not happening comes on Sunday, unless an "until" ends sooner.
- The clock also stops while the window is under 80 by 24 or the program is suspended, and resuming
  can cost a tenth of a second. Ticks that are missed, as on a very slow terminal or each time that
  the window shrinks too far, are the player's gain.
- Alt and a key count as Esc and then that key.

### Seeds, the book and practice
- Without `--seed`, the seed is one of 0 to 999999 that the book doesn't have at the start, even as a
  struck evening. If it has them all, or can't be opened then, the evening may be a replay. Another
  evening uses the next seed, even if that has seven digits or makes a replay.
- The list goes by the order in which evenings went into the book, whatever their dates. A date is in
  UTC if TZ names a zone that the machine doesn't have.
- The bill and an opened evening cut a long fortune short, with an ellipsis.
- The book is read at each save, at the bill, and at B, X and Y. What wasn't saved is tried again
  then, and other games' evenings and strikes don't show until then, even on a bill that's waiting.
- In practice, Q is a letter, and a table is solved as the fortune is served, even if Esc cuts the
  week short. The week waits while the rules show. The key that closes them does nothing else, except
  that Ctrl-Z also suspends the game, and Ctrl-C quits.

### Striking
- At the question, Ctrl-Z keeps the evening and doesn't suspend the game. Pasted text is no answer.
- X and Y each go by the book as it is now, or as it was last read if it can't be read. If the chosen
  evening has gone from it, or another game has struck it, it just leaves the list.
- The score is compared once, at Y. A strike that has to wait goes in later, whatever the evening has
  scored since.
- A struck evening is crossed out and not erased: the file still has its cookies. If I'm practicing
  it, the practice goes on, and once this game has read of the strike, Esc goes back to the list.

### Saving and quitting
- An empty file, a folder, a pipe or a device isn't a book, and a book that has been edited is
  damaged. One that has no place, because HOME isn't set, can never be opened. One that can be read
  but not written still counts as opened.
- The usual folder is made when it's needed. If `--book` names a link, the folder that has to be
  there is the one that the link leads into.
- A save fails if another game holds the book for three seconds.
- "Not saved" shows from the moment that a cookie is served, in practice too, and goes once everything
  is in. A struck evening's verdicts say just "Struck". Its bill, the list and the title page say "Not
  saved" only while a strike is waiting.
- While the book can't be read, the best score goes by the list, and an empty list says "Your book
  can't be opened." If that's so from the start, the title page warns too. Its warning stays until B,
  and doesn't come back once the book has been read.
- An evening that could never be saved leaves no trace, so its seed can still set the best score. One
  that's saved late is a replay if the book has its seed by then.
- Books from before striking still open. The game of that time can't open one that this game has
  saved, and leaves it alone.
- If the book is removed or set back during a run, the evenings that this run played, struck or
  solved a table of are saved again, and the struck ones stay struck. That holds even if the usual
  folder went too.
- Quitting also warns of a book that has been spoiled since this run's last save. Closing the
  terminal, or a signal such as SIGTERM, tries the last save just as quitting does.
- Quitting exits with 0, Ctrl-C with 130, a wrong option with 2, and having no terminal with 1.
