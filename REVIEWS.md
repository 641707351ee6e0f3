# Reviews

## 2027-01-08, after striking was added (846cca5)
No bug found.

### What was tried
All of it was on the built program, on a real terminal of 80 by 24.
- Eight games at once on one book, with the largest and smallest seeds among them. Each played a
  flawless evening, with fortunes chosen from the screen by a judge of my own, and was then killed.
  Every total was in the book, and all 64 practice tables were the ones that had been dealt.
- Six games striking six evenings at once, two games striking the same one, and striking a first
  sitting while its bill and its replay's bill were waiting.
- Over twenty odd keys and a paste at the question, keys typed ahead of Q and Ctrl-C, and shrinking
  the window there.
- A book cut short, overwritten or moved away during a run, and then put back. A write that fails.
  A book saved by the build from before striking.
- A book behind a link, a dangling link or a loop of links. A pipe, a device, a folder, an empty file
  and odd names. Empty, relative and unset places for data, and six values of TZ.
- The clock under a flood of keys, which took 90.0 seconds. SIGTERM, SIGHUP, SIGINT and no terminal.

Not tried: a book whose permissions forbid writing, since the review ran as root, and power cuts.

### For the owner to decide
Each of these was seen, and each looks deliberate. The likeliest to hurt is first.
1. **Striking a guest's evening doesn't give its seed back.** Strike a first sitting at seed 7, and
   then score 580 on seed 7. It's a replay, and the best score stays at 390, with no other seed 7 in
   the list to say why. This is the open question in NOTES.md.
2. **Quitting doesn't try a failed save again, and the last page may not warn.** At a bill, press B,
   overwrite the book with "hello", and press X and Y: the list says "Not saved". Put the book back
   and press Esc: the bill says just "Struck". Press Q, and the evening is listed again at the next
   start. The title page gives no warning either.
3. **The usual book can't be a link to a file in another folder,** such as one that's synced between
   machines. With `~/.local/share/fortunes/book` linked to a good book elsewhere, the title page
   says that it can't be opened, B says "The book has no evenings yet", and nothing is saved. The
   book is unharmed. The same link works when `--book` names it, and so does linking the whole
   `fortunes` folder. Neither README.md nor NOTES.md says so.
4. **A list that's open in another game keeps a struck evening.** There it still sets the best score,
   and can be opened and practiced, until that game next reads the book.
5. **A few keys at the question don't just keep the evening.** Alt and a key count as Esc and then
   that key, so Alt-Q also quits and Alt-Enter also opens the evening. The keypad's 5, without Num
   Lock, leaves the question up. None of them strikes, not even Alt-Y.
6. **Starting a second prediction can cost a star.** At seed 7's first table, `k b l` is the house's
   fortune. If time runs out on `k b l an`, the cookie is empty.

## 2027-01-08, a second look at the same code (5b2cc72)
No bug found.

### What was tried
This looked where the review above didn't. All but the last was on the built program, on a real
terminal.
- Twelve runs of five minutes, each with three games on one book that played, practiced, struck and
  were killed at random: about 1,000 cookies, 190 strikes and 140 practice tables. Fortunes were
  typed in full, shortened, in mixed case and with corrections. Every slip, score, bill and list
  agreed with a judge and a book of my own.
- A book or its folder that permissions make read-only or unreadable, and then usable again, as in
  the ticket's case 6.
- Six games saving at once to one book by different paths and links, and five making the usual folder
  at once. 300 kills timed around a save, and a game stopped in the middle of one.
- The book's folder removed, moved, put back from a copy or made late, during a run. A name of 255
  bytes, and odd options.
- A book of 30,000 evenings, where a save took under 0.2 seconds. An evening that crosses midnight.
- Windows from 1 by 1 to 1,000 by 300, four more kinds of terminal, redirected input and output, and
  a hangup under nohup. The clock under SIGSTOP, Ctrl-S, resizing and a held Esc.
- All eight tables of 100,000 seeds, by a throwaway caller. No deal took over 6 ms, and at each the
  best fortune of one omen missed just one passerby.

Not tried: power cuts, and a book that two users share.

### For the owner to decide
Each of these was seen, and none is in the list above. The likeliest to hurt is first.
1. **The question can name a score that's out of date, and there's no undo.** Start seed 7, and press
   B in a second game. Finish the evening with 580. X in the second game still asks about "seed 7,
   score 0", as if it were an empty evening, and Y strikes the 580. NOTES.md says when other games'
   evenings are read, and X isn't one of those times.
2. **A book that's mended after the start isn't used until the next start.** Start on a book that's
   cut short, put the good one back at the title page, and play an evening. Every verdict says "Not
   saved", and the evening is lost on quitting. A book that's damaged only after the start is tried
   again. NOTES.md gives both rules.
3. **A bill that's waiting in another game doesn't say "Struck"** until B is pressed there. After the
   strike in item 1, the first game's bill is unchanged. README.md reads as if it would say so.
4. **The best score can be had with help.** Start seed 7 and pause. In a second game, play seed 7 as
   a replay, and read the house's fortune with Tab. Resume and serve it: the 390 becomes the best
   score. Also, shrinking and restoring the window ten times a second holds the clock at 90, with
   the table in sight nearly all the time.
5. **Removing the book can turn a first sitting into a replay.** Serve a cookie at seed 7, begin
   seed 7 in a second game, and remove the book. If the second game saves first, both evenings are
   replays in the new book, and neither can set the best score.
6. **Ctrl-Z at the rules in practice closes them, and also suspends the game.** NOTES.md says that
   the key that closes them does nothing else. Nothing is lost, and `fg` brings the table back.
