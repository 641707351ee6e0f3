# Reviews

## 2027-01-08, after striking was added (846cca5)
No bug found.

### What was tried
All of it was on the built program, on a real terminal of 80 by 24.
- Eight games at once on one book, with the largest and smallest seeds among them. Each played a
  flawless evening, with fortunes chosen from the screen by a judge of my own, and was then killed.
  Every total was in the book, and all 64 practice tables were the ones that had been dealt.
- Six games striking six evenings at once, two games striking the same one, and striking a first
  sitting while its bill and its replay's bill were waiting.
- Over twenty odd keys and a paste at the question, keys typed ahead of Q and Ctrl-C, and shrinking
  the window there.
- A book cut short, overwritten or moved away during a run, and then put back. A write that fails.
  A book saved by the build from before striking.
- A book behind a link, a dangling link or a loop of links. A pipe, a device, a folder, an empty file
  and odd names. Empty, relative and unset places for data, and six values of TZ.
- The clock under a flood of keys, which took 90.0 seconds. SIGTERM, SIGHUP, SIGINT and no terminal.

Not tried: a book whose permissions forbid writing, since the review ran as root, and power cuts.

### For the owner to decide
Each of these was seen, and each looks deliberate. The likeliest to hurt is first.
1. **Striking a guest's evening doesn't give its seed back.** Strike a first sitting at seed 7, and
   then score 580 on seed 7. It's a replay, and the best score stays at 390, with no other seed 7 in
   the list to say why. This is the open question in NOTES.md.
2. **Quitting doesn't try a failed save again, and the last page may not warn.** At a bill, press B,
   overwrite the book with "hello", and press X and Y: the list says "Not saved". Put the book back
   and press Esc: the bill says just "Struck". Press Q, and the evening is listed again at the next
   start. The title page gives no warning either.
3. **The usual book can't be a link to a file in another folder,** such as one that's synced between
   machines. With `~/.local/share/fortunes/book` linked to a good book elsewhere, the title page
   says that it can't be opened, B says "The book has no evenings yet", and nothing is saved. The
   book is unharmed. The same link works when `--book` names it, and so does linking the whole
   `fortunes` folder. Neither README.md nor NOTES.md says so.
4. **A list that's open in another game keeps a struck evening.** There it still sets the best score,
   and can be opened and practiced, until that game next reads the book.
5. **A few keys at the question don't just keep the evening.** Alt and a key count as Esc and then
   that key, so Alt-Q also quits and Alt-Enter also opens the evening. The keypad's 5, without Num
   Lock, leaves the question up. None of them strikes, not even Alt-Y.
6. **Starting a second prediction can cost a star.** At seed 7's first table, `k b l` is the house's
   fortune. If time runs out on `k b l an`, the cookie is empty.
