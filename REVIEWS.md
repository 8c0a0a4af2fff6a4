# Reviews

## 2027-01-08, at a349987

Two small bugs. Neither loses a run, and both need unusual input.

### What was tried
All of it was in the built program, on a terminal.
- 13,000 drawn keys in 300 small cases, against a separate model: the division, conflicts, `b`, undo,
  reloads, exports and results. Suggestions were compared with a search through the possible orders,
  and the smaller side was never under two thirds of the best. Nothing was wrong.
- Odd text: byte-order marks, CR LF, tabs, escape codes, Chinese, and a file name that isn't UTF-8.
- Odd folders: links, a pipe or a folder among the runs, one name in three subfolders, and a run, the
  target, the separator or the whole case changed or removed while in use.
- Pasting, the mouse wheel, screens down to 1 by 1, and names of 70 to 210 bytes at 80 by 24.
- 10,000 tests in one suite or in 10,000, 50,000 tests, and 5,000 runs. No key took over a second.

### Bugs
**1. If a subfolder is a broken link, its runs stop counting, with no warning.**
- Input: the target is `p::t`. `failed/mon.txt` and `ci/tue.txt` are both `a::x`, `c::y`, `p::t`, and
  `passed` is a symbolic link to `ci`. The program rightly says that order alone can't explain the
  failure. Rename `ci` to `ci-old`, and press `l`.
- Right answer: it keeps what it had, and says that the screen is out of date because `passed` can't
  be read. NOTES.md asks for that when a run can't be read, and counts a broken link as unreadable,
  both for a run and for `separator.txt`.
- What it did: it showed "2 tests could be the spoiler", with 1 run, 3 explanations and no message.
  It also starts without a word on a folder whose `passed` is a broken link.

**2. With long names, `b` hides the whole order at 80 by 24.**
- Input: X is `a::` and 190 `x`s, Y is `c::` and 190 `y`s, and the target T is `p::` and 190 `t`s.
  `failed/monday.txt` is X, T, and `passed/tuesday.txt` is X, Y, T. Press Down to select X, and `b`.
- Right answer: X's row is still on the screen. The ticket says "The test stays selected and in view",
  and README.md repeats that.
- What it did: the order's panel had its column titles and no rows. They come back with the next key
  that clears the notice. It begins when all three names have about 170 bytes.

### For the owner to decide
Each of these was seen, and may be as you want it.
- **A waiting file that's edited after the last load takes the result unannounced.** Export an order,
  change its file, and press `r` and `f`. The question doesn't say "That isn't the order on the
  screen", and the result goes to the edited order: the division promised 3 explanations, and 2 were
  left. Likewise, if `target.txt` has changed, she's asked about the old target and the result counts
  for the new one. Should `r` load the folder before it asks?
- **Names with the suite at the end can't be given suites.** Python's unittest prints
  `test_add (shop.CartTest)`. All such tests are listed under "(no suite)", so nothing keeps a class
  together, and a separator only takes the start of a name. Should she have to rewrite the names?
- **Entering a result can stop the folder from loading.** If `failed/latest` is a link to `mon.txt`,
  setting `mon.txt` aside breaks it, and the program won't start until she mends the link. NOTES.md
  says so. Is the message "failed/latest: no such file or folder" enough?
- **A link to a run outside the case is refused,** with "access is denied". At the start, that follows
  advice about package.stet which is meant for a programmer. README.md says to copy runs in, but not
  that a link won't do.
