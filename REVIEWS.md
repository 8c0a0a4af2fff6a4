# Reviews

The three bugs in the two reviews of 2027-01-08 are fixed, and the owner has answered their questions.
README.md and NOTES.md say what holds now.

## 2027-01-08, at a349987

Two small bugs. Neither loses a run, and both need unusual input.

### What was tried
All of it was in the built program, on a terminal.
- 13,000 drawn keys in 300 small cases, against a separate model: the division, conflicts, `b`, undo,
  reloads, exports and results. Suggestions were compared with a search through the possible orders,
  and the smaller side was never under two thirds of the best. Nothing was wrong.
- Odd text: byte-order marks, CR LF, tabs, escape codes, Chinese, and a file name that isn't UTF-8.
- Odd folders: links, a pipe or a folder among the runs, one name in three subfolders, and a run, the
  target, the separator or the whole case changed or removed while in use.
- Pasting, the mouse wheel, screens down to 1 by 1, and names of 70 to 210 bytes at 80 by 24.
- 10,000 tests in one suite or in 10,000, 50,000 tests, and 5,000 runs. No key took over a second.

### Bugs
**1. If a subfolder is a broken link, its runs stop counting, with no warning.**
- Input: the target is `p::t`. `failed/mon.txt` and `ci/tue.txt` are both `a::x`, `c::y`, `p::t`, and
  `passed` is a symbolic link to `ci`. The program rightly says that order alone can't explain the
  failure. Rename `ci` to `ci-old`, and press `l`.
- Right answer: it keeps what it had, and says that the screen is out of date because `passed` can't
  be read. NOTES.md asks for that when a run can't be read, and counts a broken link as unreadable,
  both for a run and for `separator.txt`.
- What it did: it showed "2 tests could be the spoiler", with 1 run, 3 explanations and no message.
  It also starts without a word on a folder whose `passed` is a broken link.

**2. With long names, `b` hides the whole order at 80 by 24.**
- Input: X is `a::` and 190 `x`s, Y is `c::` and 190 `y`s, and the target T is `p::` and 190 `t`s.
  `failed/monday.txt` is X, T, and `passed/tuesday.txt` is X, Y, T. Press Down to select X, and `b`.
- Right answer: X's row is still on the screen. The ticket says "The test stays selected and in view",
  and README.md repeats that.
- What it did: the order's panel had its column titles and no rows. They come back with the next key
  that clears the notice. It begins when all three names have about 170 bytes.

### For the owner to decide
Each of these was seen, and may be as you want it.
- **A waiting file that's edited after the last load takes the result unannounced.** Export an order,
  change its file, and press `r` and `f`. The question doesn't say "That isn't the order on the
  screen", and the result goes to the edited order: the division promised 3 explanations, and 2 were
  left. Likewise, if `target.txt` has changed, she's asked about the old target and the result counts
  for the new one. Should `r` load the folder before it asks?
- **Names with the suite at the end can't be given suites.** Python's unittest prints
  `test_add (shop.CartTest)`. All such tests are listed under "(no suite)", so nothing keeps a class
  together, and a separator only takes the start of a name. Should she have to rewrite the names?
- **Entering a result can stop the folder from loading.** If `failed/latest` is a link to `mon.txt`,
  setting `mon.txt` aside breaks it, and the program won't start until she mends the link. NOTES.md
  says so. Is the message "failed/latest: no such file or folder" enough?
- **A link to a run outside the case is refused,** with "access is denied". At the start, that follows
  advice about package.stet which is meant for a programmer. README.md says to copy runs in, but not
  that a link won't do.

## 2027-01-08, a second review, at 355f7ce

One more small bug, which needs a link and two files of one name. The code is the same as in the
review above, so this one looked elsewhere, and didn't try bugs 1 and 2 again.

### What was tried
All of it was in the built program, on a terminal. Only the links gave a wrong answer.
- A failing disk: 187 sittings of an export, a result and a correction, with an I/O error, a full
  disk or a kill at each step of saving, or an I/O error at each step of loading. No run was lost,
  doubled or cut short, and trying again filed the right one. Real power cuts weren't tried.
- Two copies of the program, making 40 exports at once, and then racing to enter opposite results.
- 120 whole investigations of 600 tests in 40 suites, with very uneven suites, shuffled failures and
  the target in the middle. Half always gave the less helpful result. Every division matched a
  separate model, and none took more than 18 runs.
- Mouse clicks, typing ahead, Ctrl-Z and closing the terminal during a question, and 15 ways to name
  the folder, such as `.`, a link, or a name with a dash in front.
- Runs in UTF-16 or Windows-1252, with only CRs, or empty. Each is refused by its file's name.
- Runs that are links to other runs, and a run whose name has 255 bytes.
- 100,000 tests, with 5 billion explanations. No key took 3 seconds, and memory peaked at 5 GB. With
  10,000 tests, memory leveled off over 60 reloads and 900 moves.

### Bugs
**3. A result for a run that's a link can go to a different order, with no warning.**
- Input: the target is `p::t`. `failed/mon.txt` and `waiting/plan.txt` are both `a::x`, `p::t`, and
  `passed/plan.txt` is `c::y`, `p::t`. `waiting/today` is a symbolic link to `plan.txt`. The program
  starts with today's order, `a::x`, `p::t`, and "0 left if it passes". Press `r` and `p`.
- Right answer: "Order alone can't explain the failure", with no explanations left, as happens if
  `today` is a copy. That order has now both passed and failed (SPEC.md, and rules 3 and 4 in
  NOTES.md). Refusing the result with a reason would be fair too. NOTES.md says that a link is moved
  as a link, but warns only of one that breaks.
- What it did: it said "Filed today as passed. Explanations: 2 before, 2 now.", and kept the verdict
  "Every explanation blames a::x". `passed/today` now reads `c::y`, `p::t`, so the pass that she
  entered isn't recorded for her order.

### For the owner to decide
Each of these was seen, and may be as you want it.
- **A line that isn't a test can hide a conflict, and be blamed.** If a failed run is `# seed 41`,
  `a::x`, `p::t`, and a passed one is the same with `# seed 42`, the verdict is "Every explanation
  blames # seed 41". A shuffled run's seed is a natural thing to note in its file. Should such lines
  be ignored or refused?
- **Names that look the same can count as two tests.** If `a::café`, `p::t` has failed with `é` as one
  character, and passed with `e` and an accent, the verdict is "Every explanation blames a::café",
  and no conflict is reported. A zero-width space does the same. Should she be warned?
- **Correcting a result looks just like entering one.** In the list of runs, `r` asks "What did p::t
  do in case/failed/mon.txt?", and only the path shows that it has a result already. If she presses
  `s`, forgets `e`, and presses `r` and `p`, Monday's failure becomes a pass. She's told that it isn't
  the order on the screen, and can correct it back. The focus can also go to that list by itself,
  when a result removes the list of explanations. Should the question say that it's a correction?
- **Runs in a misnamed subfolder don't count, and nothing says so.** With `a::x`, `p::t` in both
  `failed/` and `Passed/`, on a disk where case matters, the verdict is "One explanation is left".
  Should the program mention subfolders that it doesn't read?
