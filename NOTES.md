# Notes

## Open questions
None.

## Rules that must always hold
1. An explanation is discarded only when one of my recorded runs contradicts it, and none that a run
   contradicts is kept.
2. An order that I export keeps each suite's tests together, by the separator as it was last loaded.
   It runs the target, and runs no test twice. Rearranging never loses a test.
3. If the same order has both passed and failed, I'm told that order alone can't explain the
   failure, and I'm never told so otherwise.
4. The division that I'm shown is what I'll get: after a failure, just the explanations that
   predicted one are left, and likewise after a pass.
5. The result that I enter goes to the order that I exported, even if I've rearranged or quit since.
6. None of my runs is ever overwritten or deleted.
7. An editor's backup changes nothing that I'm shown, and is never moved or changed.
8. The separator never changes which explanations are kept.
9. If any order that I could export would divide the explanations, the suggestion divides them.
10. A suggestion keeps each suite's tests together, and is never an order whose result I've already
    recorded.
11. Asking for a suggestion changes no file, and discards no explanation.
12. After I press `b` on a test other than the target, it runs before the target, and no test runs
    between them.
13. `b` never leaves a test out, and puts back no test but the selected one.
14. I'm always told before I change a result that's already filed.
15. My answer counts only for the order and the target that I was asked about.
16. If a run or a subfolder is a link, the folder doesn't load, and I'm told which.
17. At 80 by 24 or larger, the selected row of the order is in view, unless a dialog covers it.

## Other rules
These are the rules that SPEC.md and README.md don't give.

### Loading
- Spaces around a test's name are ignored.
- A recorded run needn't keep suites together. A test other than the target may run twice in one,
  and its last turn before the target is the one that counts.
- Only a test that some run names can be a spoiler or a cleaner, so "One explanation is left" means
  among those. Runs that are waiting or set aside still add their tests to the list.
- In `separator.txt`, a line of only spaces is a separator, and a byte-order mark at the start is
  ignored. A broken link by that name is a file that can't be read. A name that begins with the
  separator counts as having it, and its row shows what follows it. A name in any of the four
  subfolders will do.
- If the folder doesn't load at the start, as when a run can't be read, the program doesn't start.
  If that happens later, the screen is *out of date*: it keeps what it had, and says so. Until the
  folder loads again, `r` and `s` do nothing, though she can still rearrange and export.
- A reload keeps the order, the selection and the undo. New tests are left out, and those that no
  run names any more are dropped. If the selected test or suite has gone, the top row is selected.
- If a reload changes the suites, the order and the undo are each gathered: a suite goes where its
  first listed test is, and its tests keep their order and stay in or out.
- An export or a result is followed by a reload. So if she changes `separator.txt` and exports
  without pressing `l`, the file follows the old separator, and the list then follows the new one.

### The order
- Two orders count as the same when they match up to the target.
- When a run's order is copied, each suite goes where its first test ran, a test that ran twice
  keeps its first turn, and the tests that it lacks are left out.
- The first order is a copy of the latest waiting run, or else the last failed one by name, or else
  the last of any kind. It has a copy's notice only if it isn't exact. An order that hasn't been
  exported isn't kept after quitting.
- `b` and `s` are each one change for `u`, or none if her list is already just so.
- `b` works only in the order's panel. It gives its notice even if nothing had to move, and rows
  that are left out may stay between the test and the target. On the target's row or a suite's, it
  only asks her to select another test.

### Suggestions
- A suggestion depends only on the tests, their suites, and the orders that have passed and failed,
  as last loaded. There needn't have been a failure yet.
- Of two dividing orders that it finds equally even, the program suggests the shorter. It stops
  looking once the smaller side has 49% of the explanations.
- A suggestion is listed as a copy of a run would be, and moves no selection or focus. If waiting
  runs have its order up to the target, its notice names the last of them in the list.

### Exports and results
- Each export is a new file, with a higher number than any other export in the folder, and is then
  selected. Any file that's named like `order-7.txt` counts as an export.
- Outside the list of runs, `r` asks about the selected run if it's waiting, or else about the
  *latest waiting run*. That's the waiting export with the highest number, or if there's none, the
  last waiting run by name.
- If a run is moved to a subfolder where its name is taken, it gets a number in front, as in
  `2-monday.txt`. After a correction, the notice says which status the run had.
- For a refused answer, `target.txt` has changed if it no longer names just the target, and a run
  has if its tests or their order differ, even after the target. No other file counts. Even the
  status that the run already has is refused. The notice names `target.txt` if both have changed,
  and says why if one can't be read. Whenever a result isn't saved, she's asked about the same run
  again, wherever its file now is.
- A result is also refused if its run has become a link, or a subfolder that it would move from, to
  or by way of has. An export is refused if any subfolder is a link or can't be read. No other link
  stops either.
- A power cut while a result is being entered can leave the run under both its old status and its
  new one, but never as both passed and failed. A correction from one of those to the other goes by
  way of `set-aside/`, and may be left there if it's cut short. Entering the result again settles it.

### The screen
- If a failed run has nothing before the target, the verdict names the first such run in the list.
  Only the verdict of rule 3 comes before that one.
- If the spoiler is in the target's suite, a cleaner from another suite can't be put between them.
  When only such cleaners are in doubt, the verdict is that no order can tell them apart.
- While a dialog is open, only its own keys work.
- If the list of explanations disappears while it has the focus, or had it before a dialog opened,
  the focus goes to the order.
- Large counts have commas, as in "2,930 tests".
- In a sentence, a test's name of over 200 bytes has its middle cut out, and so does a run's in the
  verdict. If the sentences would hide the order's selected row, those names are cut shorter, and a
  long notice or reason for being out of date loses its middle too. Outside a dialog, a tab or a
  line break in a sentence is shown as a space.
