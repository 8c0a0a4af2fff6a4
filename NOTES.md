# Notes

## Open questions
None.

## Rules that must always hold
1. An explanation is discarded only when one of my recorded runs contradicts it, and none that a run
   contradicts is kept.
2. An order that I export keeps each suite's tests together, by the separator as it was last loaded.
   It runs the target, and runs no test twice. Rearranging never loses a test.
3. If the same order has both passed and failed, I'm told that order alone can't explain the
   failure, and I'm never told so otherwise.
4. The division that I'm shown is what I'll get: after a failure, just the explanations that
   predicted one are left, and likewise after a pass.
5. The result that I enter goes to the order that I exported, even if I've rearranged or quit since.
6. None of my runs is ever overwritten or deleted.
7. An editor's backup changes nothing that I'm shown, and is never moved or changed.
8. The separator never changes which explanations are kept.
9. If any order that I could export would divide the explanations, the suggestion divides them.
10. A suggestion keeps each suite's tests together, and is never an order whose result I've already
    recorded.
11. Asking for a suggestion changes no file, and discards no explanation.
12. After I press `b` on a test other than the target, it runs before the target, and no test runs
    between them.
13. `b` never leaves a test out, and puts back no test but the selected one.
14. I'm always told before I change a result that's already filed.
15. My answer counts only for the order and the target that I was asked about.
16. If a run or a subfolder is a link, the folder doesn't load, and I'm told which.
17. At 80 by 24 or larger, the selected row of the order is in view, unless a dialog covers it.

## Other rules
- She may leave tests out and move whole suites, as well as rearrange the tests in a suite.
- Two orders are the same when they're the same up to the failing test (the *target*).
- A run is a plain list of names. Reports such as JUnit XML have to be turned into that first.
- If a run is moved to a subfolder where its name is taken, it gets a number in front, as in
  `2-monday.txt`.
- A power cut while a result is being entered can leave the run under both its old status and its
  new one, but never as both passed and failed. A correction from one of those to the other goes by
  way of `set-aside/`, and may be left there if it's cut short. Entering the result again settles it.
- A result is refused if its run has become a link since the last load, or a subfolder that it
  would move from, to or by way of has. An export is refused if any subfolder is a link, as it is
  if one can't be read. No other link stops either, though the screen is then out of date.
- Blank lines and spaces around a test's name are ignored.
- In a sentence on the screen, a test's name of over 200 bytes has its middle cut out, and so does a
  run's in the verdict. If the sentences would hide the order's selected row, those names are cut
  shorter, and a long notice or reason for being out of date loses its middle too. Outside a dialog,
  a tab or a line break in a sentence is shown as a space.
- Only a test that some run names can be a spoiler or a cleaner, so "One explanation is left" means
  among those. Runs that are waiting or set aside still add their tests to the list.
- A test other than the target may run twice in a recorded run, and its last turn before the target
  is the one that counts.
- A recorded run needn't keep suites together. When its order is copied, each suite goes where its
  first test ran, a test that ran twice keeps its first turn, and the tests that it lacks are left
  out.
- Suites don't nest, and the tests whose names have no suite make up one suite.
- The row of a test whose name begins with the separator shows what follows it. Such a name counts
  as having the separator, and so does one that's only in a waiting or set-aside run.
- In `separator.txt`, a line of only spaces is a separator, and a byte-order mark at the start is
  ignored. A broken link by that name is a file that can't be read.
- The *latest waiting run* is the waiting export with the highest number, or if there's none, the
  last waiting run by name. Any file that's named like `order-7.txt` counts as an export.
- The first order is that of the latest waiting run, or else the last failed one by name, or else
  the last of any kind. An order that hasn't been exported isn't kept after quitting.
- If the first order isn't exactly its run's, the program starts with the notice that copying that
  run gives. If it's exact, there's no notice.
- Each export is a new file, even for an order that's been exported before. Its number is higher
  than that of any other export in the folder.
- `r` asks about the selected run if it's waiting, or else about the latest waiting run. Exporting
  an order selects it. In the list of runs, `r` always asks about the selected one.
- The question about a passed, failed or set-aside run is titled "Correct a result", and begins with
  a warning. If her answer moves the run, the notice says which status it had.
- If the list of explanations disappears while it has the focus, or had it before the question
  opened, the focus goes to the order.
- An answer is refused if `target.txt` no longer names just the target, or the run's file no longer
  has the same tests in the same order, even after the target. The notice names `target.txt` if
  both have changed, and says why if one can't be read. That goes for the status that the run
  already has, too. Changes to other files don't stop a result.
- If a result can't be saved, she's asked about the same run again, wherever its file now is.
- A reload keeps the order, the selection and the undo. Tests that are new are left out, and those
  that no run names any more are dropped.
- If a reload changes the suites, the order and the undo are each gathered: a suite goes where its
  first listed test is, and its tests keep their order and stay in or out. A selected test stays
  selected. If no suite has a selected suite's name any more, the top row is selected.
- An export or a result is followed by a reload. So if she changes `separator.txt` and exports
  without pressing `l`, the file follows the old separator, and the list then follows the new one.
- If a run's file can't be read, or `separator.txt` is refused, the program doesn't start. If that
  happens on a reload, it keeps showing what it had, says so, and takes no result until the folder
  loads again.
- If the spoiler is in the target's suite, a cleaner from another suite can't be put between them.
  When only such cleaners are in doubt, the program says that no order can tell them apart.
- If a failed run has nothing before the target, the verdict names the first such run in the list,
  and says that the target needs no spoiler to fail. Only the verdict of rule 3 comes before it.
- A suggestion depends only on the tests, their suites, and the orders that have passed and failed,
  as last loaded. The runs' names make no difference, and there needn't have been a failure yet.
- Of two dividing orders that it finds equally even, the program suggests the shorter. It stops
  looking once the smaller side has 49% of the explanations.
- A suggestion is listed as a copy of a run with that order would be. It's one change for `u`, or
  none if her list is already just so. The selected row, the selected run and the focus stay.
- If waiting runs have the suggestion's order up to the target, its notice names the last of them in
  the list. The number of tests in the notice has commas, as in "2,930 tests".
- While the screen is out of date or a dialog is open, `s` does nothing and adds no notice.
- If `b` is pressed on a test outside the target's suite, the test goes to the end of its suite, that
  suite goes before the target's, and the target goes to the start of its own. So the tests that ran
  before the target in its suite now run after it.
- `b` moves a test or a suite no further than it has to, so rows that are left out may still be
  listed between the test and the target. A test that only needs putting back doesn't move.
- `b` is one change for `u`, or none if the test already runs just before the target. Its notice is
  the same either way. On the target's row or a suite's, it only asks her to select another test.
- Like `[` and `]`, `b` works only in the order's panel, and even while the screen is out of date.
