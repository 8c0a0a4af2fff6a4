# Test Order Detective

A full-screen terminal program for a test that fails only after certain others have run. It keeps
every *explanation* that fits your runs: one test that spoils shared state, and at most one that
cleans it up. It suggests the next order, and as you rearrange the tests, it shows how your order
would divide those explanations. You export the order, run it elsewhere, and enter the result.

## Try it

    stet build
    cp -r example tmp/case
    tmp/main tmp/case

Twelve explanations fit the example's three runs. Press `s` for a suggestion: it's an order of three
tests, for which 6 explanations predict a failure, and 6 a pass. Press `e` to export that order, and
then `r` and `f` to say that it failed. Press `s` again for the next one. You can also rearrange any
order yourself, and `?` lists all the keys.

## Trying a hunch

If you think that a test spoils, or that it cleans up, select it and press `b`, for "before". It
becomes the last test to run before the target, and is put back if it was left out. `u` undoes that.

Suites stay together. So a test from outside the target's suite brings the rest of its suite with
it, and the target becomes the first to run in its own. Nothing moves further than it has to.

## Suggestions

`s` replaces your order, and `u` brings it back. An order *divides* the explanations if some predict
a failure and some a pass. If any order that you could export does, the suggestion does. It aims for
an even division, and its smaller side is at least half that of the most even order. It runs no
needless test.

Once no order divides them, `s` suggests the first of these checks that you have no result for:

1. The spoiler and then the target, if any explanation is left. That should fail.
2. The spoiler, its cleaner and the target, if just one explanation is left, it has a cleaner, and
   that order keeps suites together. That should pass.
3. The target alone, which should pass. If it fails, you're told that it needs no spoiler.

Waiting and set-aside runs count as not yet run. There's no suggestion if the checks are all done,
if the same order has both passed and failed, or if the screen is out of date.

## Entering a result

Your answer counts only for the order and the target that you're asked about. If the run's file or
`target.txt` has changed since it was loaded, nothing is filed. You're told which, and asked again.

In the list of runs, `r` asks about the selected run, whatever its status. If it's already filed, the
question is titled "Correct a result", and warns you first.

## Your own case

A case is a folder. To load earlier runs, copy them into it.

| In the folder | What it has |
|-|-|
| `target.txt` | The name of the test that fails, which is called the target |
| `separator.txt` | What ends the suite in a test's name, such as `::`. It's optional |
| `passed/`, `failed/` | A file for each run in which the target passed, or failed |
| `waiting/` | Orders that you've exported. Entering a result moves the file |
| `set-aside/` | Runs that you've chosen not to count |

A run's file has one test's name on each line, in the order that they ran. It has to have the target
just once, but needn't have every test. An exported order has the same form.

In all four subfolders, hidden files and editors' backups are ignored. A backup is a file whose name
ends with `~`, or both begins and ends with `#`. Any other name is a run, even `monday.txt.bak`.

Neither a run nor one of those subfolders may be a symbolic link. If one is, the folder doesn't load
until you put a copy in its place. Links are followed for the case's own folder, and for
`target.txt` and `separator.txt` if they lead to a file inside it.

Without `separator.txt`, a test's suite is guessed to be its name up to the last `::`. If it has
none, then ` > `, `#`, `.` and `/` are tried in turn. Anything in brackets or parentheses is skipped,
so `shop.Cart.add[1.5]` is in `shop.Cart`.

If the guess is wrong, as it is for Go's `TestCart/v1.5`, write the separator as the one line of
`separator.txt`, and press `l` if the program is running. Spaces count, but line endings and empty
lines don't. A test's suite is then its name up to the *first* separator. Brackets mean nothing, and
no other separator is tried. Tests whose names lack it, or begin with it, are listed together under
"(no suite)". The folder doesn't load if the file can't be read, if it hasn't exactly one separator,
or if no test's name has that separator.

Suites don't nest. With pytest, the guess keeps each class together, while the separator `::` keeps
each file together.

With 10,000 tests and 100 runs, it loads in a fraction of a second and uses about 130 MB, and a
suggestion takes under 0.2 seconds. Time and memory grow with the square of the number of tests:
50,000 take about 5 seconds and 2 GB.

## Limits

- Every line of a run that isn't blank is a test, even `# seed 41`.
- Names must match exactly, so two that only look alike are two tests.
- Only the four subfolders are read, spelled just so.
- A suite comes from the start of a name, so `test_add (shop.CartTest)` has to be rewritten to have
  one.

## What's proved

Each proof is about the files as they were last read, so it doesn't cover one that you've changed
since. These are only tested: that the program doesn't crash, and that it can load, export and save a
result when nothing is wrong with the folder or the disk.

- **Runs.** A run is read from the file with its name, in the subfolder for its status. It has that
  file's tests, in order, and no test is made up. A run that doesn't have the target just once is
  refused. Finding every run in the folder is only tested, and so are reading `target.txt`, the
  subfolders' names, and splitting a file into names.
- **Links.** The folder loads only if each subfolder and each run was looked at, and wasn't a link.
  A run is looked at again before it takes a result. That you're told which is the link is only
  tested, and so is that no result or export goes into a subfolder that has become one.
- **The separator.** It's the one line of its file that isn't empty, and there's none only if
  there's no such file. Each test's suite is its name up to the first separator, and a name that
  lacks it has no suite. The same runs keep the same explanations with any separator as with none.
  That some test's name has the separator is checked on every load. The file's name is only tested,
  and so is the guess that's made without it.
- **Explanations.** Those that are kept are exactly those that no passed or failed run contradicts.
  Only what ran before the target counts, and a run that's waiting or set aside discards nothing.
  Each predicts that the target fails if the spoiler has run, and the cleaner hasn't run since.
- **Counts.** The list has every kept explanation once. Their number is right, and so is how they
  divide, in total and for each test and suite. Every test and suite has a row. Neither the division
  nor the verdict is ever left over from an earlier order or load. A reload either uses what it has
  just read, or marks the screen as out of date.
- **What a result leaves.** Once your order has a result, just the explanations that predicted it are
  left, and there are as many as the division said, provided that the other runs haven't changed.
  That the folder is then loaded again, and the exported file reads back as your order, is only
  tested.
- **The verdict.** This is the sentence under the heading. You get each of these exactly when its
  condition holds and no earlier one does. The last two also need a run to have failed.
  1. "Order alone can't explain the failure": two runs have the same order up to the target, and
     different results. It names two that do.
  2. "It needs no spoiler to fail": a failed run has nothing before the target. It names the first.
  3. "One explanation is left": just one is. It gives that one.
  4. "No order that keeps suites together can tell them apart": several are left, they blame one
     test, and they agree on every such order, even one that leaves tests out.
- **Orders.** However an order is rearranged, it keeps each suite's tests together, has the target,
  and has every test that isn't left out just once.
  - A copy of a run has just that run's tests. If the run keeps suites together and repeats no test,
    the copy is exact.
  - The program starts with a notice if, and only if, the first order isn't exactly that of the
    selected run. What the notice says is only tested.
  - Leaving a test or a suite out, or putting it back, affects no other test, and moves none.
  - Moving a test or a suite doesn't change which tests run, and the other tests keep their order.
    Where it lands is only tested.
  - Putting a test before the target keeps the rest of its suite in order, and likewise the tests
    outside that suite. The target may move past other tests, though. That nothing moves further
    than it has to is only tested.
  - That the keys make just these changes, to what you've selected, is only tested.
- **Trying a hunch.** The selected test becomes the last to run before the target. Every test that
  ran still runs, and no test but the selected one is put back. On the target's row or a suite's,
  nothing changes but the notice.
- **Suggestions.** Each ends with the target, keeps suites together, repeats no test, and differs up
  to the target from every passed or failed run.
  - If any order that you could export divides the explanations, the suggestion does, and leaving
    out any one test before the target would change a prediction. How even it is is only tested.
  - Otherwise it's the first check that applies and has no result. There's none only if no check is
    left, or the same order has both passed and failed.
  - Asking for one uses no file and discards no explanation. Your order becomes exactly the
    suggestion. If there's none, or the screen is out of date, nothing changes but the notice.
- **Exports and results.** Unless it fails, an export saves the names of your order's tests, one on
  each line. Likewise, a new result moves the file of the run that you're asked about to the
  subfolder for your answer, and moves no other file. Which run you're asked about is only tested,
  and so is that an export moves no file.
- **What an answer counts for.** A run is moved only if `target.txt` and the run's file have just
  been read again, and still have the target and the order that were loaded. A change in the instant
  between that and the move isn't noticed. That you're told why an answer is refused, and are asked
  again, is only tested.
- **No run is overwritten or deleted.** The program only reads, makes folders, creates new files and
  renames to names that are free. That a moved run is still found afterward is only tested.

## What else is only tested

- The screen: its words, the order of its rows, that each number is drawn in its place, and which
  key does what.
- That you're warned before you change a result that's already filed, and where the focus goes.
- That at 80 by 24 or larger, no name, verdict or notice hides the order's selected row.
- That editors' backups are ignored, and stay where they are.
- Undoing a change, keeping your order through a reload, and gathering it if the suites change.
- That `b` keeps the test selected and in view, and changes neither your list nor your undo if the
  test already runs just before the target.
- That a suggestion keeps your selection, that waiting runs and the runs' names don't change it, and
  which waiting run its notice names.
- That after one failed run of 600 tests in 40 suites, at most 22 suggested runs narrow the
  explanations as far as any order can. `slow/every_truth.stet` tries each of the 179,700 as the true
  one, and none needed more than 18.
- A full or failing disk, a power cut, and two copies of the program on one folder.
- That a case of 10,000 tests works. The times and sizes above were measured by hand.
