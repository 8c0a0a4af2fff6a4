# Test Order Detective

A full-screen terminal program for a test that fails only after certain others have run. It keeps
every *explanation* that fits your runs: one test that spoils shared state, and at most one that
cleans it up. As you rearrange the tests, it shows how your order would divide those explanations.
You export the order, run it elsewhere, and enter the result.

## Try it

    stet build
    cp -r example tmp/case
    tmp/main tmp/case

Twelve explanations fit the example's three runs. Press → twice to reach `test_auth.py`, and `]` to
move it after the failing test: 3 explanations now predict a failure, and 9 a pass. Press `e` to
export that order, and then `r` and `f` to say that it failed. `?` lists all the keys.

## Your own case

A case is a folder. To load earlier runs, copy them into it, under any names.

| In the folder | What it has |
|-|-|
| `target.txt` | The name of the test that fails, which is called the target |
| `passed/`, `failed/` | A file for each run in which the target passed, or failed |
| `waiting/` | Orders that you've exported. Entering a result moves the file |
| `set-aside/` | Runs that you've chosen not to count |

A run's file has one test's name on each line, in the order that they ran. It has to have the target
just once, but needn't have every test. An exported order has the same form.

A test's suite is its name up to the last `::`. If it has none, then ` > `, `#`, `.` and `/` are
tried in turn. Anything in brackets or parentheses is skipped, so `shop.Cart.add[1.5]` is in
`shop.Cart`.

With 10,000 tests and 100 runs, it loads in a fraction of a second and uses about 130 MB. Time and
memory grow with the square of the number of tests: 50,000 take about 5 seconds and 2 GB.

## What's proved

- The explanations that are kept are exactly those that none of the runs contradicts.
- What one explanation predicts for an order follows the same rule: the target fails if the spoiler
  has run, and the cleaner hasn't run since.
- Two runs are found to conflict if, and only if, there are two with the same order up to the target
  and different results. Then, and only then, the verdict is that order alone can't explain it.
- However an order is rearranged, it keeps each suite's tests together, has the target, and has
  every test that isn't left out just once. Moving a test or a suite leaves none out.
- The program has no way to replace or remove a run. It only reads, makes folders, creates new
  files and renames to names that are free.

## What's only tested

The proofs are about numbered tests and runs. Turning files into those, finding a test's suite from
its name, and writing an order back as names are only tested. So are:

- The counts, the list of explanations and the division, against a plain model.
- The screen and its keys, and that a result goes to the order that was exported.
- A full disk, a power cut, and two copies of the program on one folder.
