# Test Order Detective

This is a full-screen terminal program for a test that fails only after certain others have run. It
helps you find which earlier test is to blame.

The test that fails is called the *target*. An *explanation* names a *spoiler*, which is a test that
breaks some shared state, and at most one *cleaner*, which restores it. It predicts that the target
fails if the spoiler has run and the cleaner hasn't run since. The program keeps every explanation
that fits your runs, and suggests an order that would rule many of them out. It runs no tests: you
export the order, run it elsewhere, and enter the result.

## Try it

    stet build
    cp -r example tmp/case
    tmp/main tmp/case

Twelve explanations fit the example's three runs. Press `s` for a suggestion, which is an order of
three tests. Press `e` to export it, and then `r` and `f` to say that it failed. Six explanations are
left, and `s` suggests the next order. `?` lists all the keys, and `q` quits.

## Load your own runs

Make a folder, which is called a *case*, and run `tmp/main FOLDER`. It needs `target.txt` and at
least one run. If you change the folder while the program is running, press `l` to load it again.

| In the folder | What it has |
|-|-|
| `target.txt` | The target's name |
| `passed/`, `failed/` | A file for each run in which the target passed, or failed |
| `waiting/` | Orders that you've exported, until you enter their results |
| `set-aside/` | Runs that you've chosen not to count |
| `separator.txt` | What ends the suite in a test's name. It's optional (see [Suites](#suites)) |

A run's file has one test's name on each line, in the order that they ran. It has to have the target
just once, but needn't have every test. An exported order has the same form. A report such as JUnit
XML has to be turned into such a list first.

## Read the screen

- The sentence under the heading is the *verdict*, which says what your runs show so far.
- **Next order** is the order that you're designing, listed by suite. `▶` marks the target, `•` a
  test that would run, and `×` one that's left out.
- Its columns **Fail** and **Pass** count explanations, and not past results. Of the explanations
  that have that test as their spoiler, they say how many predict that the target would fail in this
  order, and how many that it would pass. A suite's row adds up its tests. A test with no numbers is
  no longer a suspect.
- The bar is the *division*, which says how many explanations will be left if the target fails, and
  how many if it passes. An order *divides* them if neither number is 0. The more even the division,
  the more you're sure to learn.
- Your runs are on the right, and the explanations are at the bottom. Tab goes to the next list.

## Narrow it down

Repeat these steps until the verdict names the cause, or `s` has nothing left to suggest.

1. **Choose an order.** `s` replaces your order with a suggestion. To design your own, move a test or
   a whole suite with `[` and `]`, and leave it out or put it back with Space. Each suite's tests
   always stay together. `u` undoes the last change.
2. **Export it** with `e`, and run the tests in that file, in that order.
3. **Enter the result** with `r`, and then `p` if the target passed, `f` if it failed, or `x` to set
   the run aside. That moves the file to the subfolder for your answer.

**Suggestions.** If any order that you could export divides the explanations, the suggestion does.
Its smaller side is at least half that of the most even order, and it runs no needless test. Once no
order divides them, `s` suggests the first of these checks that hasn't passed or failed yet:

1. The spoiler and then the target should fail. This applies if any explanation is left.
2. The spoiler, its cleaner and the target should pass. This applies if just one explanation is
   left, it has a cleaner, and that order keeps suites together.
3. The target alone should pass. If it fails, you're told that it needs no spoiler.

There's no suggestion if the checks are all done, or if the same order has both passed and failed.

**Hunches.** If you think that a test spoils, or that it cleans up, select it and press `b`, for
"before". It becomes the last test to run before the target, and is put back if it was left out. A
test from another suite brings its suite with it, and the target then runs first in its own. Nothing
moves further than it has to.

**Corrections.** In the list of runs, `r` asks about the selected run, whatever its status. If it's
already filed, the question is titled "Correct a result", and warns you first.

**Refused answers.** If the run's file or `target.txt` has changed since it was loaded, your answer
isn't filed. You're told which has changed, and are asked again.

## Suites

A test's suite is guessed to be its name up to the last `::`. If it has none, then ` > `, `#`, `.`
and `/` are tried in turn. Anything in brackets or parentheses is skipped, so `shop.Cart.add[1.5]` is
in `shop.Cart`. Tests whose names have none of these make up one suite, "(no suite)".

If the guess is wrong, as it is for Go's `TestCart/v1.5`, write the separator as the one line of
`separator.txt`. Spaces count, but line endings and empty lines don't. A test's suite is then its
name up to the *first* separator. Brackets mean nothing, and no other separator is tried. Tests whose
names lack it, or begin with it, are listed together under "(no suite)". The folder doesn't load if
the file can't be read, if it hasn't exactly one separator, or if no test's name has that separator.

Suites don't nest. With pytest, the guess keeps each class together, while the separator `::` keeps
each file together.

## Limits

- Every line of a run that isn't blank is a test, even `# seed 41`.
- Names must match exactly, so two that only look alike are two tests.
- A suite comes from the start of a name, so `test_add (shop.CartTest)` has to be rewritten to have
  one.
- Only the four subfolders are read, spelled just so. Every file in them is a run, even
  `monday.txt.bak`, except hidden files and editors' backups. A backup's name ends with `~`, or both
  begins and ends with `#`.
- If a run or one of those subfolders is a symbolic link, the folder doesn't load until you put a
  copy in its place. Links are followed for the case's own folder, and for `target.txt` and
  `separator.txt` if they lead to a file inside it.
- Time and memory grow with the square of the number of tests. With 10,000 tests and 100 runs, it
  loads in a fraction of a second and uses about 130 MB, and a suggestion takes under 0.2 seconds.
  50,000 tests take about 5 seconds and 2 GB. These figures were measured by hand.

## What's proved, and what's only tested

`stet prove` checks the middle column for every input, and `stet test --scripts` tries the last one
on examples. The proofs are about your files as they were last read, and cover no later change.

| Subject | Proved | Only tested |
|-|-|-|
| Your files | No run is overwritten or deleted. Only an export makes one, and only a result moves one. | A full or failing disk, a power cut or a second copy of the program loses no run. |
| Loading | The names in a file become its run's tests, in order. A run without the target just once is refused. No run or subfolder that's loaded was a link. | The right files are found and split into names, backups are ignored, and a sound folder loads. |
| Suites | With a separator, a suite is a name up to the first one. The separator changes no explanation. | Without one, the suite is guessed as described. |
| Explanations | Just those that no passed or failed run contradicts are kept. | |
| Counts | The total, the division, and each row's Fail and Pass are right. If the other runs are unchanged, a result for your order leaves as many as the division said. | An export reads back as your order, and the folder is loaded again after a result. |
| The verdict | It's true of your runs. It says that order alone can't explain the failure just when one order, up to the target, has both passed and failed. | It's worded correctly. |
| Orders | Every order keeps suites together, has the target, and runs no test twice. A move doesn't change which tests run, and leaving out moves none. | A move lands where it should, and undo and reloading keep your order. |
| Hunches | The selected test runs just before the target, and no other goes in or out. | Nothing moves further than it has to. |
| Suggestions | One divides the explanations if any order can, with no needless test, and is otherwise the next check. None has a result already. Asking uses no file. | It's as even as promised. After one failure of 600 tests in 40 suites, 22 runs are enough. |
| Exports | An export that succeeds saves your order's tests, one on each line. | Each export is numbered after the last, and none goes through a link. |
| Results | Only the run that you're asked about moves, to the subfolder for your answer, and only if it and `target.txt` were just read again and hadn't changed. | You're asked about the right run, warned of a correction, and told why an answer is refused. |
| The screen | Nothing about it is proved. | It draws the right words and numbers, each key does its job, the selected row stays in view, and nothing crashes, even with 10,000 tests. |
