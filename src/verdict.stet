// What the runs so far amount to.
import ./casebook { Casebook }
import ./explanations { Explanation }

pub type Verdict =
  // The runs at these positions have the same order and different results.
  | not_the_order(Size, Size)
  // No runs conflict, but every explanation is contradicted.
  | unexplained
  | never_failed
  | several_suspects(count: Size)
  // Every explanation blames this test, and they differ only on the cleaner.
  | cleaner_unknown(spoiler: Size)
  // The same, but no order that keeps suites together would tell them apart.
  | cleaner_out_of_reach(spoiler: Size)
  | solved(Explanation)

pub fn of(book: Casebook) -> Verdict {
  claim (result is :not_the_order(_, _)) == (book.conflict is not none)

  if book.conflict is some((first, second)) { return :not_the_order(first, second) }
  if not book.runs.any(run => run.status is :failed) { return :never_failed }

  first = book.explanations.get(0) else return :unexplained
  suspect_count = book.explanations.blame.count(blame => blame > 0)
  if suspect_count > 1 { return :several_suspects(suspect_count) }
  if book.explanations.count() == 1 { return :solved(first) }

  if has_cleaner_to_try(book, first.spoiler) {
    :cleaner_unknown(first.spoiler)
  } else {
    :cleaner_out_of_reach(first.spoiler)
  }
}

// A cleaner is tried by running it between the spoiler and the target. If those two share a suite,
// only a test of that suite can go there.
fn has_cleaner_to_try(book: Casebook, spoiler: Size) -> Bool {
  home = book.suite_of[book.target()]
  for cleaner, suite in book.suite_of {
    fits_between = book.suite_of[spoiler] != home or suite == home
    if fits_between and book.explanations.has(Explanation { spoiler, cleaner }) { return true }
  }

  false
}

pub fn Verdict.describe(self, book: Casebook) -> Text {
  match self {
    :not_the_order(first, second) => {
      (one, other) = (book.runs[first], book.runs[second])
      extent = if one.tests == other.tests { "" } else { " up to the target" }
      "Order alone can't explain the failure: {one.name} {one.status.label} and {other.name} {other.status.label} with the same order{extent}."
    }
    :unexplained => "No one spoiler with at most one cleaner fits all of these runs. More tests may be involved, or a result may be wrong."
    :never_failed => "No recorded run has failed yet, so there may be nothing to explain."
    :several_suspects(count) => "{count.with_commas()} tests could be the spoiler."
    :cleaner_unknown(spoiler) =>
      "Every explanation blames {book.tests[spoiler]}. They differ on what cleans up."
    :cleaner_out_of_reach(spoiler) => "Every explanation blames {book.tests[spoiler]}. No order that keeps suites together can tell them apart."
    :solved(explanation) => {
      cleaner = if explanation.cleaner is some(test) { book.tests[test] } else { "no test" }
      "One explanation is left: {book.tests[explanation.spoiler]} spoils, and {cleaner} cleans up."
    }
  }
}
