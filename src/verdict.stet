// What the runs so far amount to.
import ./casebook { Casebook, Run, is_conflict_in, lead_up }
import ./dividing { can_be_told_apart, differ_only_on_cleaner }
import ./explanations { Explanation }
import ./shorten

pub type Verdict =
  // The runs at these positions have the same order and different results.
  | not_the_order(Size, Size)
  // The run at this position is the first in which the target failed with nothing before it.
  | needs_no_spoiler(Size)
  // Neither of those, but every explanation is contradicted.
  | unexplained
  | never_failed
  | several_suspects(count: Size)
  // Every explanation blames this test, and they differ only on the cleaner.
  | cleaner_unknown(spoiler: Size)
  // The same, but no order that keeps suites together would tell them apart.
  | cleaner_out_of_reach(spoiler: Size)
  | solved(Explanation)

// What each verdict tells her. Only one of them can be true of a casebook.
spec fn Verdict.is_true_of(self, book: Casebook) -> Bool {
  kept = book.explanations
  is_consistent = is_conflict_in(none, book.runs, book.tests.size - 1)
  has_failed = any run in book.runs { run.status is :failed }
  first_alone = book.runs.find_where(run => has_failed_alone(run, book.tests.size - 1))
  needs_cause = is_consistent and has_failed and first_alone is none
  match self {
    :not_the_order(first, second) => is_conflict_in((first, second), book.runs, book.tests.size - 1)
    :needs_no_spoiler(at) => is_consistent and first_alone == at
    :never_failed => is_consistent and not has_failed
    :unexplained => needs_cause and kept.listed().size == 0
    :several_suspects(count) =>
      needs_cause and count > 1 and count == kept.blame.count(blame => blame > 0)
    :cleaner_unknown(spoiler) =>
      needs_cause and differ_only_on_cleaner(kept, spoiler) and can_be_told_apart(book)
    :cleaner_out_of_reach(spoiler) =>
      needs_cause and differ_only_on_cleaner(kept, spoiler) and not can_be_told_apart(book)
    :solved(explanation) => needs_cause and kept.listed() == [explanation]
  }
}

spec fn has_failed_alone(run: Run, target: Int) -> Bool {
  run.status is :failed and lead_up(run.tests, target).size == 0
}

pub fn of(book: Casebook) -> Verdict {
  claim (result is :not_the_order(_, _)) == (book.conflict is not none)
  claim result.is_true_of(book)

  if book.conflict is some((first, second)) { return :not_the_order(first, second) }
  if not book.runs.any(run => run.status is :failed) { return :never_failed }

  alone = book.runs.find_where(run => {
    run.status is :failed and casebook.before_target(run.tests, book.target()).is_empty()
  })

  if alone is some(at) { return :needs_no_spoiler(at) }

  first = book.explanations.get(0) else return :unexplained
  suspect_count = book.explanations.suspect_count()
  if suspect_count > 1 { return :several_suspects(suspect_count) }
  if book.explanations.count() == 1 { return :solved(first) }

  proof dividing.one_suspect_has_all_the_blame(book.explanations, first)
  if dividing.cleaner_to_try(book, first.spoiler) is not none {
    :cleaner_unknown(first.spoiler)
  } else {
    :cleaner_out_of_reach(first.spoiler)
  }
}

pub fn Verdict.describe(self, book: Casebook, name_bytes: Size = shorten.max_name_bytes) -> Text {
  match self {
    :not_the_order(first, second) => {
      (one, other) = (book.runs[first], book.runs[second])
      extent = if one.tests == other.tests { "" } else { " up to the target" }
      both = [one, other].map(run => "{shorten.name(run.name, name_bytes)} {run.status.label}")
      "Order alone can't explain the failure: {both.join(" and ")} with the same order{extent}."
    }
    :needs_no_spoiler(at) => {
      target = shorten.name(book.target_name(), name_bytes)
      run = shorten.name(book.runs[at].name, name_bytes)
      "{target} failed in {run} with nothing before it, so it needs no spoiler to fail."
    }
    :unexplained => "No one spoiler with at most one cleaner fits all of these runs. More tests may be involved, or a result may be wrong."
    :never_failed => "No recorded run has failed yet, so there may be nothing to explain."
    :several_suspects(count) => "{count.with_commas()} tests could be the spoiler."
    :cleaner_unknown(test) => {
      spoiler = shorten.name(book.tests[test], name_bytes)
      "Every explanation blames {spoiler}. They differ on what cleans up."
    }
    :cleaner_out_of_reach(test) => {
      spoiler = shorten.name(book.tests[test], name_bytes)
      "Every explanation blames {spoiler}. No order that keeps suites together can tell them apart."
    }
    :solved(explanation) => {
      spoiler = shorten.name(book.tests[explanation.spoiler], name_bytes)
      cleaner = if explanation.cleaner is some(test) {
        shorten.name(book.tests[test], name_bytes)
      } else {
        "no test"
      }

      "One explanation is left: {spoiler} spoils, and {cleaner} cleans up."
    }
  }
}
