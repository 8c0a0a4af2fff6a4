import random
import ./casebook { Status }
import ./model
import ./samples { book_of, spelled }

// The suggested order, if there is one, and then the notice.
fn said(runs: [(Status, Str)]) -> Text {
  book = book_of(runs)
  suggestion = of(book)
  words = suggestion.describe(book)
  if suggestion is :run(experiment) { "{spelled(experiment.tests, book)}. {words}" } else { words }
}

test "the cleaner isn't checked while several explanations are left" {
  expect said([(:failed, "pay::tax pay::total a b"), (:passed, "pay::tax a b pay::total")])
    == "pay::total. Suggested a check: the target alone should pass."
}

test "a result counts up to the target, and only if the run passed or failed" {
  failure: (Status, Str) = (:failed, "a pay::total")
  expect said([failure, (:failed, "a b pay::total"), (:passed, "pay::total b a")])
    == "Nothing is left to try."
  expect said([failure, (:set_aside, "pay::total")])
    == "pay::total. Suggested a check: the target alone should pass."
}

test "the notice names the last waiting run that has the order up to the target" {
  expect said([
    (:waiting, "a b pay::total"),
    (:failed, "a pay::total"),
    (:waiting, "a b pay::total c"),
    (:waiting, "b a pay::total"),
    (:set_aside, "a b pay::total"),
    (:failed, "a c pay::total"),
  ])
    == "a b pay::total. Suggested an order of 3 tests that divides the explanations. run-3 is already waiting with this order."
}

test "there's a suggestion before any run has failed" {
  expect said([(:passed, "pay::total a")])
    == "a pay::total. Suggested a check: the spoiler alone should make the target fail."
}

test "it divides, checks or stops just as the model does" (seed: u32) {
  var rng = random.new(seed)
  for _ in 0..10 {
    book = samples.random_book(edit rng, 1 + rng.below(4))
    case = samples.modeled(book)
    suggestion = of(book)
    if case.has_conflict() {
      expect suggestion == :not_the_order
    } else if case.best_smaller_side() > 0 {
      expect suggestion is :run(Experiment { purpose: :divide, tests })
        and case.allows(tests)
        and case.smaller_side(tests) > 0
        and not case.has_result(tests)
    } else if case.next_check() is some((number, tests)) {
      purposes: List<Purpose> = [:check_spoiler, :check_cleaner, :check_target]
      expect suggestion == :run(Experiment { purpose: purposes[number - 1], tests })
    } else {
      expect suggestion == :nothing_left
    }
  }
}

test "waiting and set-aside runs, and the runs' names, change no suggestion" (seed: u32) {
  var rng = random.new(seed)
  book = samples.random_book(edit rng, 1 + rng.below(12))
  var runs = book.runs.map(run => (run.status, spelled(run.tests, book)))
  if of(book) is :run(experiment) {
    runs.push((each(Status.waiting, :set_aside), spelled(experiment.tests, book)))
  }

  rng.shuffle(edit runs)
  expect of(book_of(runs.map(run => (run.0, run.1[..])))) == of(book)
}

// slow/every_truth.stet tries all of the explanations.
test "600 tests take at most 22 results" {
  set_time_limit(120s)
  named = List.filled_by(599, at => "{if at < 585 { "suite_{at / 15}" } else { "pay" }}::test_{at}")
  var runs: List<(Status, Text)> = [(:failed, "{named.join(" ")} {samples.target}")]
  var book = book_of([(:failed, runs[0].1)])
  expect book.explanations.count() == 179_700

  truth = book.explanations.get(each(0, 1, 77_777, 179_699)) else panic("it's in range")
  while of(book) is :run(Experiment { purpose: :divide, tests }) {
    has_failed = model.play(truth, tests[..tests.size - 1]) is :failed
    runs.push((if has_failed { :failed } else { :passed }, spelled(tests, book)))
    book = book_of(runs.map(run => (run.0, run.1[..])))
    expect runs.size <= 1 + 22 and book.explanations.has(truth)
  }
}
