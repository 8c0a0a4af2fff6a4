// What she should run next. Her own order plays no part in it.
import ./casebook { Casebook, Run, before_target, lead_up }
import ./dividing { can_be_told_apart, could_be_suggested, divides, runs_nothing_needless }
import ./explanations { Explanation }
import ./halving
import ./order

// In order of preference. A check confirms what's left once no order divides the explanations.
pub type Purpose = divide | check_spoiler | check_cleaner | check_target

// `tests` ends with the target.
pub data Experiment { purpose: Purpose, tests: List<Size> }

pub type Suggestion =
  | run(Experiment)
  | nothing_left
  // The same order has both passed and failed.
  | not_the_order

spec fn is_check(check: Experiment, book: Casebook) -> Bool {
  kept = book.explanations
  match check.purpose {
    :divide => false
    :check_spoiler => any one: Explanation {
      kept.has(one) and check.tests == [one.spoiler, book.target()]
    }
    :check_cleaner => kept.listed() is [one]
      and one.cleaner is some(cleaner)
      and check.tests == [one.spoiler, cleaner, book.target()]
      and order.keeps_suites_together(check.tests, book.suite_of)
    :check_target => check.tests == [book.target()]
  }
}

spec fn is_recorded(tests: [Size], book: Casebook) -> Bool {
  any run in book.runs {
    run.status is :passed | :failed
      and lead_up(run.tests, book.target()) == lead_up(tests, book.target())
  }
}

pub fn of(book: Casebook) -> Suggestion {
  claim (result is :not_the_order) == (book.conflict is not none)
  claim (result is :run(Experiment { purpose: :divide, .. })) == can_be_told_apart(book)
  claim if result is :run(Experiment { purpose: :divide, tests }) {
    divides(tests, book) and runs_nothing_needless(tests, book)
  }

  claim if result is :run(experiment) {
    could_be_suggested(experiment.tests, book) and not is_recorded(experiment.tests, book)
  }

  // Otherwise it's a check, and no check that's still to be run comes before it.
  claim if result is :run(experiment) {
    experiment.purpose is :divide or is_check(experiment, book)
  }

  claim every check: Experiment {
    if book.conflict is none and is_check(check, book) and not is_recorded(check.tests, book) {
      result is :run(experiment) and Int(experiment.purpose) <= Int(check.purpose)
    }
  }

  if book.conflict is not none { return :not_the_order }
  if halving.even_order(book) is some(tests) { return :run(Experiment { purpose: :divide, tests }) }

  for check in checks(book) {
    if not has_result(check.tests, book) { return :run(check) }
  }

  :nothing_left
}

// The checks that apply, in turn. With no order to divide them, the explanations have one spoiler.
fn checks(book: Casebook) -> List<Experiment> {
  proved require not can_be_told_apart(book)
  claim every check: Experiment { result.has(check) == is_check(check, book) }
  claim every second in 0..result.size {
    every first in 0..second { Int(result[first].purpose) < Int(result[second].purpose) }
  }

  claim every check in result {
    check.purpose is not :divide and could_be_suggested(check.tests, book)
  }

  target = book.target()
  var found = List<Experiment>()
  if book.explanations.get(0) is some(first) {
    proof dividing.undivided_have_one_spoiler(book, first)
    found.push(Experiment { purpose: :check_spoiler, tests: [first.spoiler, target] })
    if book.explanations.count() == 1
        and first.cleaner is some(cleaner)
        and dividing.fits_between(book, first.spoiler, cleaner) {
      found.push(Experiment { purpose: :check_cleaner, tests: [first.spoiler, cleaner, target] })
    }
  }

  found.push(Experiment { purpose: :check_target, tests: [target] })
  found
}

fn has_result(tests: [Size], book: Casebook) -> Bool {
  claim result == is_recorded(tests, book)

  book.runs.any(run => run.status.outcome is not none and has_order(run, tests, book.target()))
}

fn has_order(run: Run, tests: [Size], target: Size) -> Bool {
  before_target(run.tests, target) == before_target(tests, target)
}

pub fn Suggestion.describe(self, book: Casebook) -> Text {
  match self {
    :run(experiment) => experiment.describe(book)
    :nothing_left => "Nothing is left to try."
    :not_the_order => "No suggestion: order alone can't explain the failure."
  }
}

fn Experiment.describe(self, book: Casebook) -> Text {
  var text: Text = match @purpose {
    :divide =>
      "Suggested an order of {@tests.size.with_noun("test")} that divides the explanations."
    :check_spoiler => "Suggested a check: the spoiler alone should make the target fail."
    :check_cleaner => "Suggested a check: the cleaner should make the target pass."
    :check_target => "Suggested a check: the target alone should pass."
  }

  waiting = book.runs.last_where(run => {
    run.status is :waiting and has_order(run, @tests, book.target())
  })

  if waiting is some(run) { text.add(" {run.name} is already waiting with this order.") }
  text
}
