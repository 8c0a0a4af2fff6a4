// What she should run next. Her own order plays no part in it.
import ./casebook { Casebook, Run, before_target }
import ./dividing
import ./halving

// A check confirms what's left once no order divides the explanations.
pub type Purpose = divide | check_spoiler | check_cleaner | check_target

// `tests` ends with the target.
pub data Experiment { purpose: Purpose, tests: List<Size> }

pub type Suggestion =
  | run(Experiment)
  | nothing_left
  // The same order has both passed and failed.
  | not_the_order

pub fn of(book: Casebook) -> Suggestion {
  if book.conflict is not none { return :not_the_order }
  if halving.even_order(book) is some(tests) { return :run(Experiment { purpose: :divide, tests }) }

  for check in checks(book) {
    if not has_result(check.tests, book) { return :run(check) }
  }

  :nothing_left
}

// The checks that apply, in turn. With no order to divide them, the explanations have one spoiler.
fn checks(book: Casebook) -> List<Experiment> {
  target = book.target()
  var found = List<Experiment>()
  if book.explanations.get(0) is some(first) {
    found.push(Experiment { purpose: :check_spoiler, tests: [first.spoiler, target] })
    if book.explanations.count() == 1
        and first.cleaner is some(cleaner)
        and dividing.fits_between(book, first.spoiler, cleaner) {
      found.push(Experiment { purpose: :check_cleaner, tests: [first.spoiler, cleaner, target] })
    }
  }

  found.push(Experiment { purpose: :check_target, tests: [target] })
  found
}

fn has_result(tests: [Size], book: Casebook) -> Bool {
  book.runs.any(run => run.status.outcome is not none and has_order(run, tests, book.target()))
}

fn has_order(run: Run, tests: [Size], target: Size) -> Bool {
  before_target(run.tests, target) == before_target(tests, target)
}

pub fn Suggestion.describe(self, book: Casebook) -> Text {
  match self {
    :run(experiment) => experiment.describe(book)
    :nothing_left => "Nothing is left to try."
    :not_the_order => "No suggestion: order alone can't explain the failure."
  }
}

fn Experiment.describe(self, book: Casebook) -> Text {
  var text: Text = match @purpose {
    :divide =>
      "Suggested an order of {@tests.size.with_noun("test")} that divides the explanations."
    :check_spoiler => "Suggested a check: the spoiler alone should make the target fail."
    :check_cleaner => "Suggested a check: the cleaner should make the target pass."
    :check_target => "Suggested a check: the target alone should pass."
  }

  waiting = book.runs.last_where(run => {
    run.status is :waiting and has_order(run, @tests, book.target())
  })

  if waiting is some(run) { text.add(" {run.name} is already waiting with this order.") }
  text
}
