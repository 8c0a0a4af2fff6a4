import random
import ./model { FewTests }

fn failed(earlier: [Size]) -> Evidence { Evidence { earlier, outcome: :failed } }
fn passed(earlier: [Size]) -> Evidence { Evidence { earlier, outcome: :passed } }

// Returns the spoiler and the cleaner of each explanation that fits.
fn fitting(count: Size, runs: [Evidence]) -> List<(Size, Size?)> {
  kept = Explanations.fitting(count, runs)
  model.every_explanation(count).filter(one => kept.has(one)).map(one => (one.spoiler, one.cleaner))
}

test "with no runs, every explanation is kept" {
  expect fitting(2, []) == [(0, none), (0, 1), (1, none), (1, 0)]
  expect fitting(0, []).is_empty()
}

test "a failure clears the tests that didn't run, and rules out the cleaners that did no good" {
  expect fitting(3, [failed([0, 1])]) == [(0, none), (0, 2), (1, none), (1, 0), (1, 2)]
}

test "a pass after the spoiler needs a cleaner in between" {
  expect fitting(3, [failed([0]), passed([2, 0, 1])]) == [(0, 1)]
}

test "a spoiler that runs again after its cleaner spoils again" {
  expect fitting(2, [passed([0, 1]), failed([0, 1, 0])]) == [(0, 1)]
}

test "nothing explains a failure with no test before it" {
  expect fitting(3, [failed([])]).is_empty()
}

type DrawnRuns = List<(List<FewTests>, Outcome)> where it.size <= 6

fn widen(tests: [FewTests]) -> List<Size> { tests.map(test => Size(test)) }

fn evidence(drawn: DrawnRuns) -> List<Evidence> {
  drawn.map(((earlier, outcome)) => Evidence { earlier: widen(earlier), outcome })
}

fn expect_as_modeled(count: Size, runs: [Evidence], next: [Size]) {
  kept = Explanations.fitting(count, runs)
  expected = model.survivors(count, runs)
  expect kept.count() == expected.size and kept.get(expected.size) is none
  for number, explanation in expected {
    expect kept.get(number) == explanation
    expect explanation.predict(next) == model.play(explanation, next)
  }

  // The division is what each result would leave.
  division = kept.divide(next)
  after_failure = model.survivors(count, runs + [failed(next)])
  after_pass = model.survivors(count, runs + [passed(next)])
  expect division.total == Tally { failing: after_failure.size, passing: after_pass.size }
  for test in 0..count {
    expect kept.first_blaming(test) == expected.count(one => one.spoiler < test)
    expect division.by_spoiler[test].failing == after_failure.count(one => one.spoiler == test)
    expect division.by_spoiler[test].passing == after_pass.count(one => one.spoiler == test)
  }
}

test "it keeps, lists and divides just what the model does" (
  drawn: DrawnRuns,
  next: List<FewTests>,
) {
  runs = evidence(drawn)
  for used in 0..=runs.size {
    expect_as_modeled(model.test_count, runs[..used], widen(next))
  }
}

test "the true explanation survives, among more tests than one word has bits" {
  count = 70
  truth = Explanation { spoiler: each(0, 63, 64), cleaner: each(none, 1, 69) }
  var rng = random.new(7), runs = List<Evidence>()
  for _ in 0..5 {
    var order = List.filled_by(count, test => Size(test))
    rng.shuffle(edit order)
    earlier = order[..rng.below(count)]
    expect_as_modeled(count, runs, earlier)
    runs.push(Evidence { earlier, outcome: model.play(truth, earlier) })
    expect Explanations.fitting(count, runs).has(truth)
  }
}

test "leaving out needless tests changes no prediction, and leaving out any more does" {
  runs = [failed([0, 1, 2]), passed([0, 1, 2, 3]), failed([2, 1])].first_items(each(0..=3))
  case = model.Case.new([0, 0, 0, 0, 0], runs)
  kept = Explanations.fitting(4, runs)
  for tests in case.orders() {
    needed = kept.without_needless(tests[..tests.size - 1]) + [4]
    expect case.predictions(needed) == case.predictions(tests) and case.needs_every_test(needed)
  }
}
