// A slow, plain model for other tests to compare with. It calls nothing of the program's.
import ./explanations { Evidence, Explanation, Outcome }

// With so few tests, generated runs often overlap.
pub const test_count = 4
pub type FewTests = Size where it < test_count

// Runs the tests one by one on a state that's either clean or spoiled.
pub fn play(truth: Explanation, earlier: [Size]) -> Outcome {
  var is_spoiled = false
  for test in earlier {
    if test == truth.spoiler { is_spoiled = true }
    if truth.cleaner == test { is_spoiled = false }
  }

  if is_spoiled { :failed } else { :passed }
}

pub fn every_explanation(count: Size) -> List<Explanation> {
  var all = List<Explanation>()
  for spoiler in 0..count {
    all.push(Explanation { spoiler, cleaner: none })
    for cleaner in 0..count {
      if cleaner != spoiler { all.push(Explanation { spoiler, cleaner }) }
    }
  }

  all
}

pub fn survivors(count: Size, runs: [Evidence]) -> List<Explanation> {
  every_explanation(count).filter(explanation => {
    runs.all(run => play(explanation, run.earlier) == run.outcome)
  })
}

// `suites` has the suite of each test in an order.
pub fn is_together<T: Key + Copy>(take suites: List<T>) -> Bool {
  suites.dedup()
  suites.size == Set.of(suites).size
}

// Every order of the tests in `start`, with any of the tests below `count` put anywhere among them.
pub fn every_order(start: [Size], count: Size) -> List<List<Size>> {
  var orders: List<List<Size>> = [start]
  for test in 0..count {
    for shorter in copy orders {
      for at in 0..=shorter.size { orders.push(shorter[..at] + [test] + shorter[at..]) }
    }
  }

  orders
}

// A case. The target is the last test in `suite_of`, and `kept` is what the runs leave.
pub data Case { suite_of: List<Size>, runs: List<Evidence>, kept: List<Explanation> }

pub fn Case.new(suite_of: [Size], runs: [Evidence]) -> Case {
  Case { suite_of, runs, kept: survivors(suite_of.size - 1, runs) }
}

// Whether she could export this order, and it ends with the target.
pub fn Case.allows(self, tests: [Size]) -> Bool {
  tests.last() == @suite_of.size - 1
    and Set.of(tests).size == tests.size
    and is_together(tests.map(test => @suite_of[test]))
}

// Every order that it allows. Tests after the target would change no prediction.
pub fn Case.orders(self) -> List<List<Size>> {
  target = @suite_of.size - 1
  every_order([], target).map(earlier => earlier + [target]).filter(tests => @allows(tests))
}

// This and the rest take an order that ends with the target.
pub fn Case.predictions(self, tests: [Size]) -> List<Outcome> {
  @kept.map(explanation => play(explanation, tests[..tests.size - 1]))
}

pub fn Case.smaller_side(self, tests: [Size]) -> Int {
  failing = @predictions(tests).count(outcome => outcome is :failed)
  min(failing, @kept.size - failing)
}

pub fn Case.best_smaller_side(self) -> Int {
  @orders().map(tests => @smaller_side(tests)).max() else panic("the target can run alone")
}

pub fn Case.needs_every_test(self, tests: [Size]) -> Bool {
  tests[..tests.size - 1].all(left_out => {
    @predictions(tests.filter(test => test != left_out)) != @predictions(tests)
  })
}

// The first check that applies and has no result, with its number in the list of three.
pub fn Case.next_check(self) -> (Int, List<Size>)? {
  target = @suite_of.size - 1
  var checks = List<(Int, List<Size>)>()
  for one in @kept { checks.push((1, [one.spoiler, target])) }
  if @kept is [one] and one.cleaner is some(cleaner) {
    checks.push((2, [one.spoiler, cleaner, target]))
  }

  checks.push((3, [target]))
  checks.first_where(((_, tests)) => @allows(tests) and not @has_result(tests))
}

pub fn Case.has_result(self, tests: [Size]) -> Bool {
  @runs.any(run => run.earlier == tests[..tests.size - 1])
}

pub fn Case.has_conflict(self) -> Bool {
  @runs.any(
    one => @runs.any(other => one.earlier == other.earlier and one.outcome != other.outcome)
  )
}
