// The order that the researcher is designing. Tests and suites are both numbered from 0.
import bitset { BitSet }

// A line of the list: a suite's heading, or a test.
pub type Item = suite(Size) | test(Size)

pub type Move = up | down | to_top | to_bottom

// The suites run in the order of `suites`, and the tests of suite s in the order of `members[s]`,
// so there's no way to write down an order that splits a suite. `suite_of` has each test's suite.
pub type Order {
  pub readonly suite_of: List<Size>,
  pub readonly target: Size,
  suites: List<Size>,
  members: List<List<Size>>,
  left_out: BitSet,
}
  claim @target < @suite_of.size and not @left_out.has(@target)
  claim lists_all_below(@suites, @members.size)
  claim lists_each_test(@members, @suite_of)

spec fn has_no_repeats(numbers: [Size]) -> Bool {
  every first in 0..numbers.size {
    every second in 0..first { numbers[first] != numbers[second] }
  }
}

spec fn lists_all_below(numbers: [Size], count: Int) -> Bool {
  has_no_repeats(numbers) and every number: Size { numbers.has(number) == (number < count) }
}

// Every test is listed once, under its own suite.
spec fn lists_each_test(members: [List<Size>], suite_of: [Size]) -> Bool {
  (every suite in suite_of { suite < members.size })
    and every suite, tests in members { lists_suite(tests, suite, suite_of) }
}

spec fn lists_suite(tests: [Size], suite: Int, suite_of: [Size]) -> Bool {
  has_no_repeats(tests) and every test: Size {
    tests.has(test) == (test < suite_of.size and suite_of[test] == suite)
  }
}

// Whatever runs between two tests of one suite is in that suite too.
pub spec fn keeps_suites_together(tests: [Size], suite_of: [Size]) -> Bool {
  (every test in tests { test < suite_of.size }) and every last in 0..tests.size {
    every middle in 0..last {
      every first in 0..middle {
        if suite_of[tests[first]] == suite_of[tests[last]] {
          suite_of[tests[middle]] == suite_of[tests[last]]
        }
      }
    }
  }
}

// Follows `run` as closely as the suites allow: a suite goes where its first test ran. Tests that
// aren't in the run are left out, and listed after those that are.
pub fn Order.like(run: [Size], suite_of: [Size], suite_count: Size, target: Size) -> Order {
  require run.has(target), every test in run { test < suite_of.size }
  require every suite in suite_of { suite < suite_count }

  var left_out = BitSet.new().complement(suite_of.size)
  var test_ranks = List.filled(suite_of.size, run.size)
  var suite_ranks = List.filled(suite_count, run.size)
  for at, test in reverse run {
    left_out.remove(test)
    test_ranks[test] = at
    suite_ranks[suite_of[test]] = at
  }

  left_out.remove(target)
  members = grouped(by_rank(test_ranks), suite_of, suite_count)
  Order { suite_of, target, suites: by_rank(suite_ranks), members, left_out }
}

// Returns the positions in `ranks`, the one with the lowest rank first.
fn by_rank(ranks: [Int]) -> List<Size> {
  claim lists_all_below(result, ranks.size)

  List.filled_by(ranks.size, at => Size(at)).sorted_by(at => ranks[at])
}

fn grouped(tests: [Size], suite_of: [Size], suite_count: Size) -> List<List<Size>> {
  proved require lists_all_below(tests, suite_of.size)
  proved require every suite in suite_of { suite < suite_count }
  claim result.size == suite_count and lists_each_test(result, suite_of)

  var members = List.filled(suite_count, List<Size>())
  for done, test in tests {
    invariant every suite, listed in members {
      has_no_repeats(listed) and every other: Size {
        listed.has(other) == (tests[..done].has(other) and suite_of[other] == suite)
      }
    }

    members[suite_of[test]].push(test)
  }

  members
}

pub fn Order.includes(self, test: Size) -> Bool { not @left_out.has(test) }

// The tests to run, in order.
pub fn Order.tests(self) -> List<Size> {
  claim keeps_suites_together(result, @suite_of)
  claim has_no_repeats(result) and result.has(@target)
  claim every test in 0..@suite_of.size { result.has(test) == @includes(test) }

  var tests = List<Size>()
  for done, suite in @suites {
    invariant every test in 0..@suite_of.size {
      tests.has(test) == (@includes(test) and @suites[..done].has(@suite_of[test]))
    }

    included = @included_in(suite)
    proof suite_can_follow(tests, included, suite, @suite_of)
    tests.extend(included)
  }

  tests
}

fn Order.included_in(self, suite: Size) -> List<Size> {
  proved require suite < @members.size
  claim has_no_repeats(result)
  claim every test: Size {
    result.has(test) == (@members[suite].has(test) and @includes(test))
  }

  @members[suite].filter(test => @includes(test))
}

proof fn suite_can_follow(tests: [Size], added: [Size], suite: Size, suite_of: [Size]) {
  require keeps_suites_together(tests, suite_of), has_no_repeats(tests), has_no_repeats(added)
  require every test in tests { suite_of[test] != suite }
  require every test in added { test < suite_of.size and suite_of[test] == suite }
  claim keeps_suites_together(tests + added, suite_of) and has_no_repeats(tests + added)
}

// Every suite, each followed by all of its tests.
pub fn Order.items(self) -> List<Item> {
  var items = List<Item>()
  for suite in @suites {
    items.push(:suite(suite))
    for test in @members[suite] { items.push(:test(test)) }
  }

  items
}

// Moves a test within its suite, or a suite among the others.
pub fn Order.move(edit self, item: Item, move: Move) {
  claim identical(@left_out, old @left_out) and @suite_of == old @suite_of

  match item {
    :suite(suite) => move_within(edit @suites, suite, move)
    :test(test) => move_within(edit @members[@suite_of[test]], test, move)
  }
}

fn move_within(edit numbers: List<Size>, number: Size, move: Move) {
  proved require has_no_repeats(numbers)
  claim has_no_repeats(numbers)
  claim every other: Size { numbers.has(other) == (old numbers).has(other) }

  from = numbers.find(number) else panic("every suite and test is listed")
  to = match move {
    :up => max(from - 1, 0)
    :down => min(from + 1, numbers.size - 1)
    :to_top => 0
    :to_bottom => numbers.size - 1
  }

  _ = numbers.remove(from)
  numbers.insert(to, number)
}

// Leaves a test out or puts it back. For a suite, it leaves all of its tests out, or puts them all
// back if none is in. The target always stays in.
pub fn Order.toggle(edit self, item: Item) {
  tests: List<Size> = match item {
    :suite(suite) => @members[suite]
    :test(test) => [test]
  }

  is_any_in = tests.any(test => test != @target and @includes(test))
  var left_out = copy @left_out
  for test in tests {
    if is_any_in { left_out.add(test) } else { left_out.remove(test) }
  }

  left_out.remove(@target)
  @left_out = left_out
}
