// The order that the researcher is designing. Tests and suites are both numbered from 0.
import bitset { BitSet }
import ./lists { has_no_repeats }

// A line of the list: a suite's heading, or a test.
pub type Item = suite(Size) | test(Size)

pub type Move = up | down | to_top | to_bottom

// The suites run in the order of `suites`, and the tests of suite s in the order of `members[s]`,
// so there's no way to write down an order that splits a suite. `suite_of` has each test's suite.
pub type Order {
  pub readonly suite_of: List<Size>,
  pub readonly target: Size,
  suites: List<Size>,
  members: List<List<Size>>,
  left_out: BitSet,
}
  claim @target < @suite_of.size and not @left_out.has(@target)
  claim lists_all_below(@suites, @members.size)
  claim lists_each_test(@members, @suite_of)

spec fn lists_all_below(numbers: [Size], count: Int) -> Bool {
  has_no_repeats(numbers) and every number: Size { numbers.has(number) == (number < count) }
}

// Every test is listed once, under its own suite.
spec fn lists_each_test(members: [List<Size>], suite_of: [Size]) -> Bool {
  (every suite in suite_of { suite < members.size })
    and every suite, tests in members { lists_suite(tests, suite, suite_of) }
}

spec fn lists_suite(tests: [Size], suite: Int, suite_of: [Size]) -> Bool {
  has_no_repeats(tests) and every test: Size {
    tests.has(test) == (test < suite_of.size and suite_of[test] == suite)
  }
}

// Whatever runs between two tests of one suite is in that suite too.
pub spec fn keeps_suites_together(tests: [Size], suite_of: [Size]) -> Bool {
  (every test in tests { test < suite_of.size }) and every last in 0..tests.size {
    every middle in 0..last {
      every first in 0..middle {
        if suite_of[tests[first]] == suite_of[tests[last]] {
          suite_of[tests[middle]] == suite_of[tests[last]]
        }
      }
    }
  }
}

// Where a number first appears, or the list's size if it doesn't.
spec fn place(numbers: [Size], number: Int) -> Int {
  numbers.find_where(other => other == number) else numbers.size
}

// The same for a suite's first test.
spec fn suite_place(tests: [Size], suite: Int, suite_of: [Size]) -> Int {
  tests.find_where(test => test < suite_of.size and suite_of[test] == suite) else tests.size
}

// Whether one test is listed above another, even if either is left out.
pub spec fn Order.precedes(self, first: Size, second: Size) -> Bool {
  if first >= @suite_of.size or second >= @suite_of.size { return false }
  suite = @suite_of[first]
  if suite == @suite_of[second] {
    place(@members[suite], first) < place(@members[suite], second)
  } else {
    place(@suites, suite) < place(@suites, @suite_of[second])
  }
}

// These are just the tests that aren't left out, as they're listed.
pub spec fn Order.runs_as(self, tests: [Size]) -> Bool {
  (every test: Size {
    tests.has(test) == (test < @suite_of.size and @includes(test))
  }) and @is_followed_by(tests)
}

spec fn Order.is_followed_by(self, tests: [Size]) -> Bool {
  every second in 0..tests.size {
    every first in 0..second { @precedes(tests[first], tests[second]) }
  }
}

// Follows `run` as closely as the suites allow: a suite goes where its first test ran. Tests that
// aren't in the run are left out, and listed after those that are.
pub fn Order.like(run: [Size], suite_of: [Size], suite_count: Size, target: Size) -> Order {
  require run.has(target), every test in run { test < suite_of.size }
  require every suite in suite_of { suite < suite_count }
  claim result.suite_of == suite_of and result.target == target
  claim every test in 0..suite_of.size { result.includes(test) == run.has(test) }
  claim every first, first_suite in suite_of {
    every second, second_suite in suite_of {
      if suite_place(run, first_suite, suite_of) < suite_place(run, second_suite, suite_of)
          or first_suite == second_suite and place(run, first) < place(run, second) {
        result.precedes(first, second)
      }
    }
  }

  var left_out = BitSet.new().complement(suite_of.size)
  var test_ranks = List.filled(suite_of.size, run.size)
  var suite_ranks = List.filled(suite_count, run.size)
  for at, test in reverse run {
    invariant every other in 0..suite_of.size { left_out.has(other) != run[at..].has(other) }
    invariant every other, rank in test_ranks {
      if place(run, other) >= at { rank == place(run, other) }
    }

    invariant every suite, rank in suite_ranks {
      if suite_place(run, suite, suite_of) >= at { rank == suite_place(run, suite, suite_of) }
    }

    left_out.remove(test)
    test_ranks[test] = at
    suite_ranks[suite_of[test]] = at
  }

  ranked(test_ranks, suite_ranks, suite_of, target, left_out)
}

// Lower ranks go first, both among the suites and within each.
fn ranked(
  test_ranks: [Int],
  suite_ranks: [Int],
  suite_of: [Size],
  target: Size,
  take left_out: BitSet,
) -> Order {
  proved require test_ranks.size == suite_of.size, target < suite_of.size, not left_out.has(target)
  proved require every suite in suite_of { suite < suite_ranks.size }
  claim result.suite_of == suite_of
    and result.target == target
    and identical(result.left_out, left_out)
  claim every first, first_suite in suite_of {
    every second, second_suite in suite_of {
      if suite_ranks[first_suite] < suite_ranks[second_suite]
          or first_suite == second_suite and test_ranks[first] < test_ranks[second] {
        result.precedes(first, second)
      }
    }
  }

  members = grouped(by_rank(test_ranks), suite_of, suite_ranks.size)
  Order { suite_of, target, suites: by_rank(suite_ranks), members, left_out }
}

// Returns the positions in `ranks`, the one with the lowest rank first.
fn by_rank(ranks: [Int]) -> List<Size> {
  claim lists_all_below(result, ranks.size)
  claim every first in 0..ranks.size {
    every second in 0..ranks.size {
      if ranks[first] < ranks[second] { place(result, first) < place(result, second) }
    }
  }

  List.filled_by(ranks.size, at => Size(at)).sorted_by(at => ranks[at])
}

spec fn keeps_order_of(part: [Size], whole: [Size]) -> Bool {
  every second in 0..part.size {
    every first in 0..second { place(whole, part[first]) < place(whole, part[second]) }
  }
}

fn grouped(tests: [Size], suite_of: [Size], suite_count: Size) -> List<List<Size>> {
  proved require lists_all_below(tests, suite_of.size)
  proved require every suite in suite_of { suite < suite_count }
  claim result.size == suite_count and lists_each_test(result, suite_of)
  claim every listed in result { keeps_order_of(listed, tests) }

  var members = List.filled(suite_count, List<Size>())
  for done, test in tests {
    invariant every suite, listed in members {
      has_no_repeats(listed) and every other: Size {
        listed.has(other) == (tests[..done].has(other) and suite_of[other] == suite)
      }
    }

    invariant every listed in members {
      keeps_order_of(listed, tests) and every other in listed { place(tests, other) < done }
    }

    prove place(tests, test) == done
    members[suite_of[test]].push(test)
  }

  members
}

pub fn Order.includes(self, test: Size) -> Bool { not @left_out.has(test) }

// The tests to run, in order.
pub fn Order.tests(self) -> List<Size> {
  claim keeps_suites_together(result, @suite_of)
  claim has_no_repeats(result) and result.has(@target)
  claim @runs_as(result)

  var tests = List<Size>()
  for done, suite in @suites {
    invariant every test in 0..@suite_of.size {
      tests.has(test) == (@includes(test) and @suites[..done].has(@suite_of[test]))
    }

    included = @included_in(suite)
    proof @suite_comes_next(tests, included, suite)

    // None of the earlier tests is in this suite, so adding it whole splits no suite.
    proof suite_can_follow(tests, included, suite, @suite_of)
    tests.extend(included)
  }

  tests
}

fn Order.included_in(self, suite: Size) -> List<Size> {
  proved require suite < @members.size
  claim has_no_repeats(result) and keeps_order_of(result, @members[suite])
  claim every test: Size {
    result.has(test) == (@members[suite].has(test) and @includes(test))
  }

  @members[suite].filter(test => @includes(test))
}

proof fn suite_can_follow(tests: [Size], added: [Size], suite: Size, suite_of: [Size]) {
  require keeps_suites_together(tests, suite_of), has_no_repeats(tests), has_no_repeats(added)
  require every test in tests { suite_of[test] != suite }
  require every test in added { test < suite_of.size and suite_of[test] == suite }
  claim keeps_suites_together(tests + added, suite_of) and has_no_repeats(tests + added)
}

proof fn Order.suite_comes_next(self, tests: [Size], added: [Size], suite: Size) {
  require suite < @members.size, @is_followed_by(tests), keeps_order_of(added, @members[suite])
  require every test in tests {
    test < @suite_of.size and place(@suites, @suite_of[test]) < place(@suites, suite)
  }

  require every test in added { test < @suite_of.size and @suite_of[test] == suite }
  claim @is_followed_by(tests + added)
}

proof fn Order.runs_one_way(self, tests: [Size], others: [Size]) {
  require @runs_as(tests), @runs_as(others)
  claim tests == others

  same_members_sorted(tests, others, (first, second) => @precedes(first, second))
}

// A run that already keeps its suites together, and repeats no test, is copied exactly.
pub proof fn tidy_run_is_followed(run: [Size], suite_of: [Size], suite_count: Size, target: Size) {
  require run.has(target), has_no_repeats(run), keeps_suites_together(run, suite_of)
  require every suite in suite_of { suite < suite_count }
  claim Order.like(run, suite_of, suite_count, target).tests() == run

  copied = Order.like(run, suite_of, suite_count, target)
  copied.runs_one_way(copied.tests(), run)
}

// Every suite, each followed by all of its tests.
pub fn Order.items(self) -> List<Item> {
  claim every test, suite in @suite_of { result.has(:test(test)) and result.has(:suite(suite)) }

  var items = List<Item>()
  for done, suite in @suites {
    invariant every listed in @suites[..done] {
      items.has(:suite(listed)) and every test in @members[listed] { items.has(:test(test)) }
    }

    items.push(:suite(suite))
    items.extend(@members[suite].map(test => Item.test(test)))
  }

  items
}

// Whether the item is this test, or its suite.
pub spec fn Order.is_under(self, test: Size, item: Item) -> Bool {
  item == :test(test) or test < @suite_of.size and item == :suite(@suite_of[test])
}

// Moves a test within its suite, or a suite among the others.
pub fn Order.move(edit self, item: Item, move: Move) {
  claim identical(@left_out, old @left_out) and @suite_of == old @suite_of
  claim @target == old @target

  // The tests that move keep their order, and so do the rest.
  claim every first in 0..@suite_of.size {
    every second in 0..@suite_of.size {
      if @is_under(first, item) == @is_under(second, item) {
        @precedes(first, second) == (old self).precedes(first, second)
      }
    }
  }

  match item {
    :suite(suite) => move_within(edit @suites, suite, move)
    :test(test) => move_within(edit @members[@suite_of[test]], test, move)
  }
}

// Both lists have the same numbers, and all but this one are in the same order.
spec fn moves_only(number: Size, before: [Size], after: [Size]) -> Bool {
  has_no_repeats(after)
    and (every other: Size { after.has(other) == before.has(other) })
    and every first in after {
      every second in after {
        if first != number and second != number {
          (place(after, first) < place(after, second))
            == (place(before, first) < place(before, second))
        }
      }
    }
}

fn move_within(edit numbers: List<Size>, number: Size, move: Move) {
  proved require has_no_repeats(numbers)
  claim moves_only(number, old numbers, numbers)

  from = position(numbers, number)
  to = match move {
    :up => max(from - 1, 0)
    :down => min(from + 1, numbers.size - 1)
    :to_top => 0
    :to_bottom => numbers.size - 1
  }

  shift(edit numbers, from, to)
}

fn position(numbers: [Size], number: Size) -> Size {
  claim result == place(numbers, number) and numbers.get(result) == number

  numbers.find(number) else panic("every suite and test is listed")
}

fn shift(edit numbers: List<Size>, from: Size, to: Size) {
  proved require has_no_repeats(numbers), from < numbers.size, to < numbers.size
  claim moves_only((old numbers)[from], old numbers, numbers)
  claim numbers.size == (old numbers).size and numbers[to] == (old numbers)[from]
  claim every at, number in old numbers {
    place(numbers, number)
      == if at == from {
        to
      } else if from < at <= to {
        at - 1
      } else if to <= at < from {
        at + 1
      } else {
        at
      }
  }

  number = numbers.remove(from)
  numbers.insert(to, number)
}

// Only tests that are left out are listed between this one and the target below it.
pub spec fn Order.runs_just_before_target(self, test: Size) -> Bool {
  @includes(test) and @precedes(test, @target) and every other in 0..@suite_of.size {
    if @precedes(test, other) and @precedes(other, @target) { not @includes(other) }
  }
}

// Makes this the last test to run before the target, and puts it back if it's left out. Nothing
// moves further than it has to, so what's left out may still be listed between the two.
pub fn Order.put_before_target(edit self, test: Size) {
  require test != @target
  claim @suite_of == old @suite_of and @target == old @target
  claim every other: Size {
    @includes(other) == (other == test or (old self).includes(other))
  }

  claim @runs_just_before_target(test)

  // Apart from those two, the tests of its suite keep their order, and so do the rest.
  claim every first, first_suite in @suite_of {
    every second, second_suite in @suite_of {
      if first != test
          and first != @target
          and second != test
          and second != @target
          and (first_suite == @suite_of[test]) == (second_suite == @suite_of[test]) {
        @precedes(first, second) == (old self).precedes(first, second)
      }
    }
  }

  @left_out.remove(test)
  (suite, target_suite) = (@suite_of[test], @suite_of[@target])
  if suite == target_suite {
    end = position(@members[suite], @target)
    run_last_before(edit @members[suite], test, end, @left_out)
    return
  }

  // Suites stay together, so the two tests can only meet where their suites do.
  run_last_before(edit @members[suite], test, @members[suite].size, @left_out)
  run_last_before(edit @suites, suite, position(@suites, target_suite), @left_out_suites())
  run_first(edit @members[target_suite], @target, @left_out)
  prove every other in @members[suite] {
    if @includes(other) {
      place(@members[suite], other) <= place(@members[suite], test)
    }
  }

  prove place(@suites, suite) < place(@suites, target_suite)
}

// The suites in which no test runs.
fn Order.left_out_suites(self) -> BitSet {
  claim every test, suite in @suite_of {
    if @includes(test) { not result.has(suite) }
  }

  var left_out = BitSet.new()
  for suite, tests in @members {
    if not tests.any(test => @includes(test)) { left_out.add(suite) }
  }

  left_out
}

// Moves a number just far enough that it's the last to run of those above the position `end`.
fn run_last_before(edit numbers: List<Size>, number: Size, end: Size, left_out: BitSet) {
  proved require has_no_repeats(numbers), not left_out.has(number)
  proved require end <= numbers.size, numbers.get(end) != number
  claim moves_only(number, old numbers, numbers)
  claim every other in numbers {
    if other != number and not left_out.has(other) {
      (place(numbers, other) < place(numbers, number)) == (place(old numbers, other) < end)
    }
  }

  from = position(numbers, number)
  to = if from > end {
    end
  } else {
    numbers[..end].find_last_where(other => not left_out.has(other)) else panic("it runs itself")
  }

  shift(edit numbers, from, to)
}

// Moves a number just far enough that it's the first to run.
fn run_first(edit numbers: List<Size>, number: Size, left_out: BitSet) {
  proved require has_no_repeats(numbers), not left_out.has(number)
  claim moves_only(number, old numbers, numbers)
  claim every other in numbers {
    if not left_out.has(other) { place(numbers, number) <= place(numbers, other) }
  }

  to = numbers.find_where(other => not left_out.has(other)) else panic("it runs itself")
  shift(edit numbers, position(numbers, number), to)
}

spec fn Order.is_toggled_by(self, test: Size, item: Item) -> Bool {
  test != @target and @is_under(test, item)
}

spec fn Order.has_any_in(self, item: Item) -> Bool {
  any test in 0..@suite_of.size { @is_toggled_by(test, item) and @includes(test) }
}

// Leaves a test out or puts it back. For a suite, it leaves all of its tests out, or puts them all
// back if none is in. The target always stays in.
pub fn Order.toggle(edit self, item: Item) {
  claim @suite_of == old @suite_of and @target == old @target
  claim @suites == old @suites and @members == old @members

  claim every test in 0..@suite_of.size {
    @includes(test)
      == if @is_toggled_by(test, item) {
        not (old self).has_any_in(item)
      } else {
        (old self).includes(test)
      }
  }

  tests: List<Size> = match item {
    :suite(suite) => @members[suite]
    :test(test) => [test]
  }

  is_any_in = tests.any(test => test != @target and @includes(test))
  var left_out = copy @left_out
  for done, test in tests {
    invariant every other: Size {
      left_out.has(other) == if tests[..done].has(other) { is_any_in } else { @left_out.has(other) }
    }

    if is_any_in { left_out.add(test) } else { left_out.remove(test) }
  }

  left_out.remove(@target)
  @left_out = left_out
}
