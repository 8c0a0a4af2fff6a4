// Tests 0 to 2 are in suite 0, 3 and 4 are in suite 1, and the target, 5, is in suite 2 with 6.
const suite_of: List<Size> = [0, 0, 0, 1, 1, 2, 2]

fn like(run: [Size]) -> Order { Order.like(run, suite_of, 3, 5) }

fn after_move(item: Item, move: Move) -> List<Size> {
  var order = like([0, 1, 2, 3, 4, 5, 6])
  order.move(item, move)
  order.tests()
}

test "a run that keeps its suites together is followed exactly" {
  expect like([4, 3, 6, 5, 2, 0, 1]).tests() == [4, 3, 6, 5, 2, 0, 1]
}

test "a shuffled run is gathered into suites, and its repeats are dropped" {
  expect like([3, 1, 5, 4, 0, 1]).tests() == [3, 4, 1, 0, 5]
}

test "tests that didn't run are listed, but left out" {
  order = like([2, 5])
  expect order.tests() == [2, 5]
  expect order.items()[..4] == [:suite(0), :test(2), :test(0), :test(1)]
  expect order.items().size == 10
}

test "a test moves within its suite, and stops at its ends" {
  expect after_move(:test(1), :up) == [1, 0, 2, 3, 4, 5, 6]
  expect after_move(:test(1), :down) == [0, 2, 1, 3, 4, 5, 6]
  expect after_move(:test(2), :to_top) == [2, 0, 1, 3, 4, 5, 6]
  expect after_move(:test(0), :to_bottom) == [1, 2, 0, 3, 4, 5, 6]
  expect after_move(:test(2), :down) == [0, 1, 2, 3, 4, 5, 6]
  expect after_move(:test(3), :up) == [0, 1, 2, 3, 4, 5, 6]
}

test "a suite moves as a whole" {
  expect after_move(:suite(0), :down) == [3, 4, 0, 1, 2, 5, 6]
  expect after_move(:suite(2), :to_top) == [5, 6, 0, 1, 2, 3, 4]
}

test "tests and suites can be left out and put back, but the target stays" {
  var order = like([0, 1, 2, 3, 4, 5, 6])
  order.toggle(:test(1))
  order.toggle(:test(5))
  expect order.tests() == [0, 2, 3, 4, 5, 6]
  order.toggle(:suite(0))
  order.toggle(:suite(2))
  expect order.tests() == [3, 4, 5]
  order.toggle(:suite(0))
  order.toggle(:suite(2))
  expect order.tests() == [0, 1, 2, 3, 4, 5, 6]
}

fn after_putting_before(test: Size, run: [Size]) -> List<Size> {
  var order = like(run)
  order.put_before_target(test)
  order.tests()
}

test "a test in the target's suite is put before it, from above or below" {
  expect after_putting_before(6, [0, 5, 6, 3]) == [0, 6, 5, 3]
  var order = Order.like([0, 1, 2, 3], [0, 0, 0, 0], 1, 3)
  order.put_before_target(0)
  expect order.tests() == [1, 2, 0, 3]
}

test "a test in another suite brings its suite, and the target goes first in its own" {
  expect after_putting_before(0, [0, 1, 2, 3, 4, 6, 5]) == [3, 4, 1, 2, 0, 5, 6]
  expect after_putting_before(3, [6, 5, 0, 1, 2, 3, 4]) == [4, 3, 5, 6, 0, 1, 2]
}

test "a test that only needs putting back isn't moved past what's left out" {
  var order = like([0, 1, 2, 3, 4, 6, 5])
  for test in [1, 2, 3, 4, 6] { order.toggle(:test(test)) }
  listed = order.items()
  order.put_before_target(1)
  expect order.tests() == [0, 1, 5] and order.items() == listed
}

// Tests 0 to 5, each in one of three suites. A suite may be empty, or have every test.
type AnyTest = Size where it < 6
type AnySuite = Size where it < 3
type Selection = suite(AnySuite) | test(AnyTest)
type Step = move(Selection, Move) | toggle(Selection) | put_before_target(AnyTest)

// A plain model of an order, as the screen lists it.
data Group { suite: Size, tests: List<Size> }
data Listing { groups: List<Group>, included: List<Size>, target: Size }

fn listing_like(run: [Size], layout: [Size], target: Size) -> Listing {
  var suites = List<Size>(), tests = List<Size>()
  for test in run + [0, 1, 2, 3, 4, 5] { tests.push_unique(test) }
  for suite in run.map(test => layout[test]) + [0, 1, 2] { suites.push_unique(suite) }
  groups = suites.map(suite => Group { suite, tests: tests.filter(test => layout[test] == suite) })
  Listing { groups, included: run, target }
}

fn slide<T>(edit line: List<T>, from: Size?, move: Move) {
  (direction, distance) = match move {
    :up => (-1, 1)
    :down => (1, 1)
    :to_top => (-1, line.size)
    :to_bottom => (1, line.size)
  }

  var at = Int(from else return)
  for _ in 0..distance {
    if line.get(at + direction) is none { break }
    line.swap(at, at + direction)
    at += direction
  }
}

fn Listing.flip(edit self, selected: [Size]) {
  others = selected.filter(test => test != @target)
  if others.any(test => @included.has(test)) {
    @included.retain(test => not others.has(test))
  } else {
    @included.extend(others)
  }
}

fn Listing.group_of(self, test: Size) -> Size {
  @groups.find_where(group => group.tests.has(test)) else panic("it isn't listed")
}

// The tests that run after the first, and before the second, or none if the second comes first.
fn Listing.between(self, first: Size, second: Size) -> List<Size>? {
  running = @groups.flat_map(group => group.tests.filter(test => @included.has(test)))
  (from, to) = (try running.find(first), try running.find(second))
  if from < to { copy running[from + 1..to] } else { none }
}

// Does it as she would with [ and ], a row at a time, and stops as soon as it's done.
fn Listing.put_before_target(edit self, test: Size) {
  @included.push_unique(test)
  loop {
    (own, targets) = (@group_of(test), @group_of(@target))
    step: Step = match @between(test, @target) {
      none if own == targets => :move(:test(test), :up)
      none => :move(:suite(@groups[own].suite), :up)
      some([]) => return
      some([next, ..]) if @group_of(next) == own => :move(:test(test), :down)
      some([next, ..]) if @group_of(next) == targets => :move(:test(@target), :up)
      else => :move(:suite(@groups[own].suite), :down)
    }

    @apply(step)
  }
}

fn Listing.apply(edit self, step: Step) {
  match step {
    :move(:suite(suite), move) => {
      from = @groups.find_where(group => group.suite == suite)
      slide(edit @groups, from, move)
    }
    :move(:test(test), move) => for edit group in @groups {
      from = group.tests.find(test)
      slide(edit group.tests, from, move)
    }
    :toggle(:suite(suite)) => @flip(@groups.filter(group => group.suite == suite)[0].tests)
    :toggle(:test(test)) => @flip([test])
    :put_before_target(test) => if test != @target { @put_before_target(test) }
  }
}

fn expect_as_listed(order: Order, listing: Listing) {
  var items = List<Item>(), tests = List<Size>()
  for group in listing.groups {
    items.push(:suite(group.suite))
    items.extend(group.tests.map(test => Item.test(test)))
    tests.extend(group.tests.filter(test => listing.included.has(test)))
  }

  expect order.items() == items and order.tests() == tests
}

fn Selection.item(self) -> Item {
  match self {
    :suite(suite) => :suite(suite)
    :test(test) => :test(test)
  }
}

test "in any layout, an order is copied, moved and toggled as a plain list is" (
  drawn_layout: [AnySuite; 6],
  before: List<AnyTest>,
  target: AnyTest,
  after: List<AnyTest>,
  steps: List<Step>,
) {
  layout = drawn_layout.map(suite => Size(suite))
  run = (before + [target] + after).map(test => Size(test))
  var order = Order.like(run, layout, 3, target), listing = listing_like(run, layout, target)
  expect_as_listed(order, listing)
  for step in steps {
    match step {
      :move(selected, move) => order.move(selected.item(), move)
      :toggle(selected) => order.toggle(selected.item())
      :put_before_target(test) => if test != target { order.put_before_target(test) }
    }

    listing.apply(step)
    expect_as_listed(order, listing)
  }
}
