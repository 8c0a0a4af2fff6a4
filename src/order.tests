// Tests 0 to 2 are in suite 0, 3 and 4 are in suite 1, and the target, 5, is in suite 2 with 6.
const suite_of: List<Size> = [0, 0, 0, 1, 1, 2, 2]

fn like(run: [Size]) -> Order { Order.like(run, suite_of, 3, 5) }

fn after_move(item: Item, move: Move) -> List<Size> {
  var order = like([0, 1, 2, 3, 4, 5, 6])
  order.move(item, move)
  order.tests()
}

test "a run that keeps its suites together is followed exactly" {
  expect like([4, 3, 6, 5, 2, 0, 1]).tests() == [4, 3, 6, 5, 2, 0, 1]
}

test "a shuffled run is gathered into suites, and its repeats are dropped" {
  expect like([3, 1, 5, 4, 0, 1]).tests() == [3, 4, 1, 0, 5]
}

test "tests that didn't run are listed, but left out" {
  order = like([2, 5])
  expect order.tests() == [2, 5]
  expect order.items()[..4] == [:suite(0), :test(2), :test(0), :test(1)]
  expect order.items().size == 10
}

test "a test moves within its suite, and stops at its ends" {
  expect after_move(:test(1), :up) == [1, 0, 2, 3, 4, 5, 6]
  expect after_move(:test(1), :down) == [0, 2, 1, 3, 4, 5, 6]
  expect after_move(:test(2), :to_top) == [2, 0, 1, 3, 4, 5, 6]
  expect after_move(:test(0), :to_bottom) == [1, 2, 0, 3, 4, 5, 6]
  expect after_move(:test(2), :down) == [0, 1, 2, 3, 4, 5, 6]
  expect after_move(:test(3), :up) == [0, 1, 2, 3, 4, 5, 6]
}

test "a suite moves as a whole" {
  expect after_move(:suite(0), :down) == [3, 4, 0, 1, 2, 5, 6]
  expect after_move(:suite(2), :to_top) == [5, 6, 0, 1, 2, 3, 4]
}

test "tests and suites can be left out and put back, but the target stays" {
  var order = like([0, 1, 2, 3, 4, 5, 6])
  order.toggle(:test(1))
  order.toggle(:test(5))
  expect order.tests() == [0, 2, 3, 4, 5, 6]
  order.toggle(:suite(0))
  order.toggle(:suite(2))
  expect order.tests() == [3, 4, 5]
  order.toggle(:suite(0))
  order.toggle(:suite(2))
  expect order.tests() == [0, 1, 2, 3, 4, 5, 6]
}
