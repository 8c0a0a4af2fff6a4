// Tests, suites and runs are known by their positions in a casebook, which a reload can change.
// This finds in the new casebook what she had in the old one.
import ./casebook { Casebook }
import ./design { is_order_for, order_like }
import ./order { Item, Order }
import ./run_names

// A run that's no longer in its place may have been moved, and given a number in front.
pub fn of_run(at: Size, from: Casebook, to: Casebook) -> Size? {
  run = from.runs[at]
  to.find_run(run.name, run.status) else to.runs.find_where(other => {
    run_names.may_be_moved(other.name, run.name) and from.find_run(other.name, other.status) is none
  })
}

pub fn of_item(item: Item, from: Casebook, to: Casebook) -> Item? {
  match item {
    :suite(suite) => :suite(try to.suites.find(from.suites[suite]))
    :test(test) => :test(try to.tests.find(from.tests[test]))
  }
}

// The tests that both casebooks have keep their places, even those that are left out, except that
// suites that have changed are gathered. A new test is left out, unless it's the target.
pub fn of_order(arranged: Order, from: Casebook, to: Casebook) -> Order {
  claim is_order_for(to, result)

  numbers = casebook.numbered(to.tests)
  var listed = List<Size>(), left_out = List<Size>()
  for item in arranged.items() {
    if item is :test(test) and numbers.get(from.tests[test]) is some(number) {
      listed.push(number)
      if not arranged.includes(test) { left_out.push(number) }
    }
  }

  listed.push_unique(to.target())
  var renumbered = order_like(to, listed)
  for test in left_out { renumbered.toggle(:test(test)) }
  renumbered
}
