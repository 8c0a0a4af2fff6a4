// Finds an order that has both passed and failed.
import ./explanations { Evidence }

// Only what ran before the target is compared, since nothing later can have changed its result.
pub spec fn disagree(first: Evidence, second: Evidence) -> Bool {
  first.earlier == second.earlier and first.outcome != second.outcome
}

// Returns the positions of two runs that have the same order and different results.
pub fn find(runs: [Evidence]) -> (Size, Size)? {
  claim if result is some((first, second)) {
    first < second < runs.size and disagree(runs[first], runs[second])
  }

  claim if result is none {
    every first in runs {
      every second in runs { not disagree(first, second) }
    }
  }

  var first_with_order = Map<List<Size>, Size>()
  for at, run in runs {
    invariant every order, first in first_with_order { first < at and runs[first].earlier == order }
    invariant every done in 0..at {
      first_with_order.get(runs[done].earlier) is some(first)
        and runs[first].outcome == runs[done].outcome
    }

    if first_with_order.get(run.earlier) is some(first) {
      if runs[first].outcome != run.outcome { return (first, at) }
    } else {
      first_with_order[run.earlier] = at
    }
  }

  none
}

test "only the same order with another result is a conflict" {
  failure = Evidence { earlier: [0, 1], outcome: :failed }
  reversed = Evidence { earlier: [1, 0], outcome: :passed }
  expect find([]) is none and find([failure, reversed, failure]) is none
  expect find([reversed, failure, failure, Evidence { ..failure, outcome: :passed }]) == (1, 3)
}
