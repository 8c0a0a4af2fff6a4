import ./model { FewTests }

fn failed(earlier: [Size]) -> Evidence { Evidence { earlier, outcome: :failed } }
fn passed(earlier: [Size]) -> Evidence { Evidence { earlier, outcome: :passed } }

// Returns the spoiler and the cleaner of each explanation that fits.
fn fitting(count: Size, runs: [Evidence]) -> List<(Size, Size?)> {
  kept = Explanations.fitting(count, runs)
  model.every_explanation(count).filter(one => kept.has(one)).map(one => (one.spoiler, one.cleaner))
}

test "with no runs, every explanation is kept" {
  expect fitting(2, []) == [(0, none), (0, 1), (1, none), (1, 0)]
  expect fitting(0, []).is_empty()
}

test "a failure clears the tests that didn't run, and rules out the cleaners that did no good" {
  expect fitting(3, [failed([0, 1])]) == [(0, none), (0, 2), (1, none), (1, 0), (1, 2)]
}

test "a pass after the spoiler needs a cleaner in between" {
  expect fitting(3, [failed([0]), passed([2, 0, 1])]) == [(0, 1)]
}

test "a spoiler that runs again after its cleaner spoils again" {
  expect fitting(2, [passed([0, 1]), failed([0, 1, 0])]) == [(0, 1)]
}

test "nothing explains a failure with no test before it" {
  expect fitting(3, [failed([])]).is_empty()
}

test "it keeps just what the model keeps" (drawn: List<(List<FewTests>, Outcome)>) {
  runs = drawn.map(((earlier, outcome)) => Evidence {
    earlier: earlier.map(test => Size(test)),
    outcome,
  })

  for used in 0..=min(runs.size, 6) {
    expected = model.survivors(model.test_count, runs[..used])
    expect fitting(model.test_count, runs[..used])
      == expected.map(one => (one.spoiler, one.cleaner))
  }
}
