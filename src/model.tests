// A slow, plain model for other tests to compare with. It calls nothing of the program's.
import ./explanations { Evidence, Explanation, Outcome }

// With so few tests, generated runs often overlap.
pub const test_count = 4
pub type FewTests = Size where it < test_count

// Runs the tests one by one on a state that's either clean or spoiled.
pub fn play(truth: Explanation, earlier: [Size]) -> Outcome {
  var is_spoiled = false
  for test in earlier {
    if test == truth.spoiler { is_spoiled = true }
    if truth.cleaner == test { is_spoiled = false }
  }

  if is_spoiled { :failed } else { :passed }
}

pub fn every_explanation(count: Size) -> List<Explanation> {
  var all = List<Explanation>()
  for spoiler in 0..count {
    all.push(Explanation { spoiler, cleaner: none })
    for cleaner in 0..count {
      if cleaner != spoiler { all.push(Explanation { spoiler, cleaner }) }
    }
  }

  all
}

pub fn survivors(count: Size, runs: [Evidence]) -> List<Explanation> {
  every_explanation(count).filter(explanation => {
    runs.all(run => play(explanation, run.earlier) == run.outcome)
  })
}
