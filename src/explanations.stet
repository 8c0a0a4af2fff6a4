// Which explanations of a failure fit the recorded runs.
//
// The failing test is the *target*. The others are numbered from 0, and a run is given here as the
// tests that ran before the target, in order.
import bitset { BitSet }

// What the target did in a run.
pub type Outcome = passed | failed

pub data Evidence { earlier: List<Size>, outcome: Outcome }

// `spoiler` breaks some state that the target needs, and `cleaner`, if there is one, restores it.
pub data Explanation { spoiler: Size, cleaner: Size? }

// The meaning of an explanation: the target fails if the spoiler has run, and the cleaner hasn't
// run since.
pub spec fn leaves_spoiled(explanation: Explanation, earlier: [Size]) -> Bool {
  any at in 0..earlier.size {
    earlier[at] == explanation.spoiler
      and every later in at + 1..earlier.size { explanation.cleaner != earlier[later] }
  }
}

pub spec fn contradicts(run: Evidence, explanation: Explanation) -> Bool {
  leaves_spoiled(explanation, run.earlier) != (run.outcome == :failed)
}

// What the target will do after these tests, if the explanation is right.
pub fn Explanation.predict(self, earlier: [Size]) -> Outcome {
  claim (result == :failed) == leaves_spoiled(self, earlier)

  last = earlier.find_last_where(test => test == @spoiler or @cleaner == test) else return :passed
  if @cleaner == earlier[last] and earlier[last] != @spoiler { :passed } else { :failed }
}

// One test spoils, and at most one other cleans.
pub spec fn is_well_formed(explanation: Explanation, test_count: Int) -> Bool {
  explanation.spoiler < test_count
    and if explanation.cleaner is some(cleaner) {
      cleaner < test_count and cleaner != explanation.spoiler
    }
}

// The explanations that blame one spoiler. With n tests there are n² explanations in all, so each
// takes just one bit.
type Suspect { may_lack_cleaner: Bool = false, cleaners: BitSet = BitSet.new() }

fn Suspect.untried(spoiler: Size, test_count: Size) -> Suspect {
  claim result.is_untried(spoiler, test_count)

  var cleaners = BitSet.new().complement(test_count)
  cleaners.remove(spoiler)
  Suspect { may_lack_cleaner: true, cleaners }
}

spec fn Suspect.is_untried(self, spoiler: Int, test_count: Int) -> Bool {
  @may_lack_cleaner and every test: Size {
    @cleaners.has(test) == (test < test_count and test != spoiler)
  }
}

spec fn is_among(cleaner: Size?, tests: BitSet) -> Bool {
  cleaner is some(test) and tests.has(test)
}

fn Suspect.has(self, cleaner: Size?) -> Bool {
  if cleaner is some(test) { @cleaners.has(test) } else { @may_lack_cleaner }
}

fn Suspect.cleaner_at(self, number: Size) -> Size? {
  if @may_lack_cleaner and number == 0 { return none }
  @cleaners.iter().get(number - Int(@may_lack_cleaner)) else panic("`blame` counts too many")
}

// Keeps the explanations that predict `outcome`, where `since` is what ran between the spoiler's
// last turn and the target.
fn Suspect.narrow(edit self, since: BitSet, outcome: Outcome) {
  claim every cleaner: Size? {
    @has(cleaner) == ((old self).has(cleaner) and is_among(cleaner, since) == (outcome == :passed))
  }

  match outcome {
    :failed => @cleaners.remove_all(since)
    :passed => {
      @cleaners.retain_all(since)
      @may_lack_cleaner = false
    }
  }
}

// A set of explanations. Both lists have an entry for each test, and `blame` says how many of the
// explanations have that test as their spoiler.
pub type Explanations { suspects: List<Suspect>, pub readonly blame: List<Size> = [] }

pub fn Explanations.has(self, explanation: Explanation) -> Bool {
  explanation.spoiler < @suspects.size and @suspects[explanation.spoiler].has(explanation.cleaner)
}

// Returns every explanation, over this many tests, that none of the runs contradicts.
pub fn Explanations.fitting(test_count: Size, runs: [Evidence]) -> Explanations {
  require every run in runs {
    every test in run.earlier { test < test_count }
  }

  claim every explanation: Explanation {
    result.has(explanation)
      == (is_well_formed(explanation, test_count)
        and every run in runs { not contradicts(run, explanation) })
  }

  var kept = Explanations.all(test_count)
  for run in runs { kept.narrow(run) }
  kept.blame =
    kept.suspects.map(suspect => suspect.cleaners.count() + Int(suspect.may_lack_cleaner))
  kept
}

pub fn Explanations.count(self) -> Size { @blame.sum() }

// Explanations are numbered by spoiler and then by cleaner, starting with no cleaner. This is the
// number of the first one that blames `spoiler`.
pub fn Explanations.first_blaming(self, spoiler: Size) -> Size { @blame[..spoiler].sum() }

pub fn Explanations.get(self, number: Size) -> Explanation? {
  var left = number
  for spoiler, blame in @blame {
    if left < blame {
      return Explanation { spoiler, cleaner: @suspects[spoiler].cleaner_at(left) }
    }

    left -= blame
  }

  none
}

// How many explanations say that the target will fail, and how many that it will pass.
pub data Tally { failing: Size, passing: Size }

// `by_spoiler` has an entry for each test.
pub data Division { total: Tally, by_spoiler: List<Tally> }

// Counts the predictions for a run in which `earlier` comes before the target.
pub fn Explanations.divide(self, earlier: [Size]) -> Division {
  var by_spoiler = @blame.map(blame => Tally { failing: 0, passing: blame })
  var since = BitSet.new()
  for test in reverse earlier {
    if not since.has(test) {
      passing = @suspects[test].cleaners.count_shared(since)
      by_spoiler[test] = Tally { failing: @blame[test] - passing, passing }
    }

    since.add(test)
  }

  failing = by_spoiler.sum(tally => tally.failing)
  Division { total: Tally { failing, passing: @count() - failing }, by_spoiler }
}

fn Explanations.all(test_count: Size) -> Explanations {
  claim result.suspects.size == test_count
  claim every spoiler, suspect in result.suspects { suspect.is_untried(spoiler, test_count) }

  var suspects = List<Suspect>()
  for next in 0..test_count { suspects.push(Suspect.untried(next, test_count)) }

  Explanations { suspects }
}

// Discards the explanations that the run contradicts.
fn Explanations.narrow(edit self, run: Evidence) {
  require every test in run.earlier { test < @suspects.size }
  claim @suspects.size == old @suspects.size
  claim every explanation: Explanation {
    @has(explanation) == ((old self).has(explanation) and not contradicts(run, explanation))
  }

  // Going backward from the target, each test is first met at its last turn.
  spec before = self
  var since = BitSet.new()
  for at, test in reverse run.earlier {
    invariant every other: Size { since.has(other) == runs_from(run.earlier, at, other) }
    invariant every explanation: Explanation {
      @has(explanation)
        == (before.has(explanation)
          and not (since.has(explanation.spoiler) and contradicts(run, explanation)))
    }

    if not since.has(test) { @suspects[test].narrow(since, run.outcome) }

    since.add(test)
  }

  if run.outcome is :failed { @clear_all_but(since) }
}

// A test that didn't run can't have caused a failure.
fn Explanations.clear_all_but(edit self, ran: BitSet) {
  claim @suspects.size == old @suspects.size
  claim every explanation: Explanation {
    @has(explanation) == ((old self).has(explanation) and ran.has(explanation.spoiler))
  }

  for test in 0..@suspects.size {
    if not ran.has(test) { @suspects[test] = Suspect {} }
  }
}

spec fn runs_from(earlier: [Size], start: Int, test: Size) -> Bool {
  any at in 0..earlier.size { at >= start and earlier[at] == test }
}
