// Which explanations of a failure fit the recorded runs.
//
// The failing test is the *target*. The others are numbered from 0, and a run is given here as the
// tests that ran before the target, in order.
part proofs/explanations

import bitset { BitSet }
import ./bit_counts
import ./lists { has_no_repeats }

// What the target did in a run.
pub type Outcome = passed | failed

pub data Evidence { earlier: List<Size>, outcome: Outcome }

// `spoiler` breaks some state that the target needs, and `cleaner`, if there is one, restores it.
pub data Explanation { spoiler: Size, cleaner: Size? }

// The meaning of an explanation: the target fails if the spoiler has run, and the cleaner hasn't
// run since.
pub spec fn leaves_spoiled(explanation: Explanation, earlier: [Size]) -> Bool {
  any at in 0..earlier.size {
    earlier[at] == explanation.spoiler
      and every later in at + 1..earlier.size { explanation.cleaner != earlier[later] }
  }
}

pub spec fn contradicts(run: Evidence, explanation: Explanation) -> Bool {
  leaves_spoiled(explanation, run.earlier) != (run.outcome == :failed)
}

// What the target will do after these tests, if the explanation is right.
pub fn Explanation.predict(self, earlier: [Size]) -> Outcome {
  claim (result == :failed) == leaves_spoiled(self, earlier)

  last = earlier.find_last_where(test => test == @spoiler or @cleaner == test) else return :passed
  if @cleaner == earlier[last] and earlier[last] != @spoiler { :passed } else { :failed }
}

// One test spoils, and at most one other cleans.
pub spec fn is_well_formed(explanation: Explanation, test_count: Int) -> Bool {
  explanation.spoiler < test_count
    and if explanation.cleaner is some(cleaner) {
      cleaner < test_count and cleaner != explanation.spoiler
    }
}

// The explanations that blame one spoiler. With n tests there are n² explanations in all, so each
// takes just one bit.
type Suspect { may_lack_cleaner: Bool = false, cleaners: BitSet = BitSet.new() }

fn Suspect.untried(spoiler: Size, test_count: Size) -> Suspect {
  claim result.is_untried(spoiler, test_count)

  var cleaners = BitSet.new().complement(test_count)
  cleaners.remove(spoiler)
  Suspect { may_lack_cleaner: true, cleaners }
}

spec fn Suspect.is_untried(self, spoiler: Int, test_count: Int) -> Bool {
  @may_lack_cleaner and every test: Size {
    @cleaners.has(test) == (test < test_count and test != spoiler)
  }
}

spec fn is_among(cleaner: Size?, tests: BitSet) -> Bool {
  cleaner is some(test) and tests.has(test)
}

fn Suspect.has(self, cleaner: Size?) -> Bool {
  if cleaner is some(test) { @cleaners.has(test) } else { @may_lack_cleaner }
}

// Its explanations, up to but not including the one whose cleaner is `end`.
spec fn Suspect.listed(self, spoiler: Size, end: Size) -> List<Explanation> {
  claim result.size == Int(@may_lack_cleaner) + bit_counts.count_below(@cleaners, end)
  claim has_no_repeats(result) and every one: Explanation {
    result.has(one)
      == (one.spoiler == spoiler
        and @has(one.cleaner)
        and if one.cleaner is some(test) { test < end })
  }

  if end == 0 {
    return if @may_lack_cleaner { [Explanation { spoiler, cleaner: none }] } else { [] }
  }

  before = @listed(spoiler, end - 1)
  if @cleaners.has(end - 1) { before + [Explanation { spoiler, cleaner: end - 1 }] } else { before }
}

fn Suspect.count(self) -> Size {
  claim every end: Size {
    if bit_counts.is_below(@cleaners, end) {
      result == Int(@may_lack_cleaner) + bit_counts.count_below(@cleaners, end)
    }
  }

  bit_counts.count(@cleaners) + Int(@may_lack_cleaner)
}

fn Suspect.cleaner_at(self, number: Size) -> Size? {
  claim @has(result) and @rank_of(result) == number

  if @may_lack_cleaner and number == 0 { return none }
  bit_counts.with_rank(@cleaners, number - Int(@may_lack_cleaner))
    else panic("`blame` counts too many")
}

spec fn Suspect.rank_of(self, cleaner: Size?) -> Int {
  test = cleaner else return 0
  Int(@may_lack_cleaner) + bit_counts.count_below(@cleaners, test)
}

// Keeps the explanations that predict `outcome`, where `since` is what ran between the spoiler's
// last turn and the target.
fn Suspect.narrow(edit self, since: BitSet, outcome: Outcome) {
  claim every cleaner: Size? {
    @has(cleaner) == ((old self).has(cleaner) and is_among(cleaner, since) == (outcome == :passed))
  }

  match outcome {
    :failed => @cleaners.remove_all(since)
    :passed => {
      @cleaners.retain_all(since)
      @may_lack_cleaner = false
    }
  }
}

// A set of explanations. Both lists have an entry for each test, and `blame` says how many of the
// explanations have that test as their spoiler.
pub type Explanations { suspects: List<Suspect>, pub readonly blame: List<Size> }
  claim @blame.size == @suspects.size
  claim every spoiler, suspect in @suspects {
    bit_counts.is_below(suspect.cleaners, @suspects.size)
      and @blame[spoiler] == suspect.listed(spoiler, @suspects.size).size
  }

spec fn is_kept(explanation: Explanation, suspects: [Suspect]) -> Bool {
  explanation.spoiler < suspects.size and suspects[explanation.spoiler].has(explanation.cleaner)
}

pub fn Explanations.has(self, explanation: Explanation) -> Bool {
  claim if result { explanation.spoiler < @blame.size }

  explanation.spoiler < @suspects.size and @suspects[explanation.spoiler].has(explanation.cleaner)
}

// The set as a plain list. Every claim about a count speaks of this.
pub spec fn Explanations.listed(self) -> List<Explanation> {
  claim has_no_repeats(result)
  claim every one: Explanation { result.has(one) == @has(one) }

  @listed_below(@suspects.size)
}

// Those whose spoiler is below `end`.
spec fn Explanations.listed_below(self, end: Size) -> List<Explanation> {
  require end <= @suspects.size
  claim result.size == @blame[..end].sum()
  claim has_no_repeats(result)
    and every one: Explanation { result.has(one) == (one.spoiler < end and @has(one)) }

  if end == 0 { [] } else { @listed_below(end - 1) + @blaming(end - 1) }
}

// The same, for just the explanations that have this spoiler.
pub spec fn Explanations.blaming(self, spoiler: Size) -> List<Explanation> {
  require spoiler < @blame.size
  claim has_no_repeats(result) and result.size == @blame[spoiler]
  claim every one: Explanation { result.has(one) == (one.spoiler == spoiler and @has(one)) }

  @suspects[spoiler].listed(spoiler, @suspects.size)
}

// Returns every explanation, over this many tests, that none of the runs contradicts.
pub fn Explanations.fitting(test_count: Size, runs: [Evidence]) -> Explanations {
  require every run in runs {
    every test in run.earlier { test < test_count }
  }

  claim every explanation: Explanation {
    result.has(explanation)
      == (is_well_formed(explanation, test_count)
        and every run in runs { not contradicts(run, explanation) })
  }

  claim result.blame.size == test_count

  var suspects = all_untried(test_count)
  for run in runs { narrow(edit suspects, run) }
  counted(suspects)
}

fn counted(take suspects: List<Suspect>) -> Explanations {
  proved require every one: Explanation {
    if is_kept(one, suspects) { is_well_formed(one, suspects.size) }
  }

  claim identical(result.suspects, suspects)

  prove every spoiler in 0..suspects.size {
    bit_counts.is_below(suspects[spoiler].cleaners, suspects.size)
  } by {
    prove every cleaner: Size {
      if suspects[spoiler].cleaners.has(cleaner) { cleaner < suspects.size }
    } by {
      kept_is_well_formed(Explanation { spoiler, cleaner }, suspects)
    }
  }

  Explanations { blame: suspects.map(suspect => suspect.count()), suspects }
}

pub fn Explanations.count(self) -> Size {
  claim result == @listed().size

  @blame.sum()
}

// How many tests could be the spoiler.
pub fn Explanations.suspect_count(self) -> Size { @blame.count(blame => blame > 0) }

// Explanations are numbered by spoiler and then by cleaner, starting with no cleaner. This is the
// number of the first one that blames `spoiler`.
pub fn Explanations.first_blaming(self, spoiler: Size) -> Size {
  claim result == @listed().count(one => one.spoiler < spoiler)

  first = @blame[..spoiler].sum()
  proof @counts_those_below(spoiler, @suspects.size)
  first
}

pub fn Explanations.get(self, number: Size) -> Explanation? {
  claim result == @listed().get(number)

  var left = number
  for spoiler, blame in @blame {
    invariant left == number - @listed_below(spoiler).size

    if left < blame {
      cleaner = @suspects[spoiler].cleaner_at(left)
      proof @suspects[spoiler].lists_by_rank(spoiler, cleaner, @suspects.size)
      proof @list_only_grows(spoiler + 1, @suspects.size)
      return Explanation { spoiler, cleaner }
    }

    left -= blame
  }

  none
}

// How many explanations say that the target will fail, and how many that it will pass.
pub data Tally { failing: Size, passing: Size }

pub spec fn is_tally_of(tally: Tally, listed: [Explanation], earlier: [Size]) -> Bool {
  tally.failing == listed.count(one => leaves_spoiled(one, earlier))
    and tally.failing + tally.passing == listed.size
}

// `by_spoiler` has an entry for each test.
pub data Division { total: Tally, by_spoiler: List<Tally> }

// Counts the predictions for a run in which `earlier` comes before the target.
pub fn Explanations.divide(self, earlier: [Size]) -> Division {
  claim is_tally_of(result.total, @listed(), earlier)
  claim result.by_spoiler.size == @blame.size
    and every spoiler, tally in result.by_spoiler { is_tally_of(tally, @blaming(spoiler), earlier) }

  by_spoiler = @tally_each_spoiler(earlier)
  failing = by_spoiler.sum(tally => tally.failing)
  proof @tallies_add_up(by_spoiler, earlier, by_spoiler.size)
  Division { total: Tally { failing, passing: @count() - failing }, by_spoiler }
}

fn Explanations.tally_each_spoiler(self, earlier: [Size]) -> List<Tally> {
  claim result.size == @blame.size
  claim every spoiler, tally in result { is_tally_of(tally, @blaming(spoiler), earlier) }

  var by_spoiler = @blame.map(blame => Tally { failing: 0, passing: blame })
  var since = BitSet.new()
  for at, test in reverse earlier {
    invariant every other: Size { since.has(other) == runs_from(earlier, at, other) }
    invariant every spoiler, tally in by_spoiler {
      if since.has(spoiler) {
        is_tally_of(tally, @blaming(spoiler), earlier)
      } else {
        tally.failing == 0 and tally.passing == @blame[spoiler]
      }
    }

    if not since.has(test) {
      passing = bit_counts.count_shared(@suspects[test].cleaners, since)
      proof @suspects[test].passes_if_cleaned(test, earlier, since, @suspects.size)
      by_spoiler[test] = Tally { failing: @blame[test] - passing, passing }
    }

    since.add(test)
  }

  prove every spoiler in 0..@blame.size {
    if not since.has(spoiler) {
      @blaming(spoiler).count(one => leaves_spoiled(one, earlier)) == 0
    }
  } by {
    @passes_if_absent(spoiler, earlier)
  }

  by_spoiler
}

// All of its tests are in `whole`, and any two of them are there in the same order.
pub spec fn is_part_of(part: [Size], whole: [Size]) -> Bool {
  (every test in part { whole.has(test) }) and every second in 0..part.size {
    every first in 0..second { runs_before(part[first], part[second], whole) }
  }
}

spec fn runs_before(test: Size, other: Size, tests: [Size]) -> Bool {
  any second in 0..tests.size { tests[second] == other and tests[..second].has(test) }
}

// Leaving out any one of these tests would change some explanation's prediction.
pub spec fn Explanations.need_all_of(self, earlier: [Size]) -> Bool {
  every at in 0..earlier.size { @need(at, earlier) }
}

pub spec fn Explanations.need(self, at: Int, earlier: [Size]) -> Bool {
  0 <= at < earlier.size and any one: Explanation {
    @has(one)
      and leaves_spoiled(one, earlier) != leaves_spoiled(one, earlier[..at] + earlier[at + 1..])
  }
}

// Leaves out tests until leaving out any other would change a prediction. A test is needed if it
// spoils the target in some explanation, or cleans up after an earlier test that's needed.
pub fn Explanations.without_needless(self, earlier: [Size]) -> List<Size> {
  claim is_part_of(result, earlier)
  claim if has_no_repeats(earlier) { @need_all_of(result) }

  by_spoiler = @tally_each_spoiler(earlier)
  var needed = List<Size>(), cleaners = BitSet.new()
  for done, test in earlier {
    invariant is_part_of(needed, earlier) and every other in needed { earlier[..done].has(other) }
    invariant every cleaner: Size {
      if cleaners.has(cleaner) { @cleans_up_after(cleaner, needed) }
    }

    invariant every at, other in needed {
      @spoils(other, earlier) or @cleans_up_after(other, needed[..at])
    }

    if by_spoiler[test].failing > 0 or cleaners.has(test) {
      proof @spoils_if_counted(test, by_spoiler[test], earlier)
      needed.push(test)
      cleaners.add_all(@suspects[test].cleaners)
    }
  }

  prove if has_no_repeats(earlier) { @need_all_of(needed) } by {
    prove every at in 0..needed.size { @need(at, needed) } by {
      @spoiler_or_cleaner_is_needed(at, needed, earlier)
    }
  }

  needed
}

fn all_untried(test_count: Size) -> List<Suspect> {
  claim result.size == test_count
  claim every spoiler, suspect in result { suspect.is_untried(spoiler, test_count) }

  var suspects = List<Suspect>()
  for next in 0..test_count { suspects.push(Suspect.untried(next, test_count)) }

  suspects
}

// Discards the explanations that the run contradicts.
fn narrow(edit suspects: List<Suspect>, run: Evidence) {
  require every test in run.earlier { test < suspects.size }
  claim suspects.size == old suspects.size
  claim every explanation: Explanation {
    is_kept(explanation, suspects)
      == (is_kept(explanation, old suspects) and not contradicts(run, explanation))
  }

  // Going backward from the target, each test is first met at its last turn.
  spec before = suspects
  var since = BitSet.new()
  for at, test in reverse run.earlier {
    invariant every other: Size { since.has(other) == runs_from(run.earlier, at, other) }
    invariant every explanation: Explanation {
      is_kept(explanation, suspects)
        == (is_kept(explanation, before)
          and not (since.has(explanation.spoiler) and contradicts(run, explanation)))
    }

    if not since.has(test) { suspects[test].narrow(since, run.outcome) }

    since.add(test)
  }

  if run.outcome is :failed { clear_all_but(edit suspects, since) }
}

// A test that didn't run can't have caused a failure.
fn clear_all_but(edit suspects: List<Suspect>, ran: BitSet) {
  claim suspects.size == old suspects.size
  claim every explanation: Explanation {
    is_kept(explanation, suspects)
      == (is_kept(explanation, old suspects) and ran.has(explanation.spoiler))
  }

  for test in 0..suspects.size {
    if not ran.has(test) { suspects[test] = Suspect {} }
  }
}

spec fn runs_from(earlier: [Size], start: Int, test: Size) -> Bool {
  any at in 0..earlier.size { at >= start and earlier[at] == test }
}
