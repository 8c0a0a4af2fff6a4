// Everything that's known about one failure: the tests, the runs, and the explanations that fit.
import unicode
import ./conflicts
import ./explanations {
  Evidence, Explanation, Explanations, Outcome, is_well_formed, leaves_spoiled,
}
import ./lists { has_no_repeats }
import ./names
import ./run_names

// Only a run that has an outcome counts for or against an explanation.
pub table Status | label: Str  | outcome: Outcome? {
  passed         | "passed"    | :passed
  failed         | "failed"    | :failed
  waiting        | "waiting"   | none
  set_aside      | "set aside" | none
}

// A run as it's stored, with a test's name on each line of `text`.
pub data RunFile { name: Text, status: Status, text: Text }

pub data Run { name: Text, status: Status, tests: List<Size> }

// What runs before the target. The code has `before_target`, which is checked against this.
pub spec fn lead_up(tests: [Size], target: Int) -> [Size] {
  tests[..tests.find_where(test => test == target) else tests.size]
}

// This names each status itself, so that a slip in their table can't go unnoticed.
pub spec fn Run.contradicts(self, explanation: Explanation, target: Int) -> Bool {
  match @status {
    :passed => leaves_spoiled(explanation, lead_up(@tests, target))
    :failed => not leaves_spoiled(explanation, lead_up(@tests, target))
    :waiting | :set_aside => false
  }
}

pub spec fn Run.conflicts_with(self, other: Run, target: Int) -> Bool {
  (@status, other.status) is (:passed, :failed) | (:failed, :passed)
    and lead_up(@tests, target) == lead_up(other.tests, target)
}

// A run has one result, so it has to run the target just once.
pub data BadRun { name: Text, status: Status, target_turns: Size }

// `tests` and `suites` are names, which the rest of the program refers to by position. The target
// is the last test. `conflict` has the positions of two runs with one order and different results.
// Without a `separator`, each test's suite is guessed from its name.
pub type Casebook {
  pub readonly tests: List<Text>,
  pub readonly separator: Text?,
  pub readonly suites: List<Text>,
  pub readonly suite_of: List<Size>,
  pub readonly runs: List<Run>,
  pub readonly explanations: Explanations,
  pub readonly conflict: (Size, Size)?,
}
  claim @tests.size == @suite_of.size == @explanations.blame.size + 1
  claim has_no_repeats(@tests) and has_no_repeats(@suites)
  claim every test, suite in @suite_of {
    suite < @suites.size and @suites[suite] == names.split(@tests[test], @separator).0
  }
  // So the same tests and separator always get the same suite numbers.
  claim @suite_of == suites_of(@tests, @separator).1
  claim are_those_that_fit(@explanations, @runs, @tests.size - 1)
  claim is_conflict_in(@conflict, @runs, @tests.size - 1)

// Each of the numbers is the position in `all` of the matching name.
pub spec fn stand_for(numbers: [Size], named: [Str], all: [Text]) -> Bool {
  numbers.size == named.size
    and every at, number in numbers { number < all.size and all[number] == named[at] }
}

// An explanation is kept if, and only if, no run contradicts it.
pub spec fn are_those_that_fit(kept: Explanations, runs: [Run], target: Int) -> Bool {
  every explanation: Explanation {
    kept.has(explanation)
      == (is_well_formed(explanation, target)
        and every run in runs { not run.contradicts(explanation, target) })
  }
}

// It names two runs that conflict, and is none only if no two do.
pub spec fn is_conflict_in(conflict: (Size, Size)?, runs: [Run], target: Int) -> Bool {
  if conflict is some((first, second)) {
    first < second < runs.size and runs[first].conflicts_with(runs[second], target)
  } else {
    every first in runs {
      every second in runs { not first.conflicts_with(second, target) }
    }
  }
}

pub fn Casebook.new(target: Str, files: [RunFile], separator: Str? = none) -> Casebook {
  claim succeeds == every file in files { names_in(file.text).count(name => name == target) == 1 }
  claim if succeeds {
    result.tests.last() == target
      and result.runs.size == files.size
      and result.separator == separator
  }

  // Each run has its file's name and status, and the tests that are named there, in that order.
  claim if succeeds {
    every at, run in result.runs {
      run.name == files[at].name
        and run.status == files[at].status
        and stand_for(run.tests, names_in(files[at].text), result.tests)
    }
  }

  // No test is made up, to be blamed or exported.
  claim if succeeds {
    every test in result.tests { test == target or is_named_in(test, files) }
  }

  tests = tests_named_in(files, target)
  numbers = numbered(tests)
  runs = files.map(file => read_run(file, tests, numbers))
  (suites, suite_of) = suites_of(tests, separator)
  (explanations, conflict) = weigh(runs, tests.size - 1)
  Casebook { tests, separator, suites, suite_of, runs, explanations, conflict }
}

// The tests get the same numbers, so an explanation means the same in both casebooks.
pub proof fn separator_changes_no_explanation(target: Str, files: [RunFile], separator: Str) {
  claim if Casebook.new(target, files) returns guessed {
    if Casebook.new(target, files, separator) returns separated {
      guessed.tests == separated.tests and every one: Explanation {
        guessed.explanations.has(one) == separated.explanations.has(one)
      }
    }
  }
}

// Returns the explanations that fit the runs, and the positions of two runs that conflict.
fn weigh(runs: [Run], target: Size) -> (Explanations, (Size, Size)?) {
  claim are_those_that_fit(result.0, runs, target) and result.0.blame.size == target
  claim is_conflict_in(result.1, runs, target)

  var evidence = List<Evidence>(), sources = List<Size>()
  for at, run in runs {
    invariant sources.size == evidence.size and every number, source in sources {
      source < at and is_evidence_of(evidence[number], runs[source], target)
    }

    invariant every second in 0..sources.size {
      every first in 0..second { sources[first] < sources[second] }
    }

    invariant every done in 0..at {
      if runs[done].status is :passed | :failed { sources.has(done) }
    }

    outcome = run.status.outcome else continue
    evidence.push(Evidence { earlier: before_target(run.tests, target), outcome })
    sources.push(at)
  }

  conflict = conflicts.find(evidence).map(((first, second)) => (sources[first], sources[second]))
  (Explanations.fitting(target, evidence), conflict)
}

spec fn is_evidence_of(evidence: Evidence, run: Run, target: Int) -> Bool {
  evidence.earlier == lead_up(run.tests, target) and run.status.outcome == evidence.outcome
}

pub fn Casebook.target(self) -> Size { @tests.size - 1 }

pub fn Casebook.target_name(self) -> Str { @tests[@target()] }

pub fn Casebook.is_suspect(self, test: Size) -> Bool {
  test != @target() and @explanations.blame[test] > 0
}

pub fn Casebook.find_run(self, name: Str, status: Status) -> Size? {
  @runs.find_where(run => run.name == name and run.status == status)
}

// Returns the position of the latest export that's waiting, or else of the last run that is.
pub fn Casebook.latest_waiting(self) -> Size? {
  positions = List.filled_by(@runs.size, at => Size(at))
  waiting = positions.filter(at => @runs[at].status is :waiting)
  waiting.max_by(at => (run_names.export_number(@runs[at].name) else 0, at))
}

// Returns the text of a run file for these tests.
pub fn Casebook.file_text(self, tests: [Size]) -> Text {
  claim result.bytes == tests.flat_map(test => @line_for(test))

  var text = ""
  for test in tests { text.add("{@tests[test]}\n") }
  text
}

spec fn Casebook.line_for(self, test: Size) -> List<u8> {
  if test < @tests.size { @tests[test].bytes + ['\n'] } else { [] }
}

pub fn before_target(tests: [Size], target: Size) -> [Size] {
  claim result == lead_up(tests, target)

  tests[..tests.find(target) else panic("every run has the target")]
}

// Returns the names on the lines of a file.
pub fn names_in(text: Str) -> List<Str> {
  text.lines().map(line => without_padding(line)).filter(name => not name.is_empty())
}

// Some editors begin a file with a byte-order mark, which joining files moves to other lines.
fn without_padding(line: Str) -> Str {
  var name = unicode.trim(line)
  while name.strip_prefix("\u{feff}") is some(rest) { name = unicode.trim(rest) }
  name
}

spec fn is_named_in(test: Str, files: [RunFile]) -> Bool {
  any file in files { names_in(file.text).has(test) }
}

// A run with no result adds its tests too, so that setting one aside never loses an explanation.
fn tests_named_in(files: [RunFile], target: Str) -> List<Text> {
  claim has_no_repeats(result) and result.last() == target
  claim every test in result { test == target or is_named_in(test, files) }

  var others = Set<Text>()
  for file in files {
    invariant not others.has(target)

    for name in names_in(file.text) {
      if name != target and not others.has(name) { others.add(name) }
    }
  }

  var tests = others.keys().sorted()
  tests.push(target)
  tests
}

// Returns the suites' names, and the number of each test's suite.
fn suites_of(tests: [Text], separator: Str?) -> (List<Text>, List<Size>) {
  claim has_no_repeats(result.0) and result.1.size == tests.size
  claim every test, suite in result.1 {
    suite < result.0.size and result.0[suite] == names.split(tests[test], separator).0
  }

  suites = Set.of(tests.map(test => Text(names.split(test, separator).0))).keys()
  numbers = numbered(suites)
  suite_of = tests.map(test => number_of(names.split(test, separator).0, numbers))
  (suites, suite_of)
}

spec fn is_numbering(numbers: Map<Text, Size>, all: [Text]) -> Bool {
  every name, number in numbers { number < all.size and all[number] == name }
}

pub fn numbered(all: [Text]) -> Map<Text, Size> {
  claim is_numbering(result, all)

  var numbers = Map<Text, Size>()
  for number, name in all { numbers[name] = number }
  numbers
}

fn number_of(name: Str, numbers: Map<Text, Size>) -> Size {
  numbers.get(name) else panic("every name has been given a number")
}

fn read_run(file: RunFile, all: [Text], numbers: Map<Text, Size>) -> Run {
  proved require all.size > 0, has_no_repeats(all), is_numbering(numbers, all)
  claim succeeds == (names_in(file.text).count(name => name == all[all.size - 1]) == 1)
  claim if succeeds {
    result.name == file.name
      and result.status == file.status
      and stand_for(result.tests, names_in(file.text), all)
  }

  tests = names_in(file.text).map(name => number_of(name, numbers))
  target_turns = tests.count(test => test == all.size - 1)
  if target_turns != 1 {
    fail BadRun { name: file.name, status: file.status, target_turns }
  }

  Run { name: file.name, status: file.status, tests }
}
