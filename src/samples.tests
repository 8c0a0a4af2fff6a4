// Small cases for tests.
import random
import system { FakeDisk }
import ./case_folder
import ./casebook { Casebook, RunFile, Status }
import ./explanations { Evidence }
import ./model

pub const target = "pay::total"

// `tests` has names with spaces between them.
pub fn run_text(tests: Str) -> Text { tests.replace(" ", "\n") + "\n" }

// The runs are named run-1, run-2 and so on.
pub fn book_of(runs: [(Status, Str)]) -> Casebook {
  var files = List<RunFile>()
  for at, (status, tests) in runs {
    files.push(RunFile { name: "run-{at + 1}", status, text: run_text(tests) })
  }

  Casebook.new(target, files)
}

// A disk with a case in the folder `case`. Each run is its path in there, and its tests.
pub fn disk_with(runs: [(Str, Str)]) -> FakeDisk {
  var disk = FakeDisk.new()
  disk.files["case/target.txt"] = copy "{target}\n".bytes
  for (path, tests) in runs { disk.files["case/{path}"] = copy run_text(tests).bytes }
  disk
}

// Each run that's in the folder `case`, as its name and status.
pub fn runs_on_disk() -> List<(Text, Status)> {
  case_folder.load("case").runs.map(run => (run.name, run.status))
}

// The names of this many tests, in up to four suites, one of which is the target's.
fn random_names(edit rng: random.Rng, count: Size) -> List<Text> {
  suites: List<Str> = ["pay", "cart", "user", "auth"]
  suite_count = 1 + rng.below(suites.size)
  List.filled_by(count, test => "{suites[rng.below(suite_count)]}::test_{test}")
}

// A case with this many tests besides the target. Its runs may split suites, skip tests and repeat
// them. Their results mostly follow one explanation, or hardly any would be left.
pub fn random_book(edit rng: random.Rng, count: Size) -> Casebook {
  named = random_names(edit rng, count)
  explanations = model.every_explanation(count)
  truth = explanations[rng.below(explanations.size)]
  var runs: List<(Status, Text)> = [(:set_aside, "{named.join(" ")} {target}")]
  for _ in 0..rng.below(8) {
    var earlier = List.filled_by(count + rng.below(2), test => Size(test % count))
    rng.shuffle(edit earlier)
    earlier.truncate(rng.below(earlier.size + 2))
    has_failed = (model.play(truth, earlier) is :failed) != (rng.below(20) == 0)
    status: Status = if rng.below(8) == 0 {
      :waiting
    } else if has_failed {
      :failed
    } else {
      :passed
    }

    runs.push((status, "{earlier.map(test => named[test]).join(" ")} {target}"))
  }

  book_of(runs.map(run => (run.0, run.1[..])))
}

// The model's view of a casebook's suites and runs.
pub fn modeled(book: Casebook) -> model.Case {
  var runs = List<Evidence>()
  for run in book.runs {
    earlier = run.tests[..run.tests.find(book.tests.size - 1) else panic("no target")]
    if run.status is :passed { runs.push(Evidence { earlier, outcome: :passed }) }
    if run.status is :failed { runs.push(Evidence { earlier, outcome: :failed }) }
  }

  model.Case.new(book.suite_of, runs)
}

// The names of an order's tests, with spaces between them.
pub fn spelled(tests: [Size], book: Casebook) -> Text {
  tests.map(test => book.tests[test]).join(" ")
}
