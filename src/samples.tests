// Small cases for tests.
import system { FakeDisk }
import ./casebook { Casebook, RunFile, Status }

pub const target = "pay::total"

// `tests` has names with spaces between them.
pub fn run_text(tests: Str) -> Text { tests.replace(" ", "\n") + "\n" }

// The runs are named run-1, run-2 and so on.
pub fn book_of(runs: [(Status, Str)]) -> Casebook {
  var files = List<RunFile>()
  for at, (status, tests) in runs {
    files.push(RunFile { name: "run-{at + 1}", status, text: run_text(tests) })
  }

  Casebook.new(target, files)
}

// A disk with a case in the folder `case`. Each run is its path in there, and its tests.
pub fn disk_with(runs: [(Str, Str)]) -> FakeDisk {
  var disk = FakeDisk.new()
  disk.files["case/target.txt"] = copy "{target}\n".bytes
  for (path, tests) in runs { disk.files["case/{path}"] = copy run_text(tests).bytes }
  disk
}
