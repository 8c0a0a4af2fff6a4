// Follows the suggestions for 600 tests in 40 suites, with each of the 179,700 explanations as the
// true one, and panics if any needs more than 22 results. It takes a few minutes:
//
//     stet build slow/every_truth.stet -o tmp/every_truth && tmp/every_truth [SEED]
import random
import /src/casebook { Casebook, RunFile, Status }
import /src/suggestion { Experiment }

const max_results = 22

// Returns the most results that any explanation which fits these runs still needs. Each is true on
// one path of results, so trying both results of every suggestion tries them all.
fn most_results(target: Str, edit files: List<RunFile>) -> Int {
  book = Casebook.new(target, files) catch _ { panic("every suggestion has the target once") }
  :run(Experiment { purpose: :divide, tests }) = suggestion.of(book) else return 0

  var most = 0
  for status in [Status.failed, :passed] {
    files.push(RunFile { name: "order-{files.size + 1}", status, text: book.file_text(tests) })
    most = max(most, most_results(target, edit files))
    _ = files.pop()
  }

  most + 1
}

fn main() {
  // Tests are numbered by name, which shouldn't have to be the order that they ran in.
  var rng = random.new(Env.args().first()?.to_int() else 1)
  var suites = List.filled_by(40, suite => suite), tests = List<Text>()
  rng.shuffle(edit suites)
  for suite in suites {
    var members = List.filled_by(15, test => "suite_{suite}::test_{test}")
    rng.shuffle(edit members)
    tests.append(members)
  }

  var files: List<RunFile> = [RunFile { name: "monday", status: :failed, text: tests.join("\n") }]
  most = most_results(tests[599], edit files)
  if most > max_results { panic("some explanation needs {most} results") }
  Console.print("No explanation needs more than {most} results.")
}
