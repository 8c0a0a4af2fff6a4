// Suites by her own separator.
import io
import ../explanations { Explanation }
import ./cases { replace_case, use_pytest_case, usual_disk }
import ./driver { Screen, arranging_keys, down, open, right, shows_division }

with Fs, Disk, FileInfo, FileControl = usual_disk()

fn use_go_case() {
  run = "TestCart/empty TestCart/v1.5 TestCart/full TestPay/card"
  replace_case("TestPay/card", [("failed/monday.txt", run)])
}

test "her separator keeps a Go test's subtests together" {
  use_go_case()
  io.save("case/separator.txt", "/")
  var screen = open()
  text = screen.press("")
  expect screen.app.book.suites == ["TestCart", "TestPay"]
  expect ["• empty ", "• v1.5 ", "• full "].all(row => text.contains(row))
  expect screen.app.notice is none and shows_division(text, 6, 0)
  screen.press("e")
  expect io.read_text("case/waiting/order-2.txt") == io.read_text("case/failed/monday.txt")
}

test "a reload that finds a separator gathers her list and her undo" {
  use_go_case()
  var screen = open()
  expect screen.press("")
    .contains("This is the order of monday.txt, with each suite's tests gathered.")
  screen.press("{down}{down} {right}}")
  expect screen.order() == "empty card 5"

  io.save("case/separator.txt", "/")
  expect shows_division(screen.press("l"), 3, 3)
  expect screen.listing().join(", ")
    == "TestCart <, TestCart/empty, TestCart/full ×, TestCart/v1.5, TestPay, TestPay/card"
  screen.press("u")
  expect screen.export() == ["TestCart/empty", "TestCart/v1.5", "TestPay/card"]
}

test "a suite ends at the first separator, and at nothing else" {
  replace_case("pay > card", [])
  run = "a->b > links\ncart > uses std::vector\ncart > totals > adds\nsmoke\npay > card\n"
  Fs.write_file("case/failed/monday.txt", run)
  io.save("case/separator.txt", " > \r\n\r\n")
  var screen = open()
  text = screen.press("")
  expect screen.app.book.suites == ["a->b", "cart", "", "pay"] and shows_division(text, 10, 0)
  expect ["• uses std::vector ", "• totals > adds ", "(no suite)", "• smoke "].all(
    row => text.contains(row)
  )
}

test "the separator decides whether a cleaner is within reach" {
  use_pytest_case()
  var screen = open()
  var text = screen.press("")
  expect text.contains(" 2 explanations ") and text.contains("No order that keeps suites together")

  io.save("case/separator.txt", "::\n")
  if each(false, true) { screen = open() } else { screen.press("l") }
  text = screen.press("")
  expect text.contains(" 2 explanations ") and text.contains("They differ on what cleans up.")
  expect shows_division(screen.press(down + "]"), 1, 1) and screen.order() == "s K::c t"
}

test "a reload reports a bad separator, and keeps the list as it was" {
  use_pytest_case()
  if each(false, true) { io.save("case/separator.txt", "::\n") }
  var screen = open()
  screen.press(down + "]")
  arranged = screen.listing()

  io.save("case/separator.txt", each("", "::\n/\n", ":: \n"))
  expect screen.press("l").contains("The screen is out of date: case/separator.txt")
  expect screen.listing() == arranged
}

table Grouping | separator: Str? {
  guessed      | none
  by_slash     | "/"
  by_colons    | "::"
}

// Each test's suite in each of those groupings, worked out by hand.
const suites_by_grouping: Map<Text, List<Text>> = Map.of_pairs([
  ("a/f::one", ["a/f", "a", "a/f"]),
  ("a/f::K::two", ["a/f::K", "a", "a/f"]),
  ("b[1/2::3]", ["", "b[1", "b[1/2"]),
  ("a/v1.5", ["a/v1", "a", ""]),
  ("/pay::fee", ["/pay", "", "/pay"]),
  ("::a/b::c", ["::a/b", "::a", ""]),
  ("pay::K::tax", ["pay::K", "", "pay"]),
  ("pay::total", ["pay", "", "pay"]),
])

// A line is a test's name, which may be followed by the marks that `listing` adds.
fn Grouping.suite_of(self, line: Str) -> Text { suites_by_grouping[line.cut(' ').0][Int(self)] }

fn Grouping.gathered(self, lines: [Text]) -> List<Text> {
  suites = Set.of(lines.map(line => @suite_of(line))).keys()
  suites.flat_map(suite => lines.filter(line => @suite_of(line) == suite))
}

fn Grouping.save(self) {
  io.remove("case/separator.txt")
  if @separator is some(separator) { io.save("case/separator.txt", "{separator}\n") }
}

fn Screen.test_listing(self) -> List<Text> {
  @listing().filter(row => suites_by_grouping.has(row.cut(' ').0))
}

fn Screen.explanations(self) -> List<Explanation> {
  List.filled_by(@app.book.explanations.count(), number => @app.explanation_at(number))
}

// She rearranges the list, changes separator.txt, and then reloads or exports.
data Regrouping { choices: [u8; 6], grouping: Grouping, is_exporting: Bool }

test "her list, her undo and her exports follow the separator, and no explanation does" (
  steps: [Regrouping; 3],
) {
  set_time_limit(120s)
  all_tests = suites_by_grouping.keys().join(" ")
  replace_case("pay::total", [("failed/a", all_tests), ("passed/b", "a/v1.5 /pay::fee pay::total")])
  var screen = open(), loaded = Grouping.guessed
  kept = screen.explanations()
  for step in steps {
    screen.press("{arranging_keys(step.choices)}u")
    undone = screen.test_listing()
    screen.press("u")
    arranged = screen.test_listing()

    step.grouping.save()
    if step.is_exporting {
      lines = screen.export()
      expect lines == loaded.gathered(lines)
    } else {
      screen.press("l")
    }

    loaded = step.grouping
    expect screen.test_listing() == loaded.gathered(arranged) and screen.explanations() == kept
    screen.press("u")
    expect screen.test_listing() == loaded.gathered(undone)

    book = screen.app.book
    expect book.suite_of.map(suite => book.suites[suite])
      == book.tests.map(test => loaded.suite_of(test))
  }
}
