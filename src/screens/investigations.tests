// Whole sittings, with drawn keys.
import io
import ../design { Row }
import ../explanations { Explanation }
import ../model
import ./cases { suite_in, usual_disk }
import ./driver { Screen, arranging_keys, open }

with Fs, Disk, FileInfo, FileControl = usual_disk()

// The result that the researcher would get if drop spoils and add cleans.
fn true_result(file_text: Str) -> Str {
  var is_spoiled = false
  for name in file_text.lines() {
    if name == "pay::total" { break }
    if name == "cart::drop" { is_spoiled = true }
    if name == "cart::add" { is_spoiled = false }
  }

  if is_spoiled { "f" } else { "p" }
}

// The names in these rows of the list, without those that are crossed out.
fn Screen.listed_names(self, is_wanted: fn(Row) -> Bool) -> Text {
  var listed = List<Text>()
  for row in @app.design.rows {
    if is_wanted(row) and row.item is :test(test) and @app.design.order.includes(test) {
      listed.push(@app.book.tests[test])
    }
  }

  listed.join(" ")
}

// Each is an experiment's choices of keys.
type Experiments = List<List<u8>> where it.size <= 5

test "any investigation keeps the true explanation, and goes as the division said" (
  experiments: Experiments,
) {
  var screen = open()
  for choices in experiments {
    screen.press(arranging_keys(choices))
    shown = screen.app.design.total
    screen.press("e")
    [name] = io.list_names("case/waiting") else panic("one order should be waiting")
    exported = io.read_text("case/waiting/{name}")
    expect model.is_together(exported.lines().map(line => suite_in(line)))
    expect exported.lines().join(" ") == screen.listed_names(_ => true)
    expect screen.listed_names(row => not row.is_after_target).ends_with("pay::total")

    result = true_result(exported)
    screen.press("]r{result}")
    book = screen.app.book
    expect book.explanations.count() == if result == "f" { shown.failing } else { shown.passing }
    expect book.tests[..2] == ["cart::add", "cart::drop"]
    expect book.explanations.has(Explanation { spoiler: 1, cleaner: 0 })
  }
}

test "no keys or clicks crash it or lose a run" (choices: List<u8>) {
  var screen = open(), run_count = 2
  screen.press("")
  for choice in choices.first_items(60) {
    events = screen.session.active_events()
    screen.session.send_event(events[choice % events.size])
    screen.press("")
    expect screen.app.load_problem is none and screen.app.book.runs.size >= run_count
    run_count = screen.app.book.runs.size
  }
}
