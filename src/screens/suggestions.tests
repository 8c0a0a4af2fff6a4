// What s does.
import io
import ./cases { replace_case, use_pytest_case, usual_disk }
import ./driver { arranging_keys, back_tab, open, shows_division }

with Fs, Disk, FileInfo, FileControl = usual_disk()

const spoiler_check = "Suggested a check: the spoiler alone should make the target fail."
const cleaner_check = "Suggested a check: the cleaner should make the target pass."
const target_check = "Suggested a check: the target alone should pass."

test "a suggestion is one change, whatever her order was, and touches no file" {
  replace_case("p::t", [("failed/monday.txt", "a::x a::y p::t")])
  files = copy Fs.files
  var screen = open()
  suggested = screen.suggest()
  expect suggested.0 is "a::x p::t" | "a::y p::t" | "a::y a::x p::t"
  failing = if suggested.0 == "a::x p::t" { 1 } else { 2 }
  expect shows_division(screen.press(""), failing, 3 - failing)

  expect shows_division(screen.press("su"), 3, 0) and screen.order() == "x y t"
  expect Fs.files == files
  screen.press(" ")
  expect screen.order() == "t" and screen.suggest() == suggested
}

test "a suggestion tries just one of two cleaners, and checks that have been run are skipped" {
  replace_case("p::t", [
    ("failed/monday.txt", "a::s p::t"),
    ("passed/tuesday.txt", "a::s a::c b::d p::t"),
  ])
  var screen = open()
  (tests, notice) = screen.suggest()
  expect tests is "a::s a::c p::t" | "a::s b::d p::t" and shows_division(screen.press(""), 1, 1)
  expect notice == "Suggested an order of 3 tests that divides the explanations."
  expect screen.press("erp").contains("One explanation is left")
  expect screen.suggest() == ("p::t", target_check)
}

fn use_solved_case() {
  replace_case("p::t", [
    ("failed/monday.txt", "b::c a::s p::t"),
    ("passed/tuesday.txt", "a::z a::s b::c p::t"),
  ])
}

test "three checks confirm the last explanation" {
  use_solved_case()
  var screen = open()
  expect screen.press("").contains("One explanation is left: a::s spoils, and b::c cleans up.")
  expect screen.suggest() == ("a::s p::t", spoiler_check)
  screen.press("erf")
  expect screen.suggest() == ("a::s b::c p::t", cleaner_check)
  screen.press("erp")
  expect screen.suggest() == ("p::t", target_check)
  screen.press("erp")
  expect screen.suggest() == ("p::t", "Nothing is left to try.")
  screen.press("u")
  expect screen.order() == "s c t"
}

test "she's told if the suggestion is already waiting, but not if it's set aside" {
  use_solved_case()
  var screen = open()
  screen.press("se")
  expect screen.suggest()
    == ("a::s p::t", "{spoiler_check} order-3.txt is already waiting with this order.")
  screen.press("rx")
  expect screen.suggest() == ("a::s p::t", spoiler_check)
}

test "checks that go wrong lead to a target that needs no spoiler, and then to a conflict" {
  use_solved_case()
  var screen = open()
  expect screen.press("serp").contains("Explanations: 1 before, 0 now.")
  expect screen.suggest() == ("p::t", target_check)
  expect screen.press("erf")
    .contains("p::t failed in order-4.txt with nothing before it, so it needs no spoiler to fail.")
  expect screen.suggest() == ("p::t", "Nothing is left to try.")

  io.save("case/passed/friday.txt", "p::t\na::z\n")
  expect screen.press("l").contains("Order alone can't explain the failure")
  expect screen.suggest() == ("p::t", "No suggestion: order alone can't explain the failure.")
  screen.press("u")
  expect screen.order() == "s t"
}

test "the separator decides whether the suggestion divides or checks" {
  use_pytest_case()
  var screen = open()
  expect screen.suggest() == ("f.py::s f.py::t", spoiler_check)
  io.save("case/separator.txt", "::\n")
  expect screen.suggest() == ("f.py::s f.py::t", spoiler_check)
  screen.press("l")
  expect screen.suggest().0 == "f.py::s f.py::K::c f.py::t"
  expect shows_division(screen.press(""), 1, 1)
}

test "a cleaner that would split the target's suite isn't checked" {
  (path, count) = each(("passed/tuesday.txt", 1), ("waiting/later.txt", 2))
  replace_case("p::t", [("failed/monday.txt", "p::s p::t"), (path, "p::s b::c p::t")])
  var screen = open()
  expect screen.app.book.explanations.count() == count
  expect screen.suggest() == ("p::t", target_check)
}

test "s is offered and works in every panel, and is on the help page" {
  var screen = open()
  var text = screen.press(each("", "\t", back_tab))
  expect text.contains("s suggest") and text.contains("q quit")
  expect screen.suggest().1.starts_with("Suggested an order of")
  text = screen.press("?")
  expect text.contains("s suggest an order") and text.contains("q quit") and text.contains("close")
}

test "s does nothing while a dialog is open, or the screen is out of date" {
  var screen = open()
  io.save("case/passed/short", "cart::add\n")
  text = screen.press(each("?", "\tr", "l"))
  expect screen.press("s") == text and screen.order() == "add drop new total tax"
}

test "a suggestion is listed as a copy is, keeps her selection, and can be undone" (
  choices: List<u8>,
) {
  set_time_limit(120s)
  var restarted = open(), screen = open()
  screen.press(arranging_keys(choices))
  (arranged, selected) = (screen.listing(), screen.app.selected())
  expect screen.suggest() == restarted.suggest() and screen.app.selected() == selected

  suggested = screen.listing()
  screen.press("u")
  if suggested != arranged { expect screen.listing() == arranged }

  screen.press("se}\t\r")
  expect screen.listing() == suggested
}
