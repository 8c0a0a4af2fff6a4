// What b does.
import ../names
import ./cases { open_on_failure, replace_case, usual_disk }
import ./driver { Screen, back_tab, down, home_key, open, shows_division }

with Fs, Disk, FileInfo, FileControl = usual_disk()

// Presses b on a test, which has to stay selected and get its notice. Returns the screen's text.
fn Screen.put_before_target(edit self, name: Str) -> ignorable Text {
  @select(name)
  selected = @app.selected()
  text = @press("b")
  expect text.contains("{name} now runs just before the target.") and @app.selected() == selected
  expect @highlighted().starts_with("• {names.split(name, none).1}")
  text
}

test "b moves a test down to the target, and that order is exported" {
  var screen = open_on_failure("p::x p::y p::z p::t")
  expect shows_division(screen.put_before_target("p::x"), 4, 2)
  expect screen.export() == ["p::y", "p::z", "p::x", "p::t"]
}

test "b moves a test up past the target, and a second b doesn't use up the undo" {
  var screen = open_on_failure("p::x p::t p::y p::z")
  expect shows_division(screen.put_before_target("p::z"), 2, 1) and screen.order() == "x z t y"
  screen.put_before_target("p::z")
  expect shows_division(screen.press("u"), 3, 0) and screen.order() == "x t y z"
}

test "b moves the test's suite, and not the target's" {
  var screen = open_on_failure("a::x c::y d::z p::t")
  expect shows_division(screen.put_before_target("a::x"), 4, 2) and screen.order() == "y z x t"
}

test "b puts back just the selected test, and one u undoes both that and the move" {
  var screen = open_on_failure("p::x p::y p::z p::t")
  screen.press("{down} {down} ")
  expect shows_division(screen.put_before_target("p::x"), 3, 3)
  expect screen.listing() == ["p", "p::y ×", "p::z", "p::x <", "p::t"]
  screen.press("u")
  expect screen.listing() == ["p", "p::x × <", "p::y ×", "p::z", "p::t"]
}

test "b changes nothing if only tests that are left out come between" {
  var screen = open_on_failure("p::x p::y p::z p::t")
  screen.select("p::z")
  screen.press(" ")
  screen.put_before_target("p::y")
  expect screen.listing() == ["p", "p::x", "p::y <", "p::z ×", "p::t"]
  screen.press("u")
  expect screen.order() == "x y z t"
}

test "b on the target or a suite asks for another test, and keeps her list and her undo" {
  var screen = open_on_failure("p::x p::y p::z p::t")
  screen.press(down + "]" + each("t", home_key))
  arranged = screen.listing()
  expect screen.press("b").contains("Select another test to run just before the target.")
  expect screen.listing() == arranged
  screen.press("u")
  expect screen.order() == "x y z t"
}

test "b does nothing in the other panels, or while a dialog is open" {
  var screen = open_on_failure("p::x p::y p::z p::t")
  text = screen.press(down + each("\t", back_tab, "?", "er"))
  expect screen.press("b") == text and screen.order() == "x y z t"
}

test "b works while the screen is out of date, as a move does" {
  var screen = open_on_failure("p::x p::y p::z p::t")
  Fs.write_file("case/passed/short", "p::x\n")
  screen.press("l")
  expect screen.put_before_target("p::x").contains("out of date") and screen.order() == "y z x t"
}

test "b builds an order up from the target alone" {
  replace_case("p::t", [
    ("failed/monday.txt", "a::x p::t"),
    ("passed/tuesday.txt", "a::x c::y p::t"),
  ])
  var screen = open()
  expect screen.suggest().0 == "p::t"
  expect shows_division(screen.put_before_target("a::x"), 1, 0) and screen.order() == "x t"
  expect shows_division(screen.put_before_target("c::y"), 0, 1) and screen.order() == "x y t"
}

test "b is on the help page, all of which fits, and isn't on the key line" {
  var screen = open()
  expect screen.press("")
    .ends_with("╯ [ move up ] down space in/out s suggest e export r result ? help q quit")
  text = screen.press("?")
  expect text.contains("b run the selected test just before the target")
  expect ["╭ Help ─", "teaches the most.", "q quit", "escape close"].all(
    part => text.contains(part)
  )
  expect text.ends_with("╰{"─".repeat(74)}╯")
}

test "she's told when no explanation fits, and b doesn't change that" {
  replace_case("p::t", [("failed/monday.txt", "a::x p::t"), ("failed/tuesday.txt", "c::y p::t")])
  verdict = "No one spoiler with at most one cleaner fits all of these runs. More tests may be involved, or a result may be wrong."
  var screen = open()
  expect screen.press("").contains(verdict)
  expect screen.put_before_target("a::x").contains(verdict) and screen.order() == "y x t"
}
