// Copying a run's order, at the start or with Enter.
import io
import ../model
import ./cases { replace_case, suite_in, usual_disk }
import ./driver { down, open }

with Fs, Disk, FileInfo, FileControl = usual_disk()

test "a run's order can be copied, and that can be undone" {
  var screen = open()
  expect screen.press("\t" + down + "\r").contains("This is the order of tuesday.")
  expect screen.order() == "new add tax total"
  expect not screen.press("u").contains("This is") and screen.order() == "add drop new total tax"
}

test "a shuffled run is gathered when it's copied" {
  io.save("case/failed/wednesday", "cart::drop\npay::total\ncart::add\n")
  var screen = open()
  expect screen.press("\t\r").contains("wednesday, with each suite's tests gathered")
  expect screen.order() == "drop add total"
}

test "she's told when a copy drops a test's second turn" {
  io.save("case/failed/wednesday", "cart::drop\ncart::add\ncart::drop\npay::total\n")
  var screen = open()
  expect screen.press("\t\r").contains("order of wednesday, with only each test's first turn.")
  expect screen.order() == "drop add total"
}

test "the notice names each way in which a copy differs from its run, and no other" {
  tests = List.filled_by(each(1..=4), _ => each("cart::add", "cart::drop", "pay::tax"))
  file_text = "{tests.join("\n")}\npay::total\n"
  io.save("case/failed/wednesday", file_text)
  var screen = open()
  text = screen.press("\t\r")

  first_turns = Set.of(file_text.lines().map(name => Text(name))).keys()
  expect text.contains("first turn") == (first_turns.size < file_text.lines().size)
  expect text.contains("gathered") != model.is_together(first_turns.map(name => suite_in(name)))
}

test "she's told at the start that the first order gathers its run's suites" {
  replace_case("f.py::three", [("failed/monday.txt", "f.py::one f.py::K::two f.py::three")])
  var screen = open()
  expect screen.press("")
    .contains("This is the order of monday.txt, with each suite's tests gathered.")
  expect screen.order() == "one three two"
}

test "she's told at the start that the first order drops a test's second turn" {
  replace_case("p::t", [("failed/monday.txt", "a::x a::y a::x p::t")])
  var screen = open()
  expect screen.press("")
    .contains("This is the order of monday.txt, with only each test's first turn.")
}

test "a first order that isn't exactly its run's has the notice of a copy, and no other has one" {
  tests = List.filled_by(each(1..=3), _ => each("cart::add", "cart::drop", "pay::tax"))
  file_text = "{tests.join("\n")}\npay::total\n{each("", "cart::add\n")}"
  Fs.write_file("case/{each("failed", "waiting")}/wednesday", file_text)
  var screen = open()
  at_start = screen.app.notice
  is_exact = screen.app.book.file_text(screen.app.design.tests) == file_text
  expect screen.press("").contains("This is the order of wednesday") != is_exact

  screen.press("\t\r")
  expect at_start == if is_exact { none } else { screen.app.notice }
}
