// Loading the folder again.
import io
import ./cases { replace_case, usual_disk }
import ./driver { arranging_keys, down, end_key, open }

with Fs, Disk, FileInfo, FileControl = usual_disk()

test "reloading takes in new runs and tests, and keeps the order" {
  var screen = open()
  screen.press(down + "]")
  io.save("case/failed/wednesday", "auth::login\ncart::drop\npay::total\n")
  text = screen.press("l")
  expect text.contains("failed wednesday") and text.contains("× login")
  expect text.contains("Every explanation blames cart::drop.")
  expect screen.order() == "drop add new total tax"
}

test "a suite that's left out keeps its place when a reload brings a new test" {
  var screen = open()
  screen.press(" ")
  io.save("case/failed/wednesday", "auth::login\ncart::drop\npay::total\n")
  screen.press("ln ")
  expect screen.order() == "drop new total tax"
}

test "reloading copes with a run that's gone, and with another target" {
  var screen = open()
  screen.press("t")
  io.remove("case/failed/monday")
  io.save("case/target.txt", "pay::tax")
  expect screen.press("lu").starts_with("Why does pay::tax fail?")
  expect screen.order() == "add new total tax"
}

test "tests that come and go change no other row, nor the selection or the undo" (
  choices: List<u8>,
) {
  set_time_limit(120s)
  var screen = open(), undisturbed = open()
  screen.press(arranging_keys(choices))
  undisturbed.press(arranging_keys(choices))

  io.save("case/passed/guests", "a_guest::a\ncart::a_guest\npay::guest\npay::total\n")
  for keys in ["l", "u"] {
    screen.press(keys)
    undisturbed.press(keys.replace("l", ""))
    expect screen.listing().filter(row => not row.contains("guest")) == undisturbed.listing()
    expect screen.order() == undisturbed.order() and screen.listing().has("pay::guest ×")
  }

  io.remove("case/passed/guests")
  screen.press("l")
  expect screen.listing() == undisturbed.listing()
}

test "if the folder can't be reloaded, the screen says so until it can" {
  var screen = open()
  io.save("case/passed/short", "cart::add\n")
  expect screen.press("ln").contains("out of date: case/passed/short doesn't run pay::total.")
  io.remove("case/passed/short")
  expect not screen.press("l").contains("out of date")
}

test "if the selected test has gone, the top row is selected" {
  replace_case("p::t", [("failed/mon.txt", "a::x p::t"), ("set-aside/old.txt", "c::y p::t")])
  var screen = open()
  expect screen.press(end_key + " ").contains(" 2 explanations ")
  expect screen.listing().last() == "c::y <"

  io.remove("case/set-aside/old.txt")
  expect screen.press("l").contains(" 1 explanation ")
  expect screen.listing() == ["a <", "a::x", "p", "p::t"]
  screen.press("]")
  expect screen.order() == "t x"
}
