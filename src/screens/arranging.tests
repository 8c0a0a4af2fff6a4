// Moving about in the order, and rearranging it.
import ./cases { usual_disk }
import ./driver { back_tab, down, left, open, right, shift_down }

with Fs, Disk, FileInfo, FileControl = usual_disk()

test "keys jump to suspects, suites and the target" {
  var screen = open()
  for (keys, row) in [("nnn", "• new 2"), ("n", "• add 1"), (right, "user 2"), ("t", "▶ total")] {
    screen.press(keys)
    expect screen.highlighted() == row
  }

  screen.press(right + left + left)
  expect screen.highlighted() == "user 2"
}

test "a suspect leads to its explanations, and an explanation to its spoiler" {
  var screen = open()
  screen.press("nn" + back_tab)
  expect screen.highlighted() == "cart::drop (none) fail"
  screen.press(down + down + down + "\r")
  expect screen.highlighted() == "• new 2"
}

test "moving a test changes the division, and the cursor follows the test" {
  var screen = open()
  text = screen.press(down + each("]", "}", shift_down))
  expect screen.order() == "drop add new total tax" and screen.highlighted() == "• add 1"
  expect text.contains("5 left if it fails") and text.contains("1 left if it passes")
  expect text.contains("│cart 3 1") and text.contains("• drop 2 1")
  screen.press(each("[", "\{", "\x1b[1;2A"))
  expect screen.order() == "add drop new total tax"
}

test "moving a heading moves its suite" {
  var screen = open()
  expect screen.press("}").contains("4 left if it passes")
  expect screen.order() == "new total tax add drop"
}

test "Space leaves a test out" {
  var screen = open()
  text = screen.press(down + down + " ")
  expect screen.order() == "add new total tax"
  expect text.contains("× drop 3") and text.contains("3 left if it fails")
}

test "a move that changes nothing doesn't use up the undo" {
  var screen = open()
  screen.press("}}u")
  expect screen.order() == "add drop new total tax"
}
