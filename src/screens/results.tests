// Exporting an order, and which run its result goes to.
import io
import ../samples { run_text }
import ./cases { OwnName, replace_case, swapped, usual_disk }
import ./driver { back_tab, down, end_key, escape, open, right }

with Fs, Disk, FileInfo, FileControl = usual_disk()

test "an order is exported, and its result leaves what the division said" {
  (key, folder, kept) = each(("f", "failed", 5), ("p", "passed", 1))
  var screen = open()
  text = screen.press(down + "]e")
  expect text.contains("Exported case/waiting/order-3.txt.") and text.contains("6 explanations")
  expect io.read_text("case/waiting/order-3.txt") == swapped
  expect screen.press("r").contains("What did pay::total do in case/waiting/order-3.txt?")
  expect screen.press(key).contains("Explanations: 6 before, {kept} now.")
  expect io.read_text("case/{folder}/order-3.txt") == swapped
}

test "the result goes to the exported order, after more moves or a restart" {
  var screen = open()
  screen.press(down + "]e")
  if each(false, true) {
    screen = open()
    expect screen.order() == "drop add new total tax"
  }

  expect screen.press("t]r").contains("That isn't the order on the screen.")
  expect screen.press("p").contains("cart::drop spoils, and cart::add cleans up.")
  expect io.read_text("case/passed/order-3.txt") == swapped
}

test "with several orders waiting, she's warned, and can pick one" {
  var screen = open()
  text = screen.press("e]er")
  expect text.contains("order-4.txt?") and text.contains("Several orders are waiting.")
  screen.press(escape + "\t\x1b[Arf")
  expect io.list_names("case/waiting") == ["order-4.txt"] and io.exists("case/failed/order-3.txt")
}

test "while she's asked for a result, no key changes which run it goes to" {
  var screen = open()
  screen.press("e" + down + "]er")
  io.save("case/failed/another", swapped)
  screen.press(each("l", "e", "r", "u", "s", "\t\x1b[Ar") + "p")
  expect io.list_names("case/waiting") == ["order-3.txt"]
  expect io.read_text("case/passed/order-4.txt") == swapped
}

test "an order that was exported while the screen was out of date still gets its result" {
  var screen = open()
  screen.press("e")
  io.save("case/passed/short", "cart::add\n")
  expect screen.press(down + "]e").contains("Exported case/waiting/order-5.txt.")
  io.remove("case/passed/short")
  screen.press("lrp")
  expect io.list_names("case/waiting") == ["order-3.txt"]
  expect io.read_text("case/passed/order-5.txt") == swapped
}

test "after a restart, the latest export gets the result, even if she has deleted old runs" {
  io.save("case/passed/sunday", swapped)
  var screen = open()
  screen.press("e")
  io.remove("case/passed/sunday")
  io.remove("case/passed/tuesday")
  screen.press(down + "]e")

  screen = open()
  screen.press("rp")
  expect io.list_names("case/waiting") == ["order-4.txt"]
  expect io.read_text("case/passed/order-5.txt") == swapped
}

test "after a restart, the export gets the result, and not a plan that she left waiting" {
  io.make_folders("case/waiting")
  io.save("case/waiting/plan", "cart::drop\npay::total\n")
  var screen = open()
  screen.press("]e")

  screen = open()
  screen.press("rp")
  expect io.list_names("case/waiting") == ["plan"]
  expect io.read_text("case/passed/order-4.txt") == "pay::total\ncart::drop\n"
}

test "whatever else is waiting, the latest export gets the result" (own_names: [OwnName; 3]) {
  set_time_limit(120s)
  io.make_folders("case/waiting")
  for name in own_names { io.save("case/waiting/{name.spelled()}", "pay::total\n") }

  var screen = open()
  screen.press("e{right} e")
  exported = screen.app.book.file_text(screen.app.design.tests)
  if own_names.all(name => name.spelled().ends_with("~")) {
    // Backups aren't waiting runs, so she started from monday's order.
    expect exported == "cart::add\ncart::drop\npay::total\npay::tax\n"
  } else {
    expect exported == "pay::total\ncart::add\ncart::drop\n"
  }

  if each(false, true) { screen = open() }

  // The last of these leaves tuesday selected, which isn't waiting.
  screen.press(each("", "l", "\t{end_key}{back_tab}") + "rp")
  entered = io.list_names("case/passed").filter(name => name != "tuesday")
  expect entered.map(name => io.read_text("case/passed/{name}")) == [exported]
}

test "a run whose name is taken is filed with a number in front, and stays selected" {
  replace_case("p::t", [
    ("failed/mon.txt", "a::x c::y p::t"),
    ("failed/2-mon.txt", "a::x c::y p::t"),
    ("waiting/mon.txt", "a::x p::t"),
  ])
  var screen = open()
  expect screen.press("rf").contains("Filed 3-mon.txt as failed. Explanations: 3 before, 1 now.")
  for name in ["mon.txt", "2-mon.txt"] {
    expect io.read_text("case/failed/{name}") == run_text("a::x c::y p::t")
  }

  expect screen.press("\tr").contains("What did p::t do in case/failed/3-mon.txt?")
}

test "a result is filed even if the folder then won't load, and its notice has no counts" {
  replace_case("p::t", [("failed/mon.txt", "a::x c::y p::t"), ("waiting/order-2.txt", "a::x p::t")])
  var screen = open()
  screen.press("r")
  Fs.write_file("case/passed/short", run_text("a::x"))
  text = screen.press("f")
  expect io.list_names("case/failed") == ["mon.txt", "order-2.txt"]
  expect screen.app.notice?.text == "Filed order-2.txt as failed."
  expect text.contains("The screen is out of date") and text.contains(" 3 explanations ")

  io.remove("case/passed/short")
  expect screen.press("l").contains(" 1 explanation ")
}
