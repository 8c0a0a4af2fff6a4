// What the screen shows, at any size.
import io
import extra/tui { Style }
import ./cases { open_on_failure, replace_case, usual_disk }
import ./driver { Screen, down, escape, open }

with Fs, Disk, FileInfo, FileControl = usual_disk()

test "it starts with the order that failed, which divides nothing" {
  var screen = open()
  text = screen.press("")
  expect text.starts_with("Why does pay::total fail? 3 tests could be the spoiler.")
  expect text.contains("6 left if it fails") and text.contains("█ 0 left if it passes")
  expect screen.order() == "add drop new total tax"
}

test "each explanation is listed with what it predicts for the order" {
  var screen = open((80, 40))
  text = screen.press(down + "]")
  expect text.contains("6 explanations")
  expect text.contains("cart::add pay::tax fail") and text.contains("cart::drop (none) fail")
  expect text.contains("cart::drop cart::add pass")
}

test "a conflict is announced" {
  Fs.files["case/passed/again"] = Fs.files["case/failed/monday"]
  var screen = open()
  expect screen.press("")
    .contains("Order alone can't explain the failure: again passed and monday failed")
}

test "a case whose only test is the target can be used" {
  io.remove_tree("case/passed")
  io.save("case/failed/monday", "pay::total\n")
  var screen = open()
  expect screen.press("n] \t\r\t\rerf")
    .contains("pay::total failed in monday with nothing before it")
}

test "the help fits on a small terminal, and Esc closes it" {
  var screen = open()
  text = screen.press("?")
  expect text.contains("An explanation names a spoiler") and text.contains("close")
  expect not screen.press(escape).contains("An explanation names")
}

test "a screen of any size can be drawn" (columns: u8, rows: u8) {
  var screen = open((Int(columns), Int(rows)))
  screen.press(down + "]")
}

test "q closes the help, does nothing in the question, and otherwise quits" {
  var screen = open_on_failure("a::x c::y p::t")
  expect screen.press("?").contains("╭ Help ─") and not screen.press("q").contains("╭ Help ─")
  question = screen.press("er")
  expect question.contains("What did p::t do") and screen.press("q") == question
  expect not screen.session.has_quit()
  screen.press(escape + "q")
  expect screen.session.has_quit()
}

test "a tab in a name is a space in a sentence, and is still a tab in an export" {
  run = "a::x\np::a\tb\n"
  replace_case("p::a\tb", [])
  Fs.write_file("case/failed/mon.txt", run)
  var screen = open()
  expect screen.render().text().starts_with("Why does p::a b fail?")
  screen.press("e")
  expect io.read_text("case/waiting/order-2.txt") == run
}

// The style in which these words are drawn. They have to be on one row.
fn Screen.style_of(edit self, words: Str) -> Style? {
  @render().runs().flat_map(row => row).first_where(run => run.text.contains(words))?.style
}

test "the verdict's style says whether it's news, and a message's whether it's an error" {
  (tests, verdict, style) = each(
    ("a::x c::y p::t", "could be the spoiler", Style {}),
    ("a::x p::t", "One explanation is left", Style { color: :cyan }),
    ("p::t a::x", "needs no spoiler", Style { color: :yellow, bold: true }),
  )
  var screen = open_on_failure(tests)
  screen.press("r")
  expect screen.style_of("Why does") == Style { bold: true } and screen.style_of(verdict) == style
  expect screen.style_of("No order is waiting") == Style { color: :cyan }

  Fs.denied = ["case/failed"]
  screen.press("e")
  for words in ["Can't export", "out of date"] {
    expect screen.style_of(words) == Style { color: :red, bold: true }
  }
}
