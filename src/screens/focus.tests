// Where the focus goes when the list of explanations disappears.
import file_details
import io
import ../samples { run_text }
import ./cases { replace_case, usual_disk }
import ./driver { back_tab, escape, open }

with Fs, Disk, FileInfo, FileControl = usual_disk()

test "after a result removes the list of explanations, r doesn't correct it" {
  replace_case("p::t", [("failed/mon.txt", "a::x p::t"), ("waiting/order-2.txt", "a::x p::t")])
  var screen = open()
  screen.press("\t\tr")
  expect screen.dialog().starts_with("Result What did")
  expect screen.press("p").contains("Filed order-2.txt as passed. Explanations: 1 before, 0 now.")
  expect screen.session.focused_name() == "order"
  expect screen.press("r").contains("No order is waiting")
}

test "however the list of explanations goes, its focus goes to the order, and no other moves" {
  replace_case("p::t", [("failed/mon.txt", "a::x p::t"), ("waiting/order-2.txt", "a::x p::t")])
  var screen = open()
  screen.press(each("", "\t", "\t\t", back_tab, back_tab + back_tab, "\t\t?" + escape))
  had_focus = screen.session.focused_name() else panic("nothing has the focus")

  // Each is the keys before and after a pass arrives that leaves no explanation.
  (before, after) = each(("", "l"), ("", "e"), ("r", "p"), ("r", "x"), ("r", "{escape}l"))
  screen.press(before)
  Fs.write_file("case/passed/tue.txt", run_text("a::x p::t"))

  // If her answer can't be saved, the list goes while the question is still open.
  is_refused = after is "p" | "x" and each(false, true)
  if is_refused { Disk.failing_changes = [0] }
  screen.press(after)
  if is_refused { screen.press(each(escape, after)) }

  expect screen.app.book.explanations.count() == 0
  expect screen.session.focused_name() == if had_focus == "runs" { "runs" } else { "order" }
  screen.press("\t")
  expect screen.session.focused_name() == if had_focus == "runs" { "order" } else { "runs" }
}

test "the explanations' focus goes to the order, even if the question comes back as they go" {
  replace_case("p::t", [("failed/mon.txt", "a::x p::t"), ("waiting/order-2.txt", "a::x p::t")])
  var screen = open()
  screen.press("\t\tr")
  file_details.make_symlink("gone", "case/passed")
  expect screen.press("p").contains("Can't save the result")
  io.remove("case/passed")
  Fs.write_file("case/passed/tue.txt", run_text("a::x p::t"))
  expect screen.press("l").contains("What did p::t do in case/waiting/order-2.txt?")
  screen.press(each("p", escape))
  expect screen.session.focused_name() == "order"
}
