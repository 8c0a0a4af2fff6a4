// Exports and answers that can't be saved, or mustn't be.
import io
import ../case_folder
import ../casebook { Status }
import ../samples { run_text, runs_on_disk }
import ./cases { replace_case, usual_disk }
import ./driver { answer_key, down, open }

with Fs, Disk, FileInfo, FileControl = usual_disk()

test "a full disk is reported, and nothing is left waiting" {
  Fs.free_bytes = 0
  var screen = open()
  expect screen.press("e").contains("Can't export the order")
  expect screen.press("r").contains("No order is waiting")
}

test "trying again after a result couldn't be saved doesn't give it to an older order" {
  var screen = open()
  screen.press("e" + down + "]er")
  Disk.syncs_before_failure = each(0..6)
  text = screen.press("p")
  Disk.syncs_before_failure = none
  if text.contains("Can't save the result") { screen.press("rp") }
  expect io.list_names("case/waiting") == ["order-3.txt"]
}

test "wherever the disk fails, trying again files her run, and no other" {
  var screen = open()
  is_correction = each(false, true)
  screen.press("e" + down + "]er" + if is_correction { "f\tr" } else { "" })
  Disk.failing_changes = [each(0..12)]
  if each(false, true) { Fs.files["case/failed/unreadable"] = [0xff] }
  text = screen.press("p")

  Disk.failing_changes = []
  io.remove("case/failed/unreadable")
  if text.contains("Can't save the result") { screen.press("lrp") }
  runs = case_folder.load("case").runs.map(run => "{run.name} {run.status.label}")
  expect runs == ["monday failed", "order-3.txt waiting", "order-4.txt passed", "tuesday passed"]
}

test "two copies of the program can't both give one run a result" {
  var first = open()
  first.press("e")
  var second = open()
  first.press("r")
  second.press("r")
  first.press("f")
  text = second.press("p")
  expect text.contains("Can't save the result") and text.contains("failed order-3.txt")
  expect io.list_names("case/passed") == ["tuesday"]
}

test "no result is taken while the list of runs is out of date" {
  var screen = open()
  screen.press("e")
  io.save("case/passed/short", "cart::add\n")
  expect screen.press("]erf").contains("out of date")
  expect io.list_names("case/waiting") == ["order-3.txt", "order-5.txt"]
}

test "an export that she has edited takes no result until she's been asked again" {
  replace_case("p::t", [("failed/mon.txt", "a::x c::y p::t")])
  var screen = open()
  screen.press("se")
  expect io.read_text("case/waiting/order-2.txt") == run_text("a::x p::t")
  io.save("case/waiting/order-2.txt", run_text("c::y a::x p::t"))

  expect screen.press("rf").contains("Can't save the result: case/waiting/order-2.txt has changed.")
  expect io.exists("case/waiting/order-2.txt") and screen.app.book.explanations.count() == 3
  expect screen.dialog().contains("That isn't the order on the screen.")
  expect screen.press("f").contains("Filed order-2.txt as failed. Explanations: 3 before, 2 now.")
}

test "a blank line and another run don't stop a result" {
  replace_case("p::t", [("failed/mon.txt", "a::x c::y p::t")])
  var screen = open()
  screen.press("se")
  io.save("case/waiting/order-2.txt", "a::x\n\np::t\n")
  Fs.write_file("case/set-aside/mon.txt", run_text("a::x c::y p::t"))
  expect screen.press("rf").contains("Filed order-2.txt as failed. Explanations: 3 before, 1 now.")
}

test "an answer about the old target doesn't count for the new one" {
  replace_case("p::t", [
    ("failed/mon.txt", "a::x c::y p::t"),
    ("waiting/order-2.txt", "c::y a::x p::t"),
  ])
  var screen = open()
  screen.press("r")
  io.save("case/target.txt", "c::y\n")
  files = copy Fs.files
  expect screen.press("p").contains("Can't save the result: case/target.txt has changed.")
  expect Fs.files == files
  expect screen.dialog().contains("What did c::y do in case/waiting/order-2.txt?")
}

// What a file may have by the time that she answers, and what she's then told of it.
table RunEdit | text: Str                            | fault: Str? {
  untouched   | "a::x\np::t\nc::y\n"                 | none
  padded      | "\u{feff}\n a::x\t\r\n\np::t \nc::y" | none
  reordered   | "c::y\np::t\na::x\n"                 | " has changed."
  cut_short   | "a::x\np::t\n"                       | " has changed."
  extended    | "a::x\np::t\nc::y\nd::new\n"         | " has changed."
  repeated    | "a::x\na::x\np::t\nc::y\n"           | " has changed."
  emptied     | ""                                   | " has changed."
  removed     | ""                                   | ": no such file or folder"
}

table TargetEdit | text: Str       | fault: Str? {
  untouched      | "p::t"          | none
  padded         | "\n  p::t \r\n" | none
  replaced       | "a::x\n"        | " has changed."
  extended       | "p::t\na::x\n"  | " has changed."
  emptied        | ""              | " has changed."
  removed        | ""              | ": no such file or folder"
}

test "any answer is filed if its run and the target are as she was asked, and otherwise none is" {
  set_time_limit(120s)
  (from, to) = (each(Status.all), each(Status.passed, Status.failed, Status.set_aside))
  (run_edit, target_edit) = (each(RunEdit.all), each(TargetEdit.all))
  path = case_folder.path_of("case", from, "run")
  replace_case("p::t", [])
  Fs.write_file(path.display(), RunEdit.untouched.text)
  var screen = open()
  screen.press("\tr")

  if run_edit is :removed { io.remove(path) } else { io.save(path, run_edit.text) }
  io.save("case/target.txt", target_edit.text)
  if target_edit is :removed { io.remove("case/target.txt") }
  files = copy Fs.files
  screen.press(answer_key(to))

  fault = target_edit.fault.map(fault => "case/target.txt{fault}")
    else run_edit.fault.map(fault => "{path.display()}{fault}")
  if fault is some(reason) {
    expect screen.app.notice?.text == "Can't save the result: {reason}" and Fs.files == files

    // She's asked again as soon as the folder loads.
    io.save(path, RunEdit.untouched.text)
    io.save("case/target.txt", "p::t")
    screen.press("l")
    expect screen.dialog().contains("do in {path.display()}?")
  } else {
    expect runs_on_disk() == [("run", to)] and screen.dialog() == ""
  }
}

test "if the run has gone, she's asked about it where it now is, or not at all" {
  replace_case("p::t", [("failed/mon.txt", "a::x c::y p::t"), ("waiting/mon.txt", "a::x p::t")])
  var screen = open()
  screen.press("r")
  is_moved = each(true, false)
  if is_moved {
    io.rename("case/waiting/mon.txt", "case/failed/2-mon.txt")
  } else {
    io.remove("case/waiting/mon.txt")
  }

  files = copy Fs.files
  screen.press("p")
  expect Fs.files == files
  expect screen.app.notice?.text
    == "Can't save the result: case/waiting/mon.txt: no such file or folder"

  question = screen.dialog()
  if is_moved {
    expect question.starts_with("Correct a result") and question.contains("case/failed/2-mon.txt?")
  } else {
    expect question == ""
  }
}
