import file_details
import tasks
import ./samples { disk_with, runs_on_disk }

with Fs, Disk, FileInfo, FileControl = disk_with([
  ("failed/run-10", "a b pay::total"),
  ("passed/run-9", "b pay::total a"),
  ("passed/.DS_Store", "junk"),
])

fn problem() -> Text {
  _ = load("case") catch e { return e.message }
  "none"
}

test "runs are loaded in the order of their names, without hidden files" {
  expect runs_on_disk() == [("run-9", :passed), ("run-10", :failed)]
}

test "a name that only looks like a backup's is a run, in any subfolder" {
  status = each(Status.all)
  name = each("a.txt.bak", "a.swp", "~a", "a~.txt", "#a", "a#", "#a#.txt", "a#b#")
  Fs.write_file("case/{subfolder(status)}/{name}", "pay::total\n")
  expect runs_on_disk().has((name, status))
}

test "a problem names its file" {
  io.save("case/failed/short", "a\n")
  expect problem() == "case/failed/short doesn't run pay::total"
  io.save("case/failed/short", "pay::total\npay::total\n")
  expect problem() == "case/failed/short runs pay::total more than once"
  io.save("case/failed/short", [0xff])
  expect problem().starts_with("case/failed/short: ")
  io.save("case/target.txt", each("", "a\nb\n"))
  expect problem().starts_with("case/target.txt: It should have one line")
}

test "a subfolder that can't be read isn't taken to be empty" {
  Fs.denied = ["case/passed"]
  expect problem().starts_with("case/passed")
}

test "a case needs a run" {
  io.remove_tree("case/passed")
  io.remove_tree("case/failed")
  expect problem() == "there are no runs in case/failed or case/passed"
}

test "a case with only an editor's backup has no runs" {
  io.remove_tree("case/passed")
  io.rename("case/failed/run-10", "case/failed/monday.txt~")
  expect problem() == "there are no runs in case/failed or case/passed"
}

test "a separator keeps its spaces, but not its line ending or a byte-order mark" {
  io.save("case/passed/spaced", "cart > adds\npay::total\n")
  separator = each(" > ", " ", "::")
  io.save(
    "case/separator.txt",
    each("", "\n", "\u{feff}", "\u{feff}\r\n") + separator + each("", "\n", "\r\n\r\n"),
  )
  expect load("case").separator == separator
}

test "any test's name may be the one that has the separator, even at its start" {
  Fs.write_file("case/{subfolder(each(Status.all))}/other", "/smoke\npay::total\n")
  io.save("case/separator.txt", "/")
  expect load("case").suites == [""]
}

test "a bad separator's file is named" {
  io.save("case/separator.txt", each("", "\r\n\n", "::\n/\n", "::\n::\n", "::\n \n"))
  expect problem() == "case/separator.txt should have one line, with the separator"
  io.save("case/separator.txt", ":: \n")
  expect problem() == `case/separator.txt: no test's name has ":: "`
}

test "a separator that can't be read isn't taken to be absent" {
  match each(0..4) {
    0 => io.save("case/separator.txt", [0xff])
    1 => io.make_folders("case/separator.txt")
    2 => file_details.make_symlink("gone.txt", "case/separator.txt")
    else => {
      io.save("case/separator.txt", "::")
      Fs.denied = ["case/separator.txt"]
    }
  }

  expect problem().starts_with("case/separator.txt: ")
}

test "an exported order waits under a name of its own, until it gets a result" {
  io.save("case/passed/order-4.txt", "pay::total\n")
  expect export("case", "a\npay::total\n") == "order-5.txt"
  expect runs_on_disk().has(("order-5.txt", :waiting))
  expect set_status("case", "order-5.txt", :waiting, :failed) == "order-5.txt"
  expect io.read_text("case/failed/order-5.txt") == "a\npay::total\n" and runs_on_disk().size == 4
}

test "an export is numbered after the earlier ones, and no other name counts as one" {
  for name in ["order-9.txt", "order-30", "order-x.txt", "order-{Int.max_value()}.txt"] {
    io.save("case/passed/{name}", "pay::total\n")
  }

  expect export("case", "pay::total\n") == "order-10.txt"
}

test "a run doesn't replace another that has its name" {
  io.save("case/failed/run-9", "a\npay::total\n")
  expect set_status("case", "run-9", :passed, :failed) == "2-run-9"
  expect io.read_text("case/failed/2-run-9") == "b\npay::total\na\n"
  expect io.read_text("case/failed/run-9") == "a\npay::total\n" and runs_on_disk().size == 3
}

test "exports at the same time are all kept" {
  texts: List<Text> = ["a\npay::total\n", "b\npay::total\n", "pay::total\n"]
  saved = tasks.map(texts, text => export("case", text))
  expect saved.map(name => io.read_text("case/waiting/{name}")) == texts
}

test "after a power cut, an order is whole or absent, and no run is lost" {
  Disk.power_loss_after = each(0..16)
  text = "a\npay::total\n"
  var is_exported = false, is_recorded = false
  {
    name = export("case", text)
    is_exported = true
    _ = set_status("case", name, :waiting, :failed)
    is_recorded = true
  } catch _ {}

  Disk.restart(each(0..10))
  book = load("case")
  added = book.runs.filter(run => run.name == "order-3.txt")
  expect book.runs.size == 2 + added.size and added.all(run => book.file_text(run.tests) == text)
  statuses = added.map(run => run.status)
  if is_recorded {
    expect statuses == [:failed]
  } else if is_exported {
    // A rename between folders that's cut short can leave the file in both.
    expect statuses is [:waiting] | [:failed] | [:failed, :waiting]
  }

  if statuses.has(:waiting) {
    _ = set_status("case", "order-3.txt", :waiting, :failed)
    expect runs_on_disk().count(((_, status)) => status == :failed) == 1 + added.size
  }
}

test "a power cut while a result is corrected doesn't make a run conflict with itself" {
  Disk.power_loss_after = each(0..16)
  _ = set_status("case", "run-9", :passed, :failed) catch _ {}
  Disk.restart(each(0..10))
  expect load("case").conflict is none
}

test "however a move is cut short, the run is kept, with at most one of the results that she gave" {
  from = each(Status.all)
  to = each(Status.all.filter(status => status != from))
  text = "a\npay::total\n"
  io.make_folders("case/{subfolder(from)}")
  io.save(path_of("case", from, "moved"), text)

  // Without that kind of rename, as on NFS, a move is a link and then a removal.
  Disk.supports_new_renames = each(true, false)
  steps = each(0..=24)
  Disk.power_loss_after = steps
  is_done = (set_status("case", "moved", from, to) == "moved") catch _ { false }
  expect is_done or steps < 24  // Otherwise the last steps were never tried.
  Disk.restart(each(0..4))

  book = load("case")
  copies = book.runs.filter(run => run.name == "moved")
  expect not copies.is_empty() and copies.all(run => book.file_text(run.tests) == text)
  results = copies.map(run => run.status).filter(status => status is :passed | :failed)
  expect results.is_empty() or results == [from] or results == [to]
  if is_done { expect copies.map(run => run.status) == [to] }
}

test "a link in place of any run or subfolder is named, wherever it points" {
  for path in ["case/ci/run", "outside/run"] { Fs.write_file(path, "pay::total\n") }
  status = each(Status.all)
  io.make_folders(subfolder_path("case", status))
  link = if each(true, false) {
    subfolder_path("case", status)
  } else {
    path_of("case", status, "a")
  }

  io.remove_tree(link)

  // From one place or the other, these lead to a folder, a run, nothing, and the link itself.
  targets: List<Path> = [
    "ci", "../ci/run", "../outside", "/here/outside/run", "gone", "a", "passed",
  ]
  file_details.make_symlink(targets[each(0..7)], link)
  expect problem() == "{link.display()} is a link. Put a copy in its place"
}

test "a link that's hidden or a backup is ignored" {
  status = each(Status.all)
  io.make_folders(subfolder_path("case", status))
  file_details.make_symlink("gone", path_of("case", status, each(".#a", "a~", "#a#")))
  expect runs_on_disk() == [("run-9", :passed), ("run-10", :failed)]
}

test "links are followed for the case's own folder, target.txt and separator.txt" {
  io.rename("case/target.txt", "case/name")
  io.save("case/colons", "::")
  file_details.make_symlink("name", "case/target.txt")
  file_details.make_symlink("colons", "case/separator.txt")
  io.rename("case", "real")
  file_details.make_symlink("real", "case")
  expect load("case").separator == "::" and runs_on_disk().size == 2
  book = load("case")
  check_unchanged("case", book, book.runs[0])
}
