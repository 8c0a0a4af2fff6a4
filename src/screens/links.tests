// Runs and subfolders that become symbolic links.
import file_details
import io
import ../case_folder
import ../casebook { Status }
import ../samples { run_text }
import ./cases { replace_case, usual_disk }
import ./driver { answer_key, open }

with Fs, Disk, FileInfo, FileControl = usual_disk()

test "a run that has become a link takes no result" {
  replace_case("p::t", [
    ("failed/mon.txt", "a::x p::t"),
    ("waiting/plan.txt", "a::x p::t"),
    ("waiting/today", "a::x p::t"),
    ("passed/plan.txt", "c::y p::t"),
  ])
  var screen = open()
  screen.press("r")
  io.remove("case/waiting/today")
  file_details.make_symlink("plan.txt", "case/waiting/today")
  expect screen.press("p").contains("The screen is out of date: case/waiting/today is a link.")
  expect io.list_names("case/waiting") == ["plan.txt", "today"]

  io.remove("case/waiting/today")
  io.save("case/waiting/today", run_text("a::x p::t"))
  screen.press("l")
  expect screen.press("p").contains("Order alone can't explain the failure")
}

test "her passes don't stop counting when their subfolder becomes a link" {
  replace_case("p::t", [("failed/mon.txt", "a::x c::y p::t"), ("passed/tue.txt", "a::x c::y p::t")])
  var screen = open()
  io.rename("case/passed", "case/ci")
  file_details.make_symlink(if each(true, false) { "ci-old" } else { "ci" }, "case/passed")
  var text = screen.press("l")
  expect text.contains(" 2 runs ") and text.contains("Order alone can't explain the failure")
  expect text.contains(
    "The screen is out of date: case/passed is a link. Put a copy in its place. Fix that, and press l."
  )

  io.remove("case/passed")
  text = screen.press("l")
  expect text.contains(" 1 run ") and text.contains(" 3 explanations ")
  expect not text.contains("out of date")
}

// Moves a subfolder or a run out of the way, and leaves a link, which may be broken.
fn replace_by_link(path: Path, is_broken: Bool) {
  io.rename(path, "case/moved")
  file_details.make_symlink(if is_broken { "gone" } else { "/here/case/moved" }, path)
}

test "no answer goes through a link that's appeared since the load, and no other link stops one" {
  set_time_limit(120s)
  (from, to) = (each(Status.all), each(Status.passed, Status.failed, Status.set_aside))
  replace_case("p::t", [])
  for name in ["passed", "failed", "waiting", "set-aside"] { io.make_folders("case/{name}") }
  run = case_folder.path_of("case", from, "run")
  io.save(run, "p::t\n")
  var screen = open()
  screen.press("\tr")

  // With none, the link is the run itself.
  linked: Status? = each(none, :passed, :failed, :waiting, :set_aside)
  link: Path = if linked is some(status) { "case/{status.label.replace(" ", "-")}" } else { run }
  replace_by_link(link, is_broken: each(false, true))
  files = copy Fs.files
  screen.press(answer_key(to))

  problem = "{link.display()} is a link. Put a copy in its place"
  is_swap = (from, to) is (:passed, :failed) | (:failed, :passed)
  if linked is none or linked == from or linked == to or (linked == :set_aside and is_swap) {
    expect screen.app.notice?.text == "Can't save the result: {problem}" and Fs.files == files
  } else {
    expect io.exists(case_folder.path_of("case", to, "run"))
  }

  expect screen.press("l").contains("The screen is out of date: {problem}.")
}

test "a subfolder that's a link stops an export, and a run that's one doesn't" {
  io.make_folders("case/waiting")
  var screen = open()
  is_run = each(false, true)
  link: Path = if is_run { "case/passed/tuesday" } else { "case/{each("waiting", "passed")}" }
  replace_by_link(link, is_broken: each(false, true))
  files = copy Fs.files
  text = screen.press("e")
  problem = "{link.display()} is a link. Put a copy in its place"
  expect text.contains("out of date: {problem}")
  if is_run {
    expect text.contains("Exported case/waiting/order-3.txt.")
  } else {
    expect text.contains("Can't export the order: {problem}") and Fs.files == files
  }
}
