// Changing a result that's already filed.
import io
import ../case_folder
import ../casebook { Status }
import ../samples { run_text, runs_on_disk }
import ./cases { replace_case, usual_disk }
import ./driver { back_tab, down, escape, open }

with Fs, Disk, FileInfo, FileControl = usual_disk()

test "an old result can only be changed from the list of runs" {
  var screen = open()
  screen.press("rp")
  expect screen.press("r").contains("No order is waiting") and io.exists("case/failed/monday")
  screen.press("\t" + down)
  expect screen.press("rx")
    .contains("Filed tuesday as set aside, in place of passed. Explanations: 6 before, 9 now.")
  expect screen.press("rp").contains("Explanations: 9 before, 6 now.")
}

test "entering the result that a run already has leaves its file alone" {
  var screen = open()
  expect screen.press("\tr").contains("case/failed/monday?")
  expect not screen.press("f").contains("What did") and io.list_names("case/failed") == ["monday"]
}

test "entering the other result for a known order is announced, and can be taken back" {
  var screen = open()
  expect screen.press("erp")
    .contains("Order alone can't explain the failure: monday failed and order-3.txt passed")
  expect screen.press("\trf").contains("3 tests could be the spoiler.")
}

test "a correction is called one, before and after" {
  replace_case("p::t", [("failed/mon.txt", "a::x c::y p::t")])
  var screen = open()
  screen.press("\tsr")
  expect screen.dialog().starts_with(
    "Correct a result This run is already filed as failed. Another answer changes that. What did"
  )
  expect screen.press("p")
    .contains("Filed mon.txt as passed, in place of failed. Explanations: 3 before, 1 now.")
  expect screen.press("r").contains("This run is already filed as passed.")
  expect screen.press("f")
    .contains("Filed mon.txt as failed, in place of passed. Explanations: 1 before, 3 now.")
}

// She presses a key, or else another copy of the program moves the selected run.
type Turn = key(u8) | moved_elsewhere(Status)

test "whatever leads to it, she's told before and after a filed result changes, and only then" (
  turns: [Turn; 12],
) {
  set_time_limit(120s)
  keys: List<Str> = ["\t", back_tab, down, "s", "e", "l", escape, "r", "rp", "rf", "rx", "p"]
  var screen = open()
  screen.press("e\t")
  for turn in turns {
    match turn {
      :moved_elsewhere(status) => {
        name = screen.app.book.runs[screen.app.run_cursor].name
        (_, from) = runs_on_disk().first_where(run => run.0 == name) else panic("a run was lost")
        if from != status { _ = case_folder.set_status("case", name, from, status) }
      }
      :key(choice) => {
        key = keys[choice % keys.size]
        if key is "rp" | "rf" | "rx" { screen.press("r") }
        (question, before) = (screen.dialog(), runs_on_disk())
        text = screen.press(if key is "rp" | "rf" | "rx" { key[1..] } else { key })
        after = runs_on_disk()
        (name, from) = before.first_where(run => not after.has(run)) else continue
        (_, to) = after.first_where(run => run.0 == name) else panic("a run was lost")
        if from is :waiting {
          expect question.starts_with("Result What did")
          expect text.contains("Filed {name} as {to.label}. Explanations")
        } else {
          warning = "This run is already filed as {from.label}. Another answer changes that."
          expect question.starts_with("Correct a result {warning} What did")
          expect text.contains("Filed {name} as {to.label}, in place of {from.label}. Explanations")
        }
      }
    }
  }
}

test "a correction keeps its name, and leaves alone a set-aside run that has the same one" {
  replace_case("p::t", [("failed/mon.txt", "a::x c::y p::t"), ("set-aside/mon.txt", "c::y p::t")])
  var screen = open()
  expect screen.press("\trp")
    .contains("Filed mon.txt as passed, in place of failed. Explanations: 3 before, 1 now.")
  expect runs_on_disk() == [("mon.txt", :passed), ("mon.txt", :set_aside)]
  expect io.read_text("case/passed/mon.txt") == run_text("a::x c::y p::t")
  expect io.read_text("case/set-aside/mon.txt") == run_text("c::y p::t")
}
