// These tests run the real main on a fake terminal. Time is simulated, so waiting takes no time.
import file_details
import sockets { FakeSignals }
import system { FakeEnv, FakeLog, FakeStdin, FakeStdout }
import unix { FakeTerminal }
import ./samples { disk_with }

with Env = FakeEnv { vars: Map(), arguments: ["case"] },
  Fs, Disk, FileInfo, FileControl =
    disk_with([("failed/monday", "cart::add cart::drop pay::total")]),
  Log = FakeLog.new(),
  Signals = FakeSignals.new(),
  Stdin = FakeStdin { input: [], stays_open: true },
  Stdout, Console = FakeStdout.new(),
  Terminal = FakeTerminal.new()

test "q quits, and the terminal is put back" {
  // If the q were lost, the program would rightly keep running.
  run_as_written()
  Stdin.after(2s, "q")
  expect main() == 0 and Terminal.mode is :normal
  expect Stdout.out.contains("pay::total")
}

test "Ctrl-C isn't a success" {
  run_as_written()
  Stdin.after(1s, "\x03")
  expect main() == 130
}

test "the terminal is put back after SIGTERM" {
  run_as_written()  // If the signal were lost, the program would rightly keep running.
  Signals.after(1s, :term)
  _ = main()
  expect Terminal.mode is :normal and Signals.exit_signal == :term
}

test "it says so if there's no terminal" {
  Terminal.attached = false
  expect main() == 1 and Log.lines.any(line => line.contains("can't use the terminal"))
}

test "it says why a case can't be loaded" {
  io.remove("case/target.txt")
  expect main() == 1
  expect Log.lines.any(line => line.contains("case/target.txt: no such file"))
}

test "it doesn't start with a bad separator" {
  io.save("case/separator.txt", each("", "::\n/\n", ":: \n"))
  expect main() == 1 and Log.lines.any(line => line.contains("case/separator.txt"))
}

test "an order is exported in one sitting, and gets its result in the next" {
  run_as_written()
  Stdin.after(1s, "]eq")
  expect main() == 0
  Stdin.after(1s, "rpq")
  expect main() == 0
  expect io.read_text("case/passed/order-2.txt") == "pay::total\ncart::add\ncart::drop\n"
}

test "it doesn't start if a run is a link, unless that's hidden or a backup" {
  run_as_written()
  for path in ["waiting/plan.txt", "passed/plan.txt"] { Fs.write_file("case/{path}", "pay::total") }
  Fs.write_file("outside.txt", "pay::total")
  targets: List<Path> = ["plan.txt", "gone.txt", "../../outside.txt"]
  name = each("today", ".#today", "today~")
  file_details.make_symlink(targets[each(0..3)], "case/waiting/{name}")
  Stdin.after(1s, "q")
  if name == "today" {
    expect main() == 1
    expect Log.lines == ["detective: case/waiting/today is a link. Put a copy in its place"]
  } else {
    expect main() == 0 and Stdout.out.contains(" 3 runs ")
  }
}

test "she can quit with an order still waiting" {
  run_as_written()
  Stdin.after(1s, "?qerq\x1bq")
  expect main() == 0 and io.list_names("case/waiting") == ["order-2.txt"]
}
