// A case on disk. target.txt names the test that fails, separator.txt may say what a suite is, and
// each run is a file in the subfolder for its status. So exporting makes a new file, entering a
// result renames it, and no run's file is ever rewritten.
//
// Every function here that can fail does so with a Problem.
import file_details
import io
import ./casebook { BadRun, Casebook, Run, RunFile, Status }
import ./problems { Problem }
import ./run_names

table subfolder(status: Status) -> Str {
  :passed    => "passed"
  :failed    => "failed"
  :waiting   => "waiting"
  :set_aside => "set-aside"
}

fn subfolder_path(folder: Path, status: Status) -> Path { "{folder}/{subfolder(status)}" }

pub fn path_of(folder: Path, status: Status, name: Str) -> Path {
  "{subfolder_path(folder, status)}/{name}"
}

pub fn load(folder: Path) -> Casebook fails Problem {
  // Its suites are by the separator that has just been read, and some test's name has that.
  claim if succeeds {
    (any read_separator(case) returned given { case == folder and given == result.separator })
      and if result.separator is some(given) {
        any test in result.tests { test.contains(given) }
      }
  }

  // No subfolder is a link, and nor is any run.
  claim if succeeds {
    (every status: Status { was_no_link(subfolder_path(folder, status)) })
      and every run in result.runs { was_no_link(path_of(folder, run.status, run.name)) }
  }

  target = read_target(folder)
  separator = read_separator(folder)
  files = read_runs(folder)
  if files.is_empty() { fail problems.no_runs(folder) }

  book = Casebook.new(target, files, separator) catch BadRun(bad) {
    fail problems.bad_run(path_of(folder, bad.status, bad.name), target, bad.target_turns)
  }

  if separator is some(chosen) and not book.tests.any(test => test.contains(chosen)) {
    fail problems.unused_separator(separator_path(folder), chosen)
  }

  book
}

pub fn target_path(folder: Path) -> Path { "{folder}/target.txt" }

fn read_target(folder: Path) -> Text fails Problem {
  path = target_path(folder)
  text = io.read_text(path) catch e { fail problems.unreadable_target(e) }
  [target] = casebook.names_in(text) else fail problems.not_one_target(path)
  target
}

fn separator_path(folder: Path) -> Path { "{folder}/separator.txt" }

// Spaces count here, unlike those around a test's name.
fn read_separator(folder: Path) -> Text? fails Problem {
  claim if succeeds {
    if result is some(given) {
      any io.read_text(file, _) returned contents {
        file == separator_path(folder)
          and contents.lines().filter(line => line != "") == [given[..]]
      }
    } else {
      any io.exists(file) returned false { file == separator_path(folder) }
    }
  }

  path = separator_path(folder)
  text = {
    // Reading a broken link also fails with `missing`, but then she did mean to give a separator.
    if not io.exists(path) { return none }
    io.read_text(path)
  } catch e {
    fail problems.unreadable_separator(e)
  }

  [separator] =
    text.lines().filter(line => not line.is_empty()) else fail problems.not_one_separator(path)

  separator
}

fn read_runs(folder: Path) -> List<RunFile> fails Problem {
  claim if succeeds {
    every file in result {
      any io.read_text(path, _) returned text {
        path == path_of(folder, file.status, file.name) and text == file.text
      }
    }
  }

  claim if succeeds {
    (every status: Status { was_no_link(subfolder_path(folder, status)) })
      and every file in result { was_no_link(path_of(folder, file.status, file.name)) }
  }

  var files = List<RunFile>()
  for at, status in Status.all {
    invariant every done in Status.all[..at] { was_no_link(subfolder_path(folder, done)) }
    invariant every file in files { was_no_link(path_of(folder, file.status, file.name)) }

    refuse_link(subfolder_path(folder, status))
    for name in listed_runs(folder, status) {
      path = path_of(folder, status, name)
      refuse_link(path)
      text = io.read_text(path) catch e { fail problems.of_file(e) }
      files.push(RunFile { name, status, text })
    }
  }

  files.sort_by(file => run_names.sort_key(file.name))
  files
}

fn listed_runs(folder: Path, status: Status) -> List<Text> fails Problem {
  listed = io.list_names(subfolder_path(folder, status)) catch e {
    if e.reason is :missing { return [] }
    fail problems.of_file(e)
  }

  listed.filter(name => not run_names.is_ignored(name))
}

// A run that's a link could read another file once it's moved, and a subfolder that's a broken link
// would look as if it had no runs.
fn refuse_link(path: Path) fails Problem {
  claim succeeds == was_no_link(path)

  found = file_details.metadata(path, follow: false) catch e { fail problems.of_file(e) }
  if found?.kind == :link { fail problems.link(path) }
}

// The path itself has been looked at during this call, and wasn't a symbolic link.
spec fn was_no_link(path: Path) -> Bool {
  any file_details.metadata(file, follow) returned found {
    file == path and not follow and found?.kind != :link
  }
}

// Saves an order as a waiting run, and returns its name, which no other run has. Its number is
// above those of earlier exports, which is how `Casebook.latest_waiting` knows it.
pub fn export(folder: Path, text: Str) -> Text fails Problem {
  claim before io.save_new(_, saved, _) { saved == text.bytes }
  claim if succeeds {
    any io.save_new(path, _, _) returned _ { path == path_of(folder, :waiting, result) }
  }

  // The number depends on all four subfolders, so a link in place of any of them stops an export.
  var taken = List<Text>()
  for status in Status.all {
    refuse_link(subfolder_path(folder, status))
    taken.append(listed_runs(folder, status))
  }

  make_subfolder(folder, :waiting)
  highest = taken.filter_map(name => run_names.export_number(name)).max() else 0
  var number = max(taken.size, highest)
  loop {
    number += 1
    name = run_names.of_export(number)
    if taken.has(name) { continue }

    // Another copy of the program may have taken the name just now.
    io.save_new(path_of(folder, :waiting, name), text) catch e {
      if e.reason is :exists { continue }
      fail problems.of_file(e)
    }

    return name
  }
}

fn make_subfolder(folder: Path, status: Status) fails Problem {
  io.make_folders(subfolder_path(folder, status)) catch e { fail problems.of_file(e) }
}

// Fails unless target.txt and the run's file still name what they did when `book` was loaded, and
// neither the run nor its subfolder has become a link.
pub fn check_unchanged(folder: Path, book: Casebook, run: Run) fails Problem {
  claim succeeds == (check_names never failed and refuse_link never failed)

  check_names(target_path(folder), [book.target()], book.tests)
  path = path_of(folder, run.status, run.name)
  refuse_link(subfolder_path(folder, run.status))
  refuse_link(path)
  check_names(path, run.tests, book.tests)
}

// During this call, target.txt and the run's file have been read, and named what they do in `book`.
// The run wasn't a link, which could read another file once it had moved.
pub spec fn was_unchanged(folder: Path, book: Casebook, run: Run) -> Bool {
  path = path_of(folder, run.status, run.name)
  was_read_as(target_path(folder), [book.target()], book.tests)
    and was_read_as(path, run.tests, book.tests)
    and was_no_link(path)
}

fn check_names(path: Path, tests: [Size], all: [Text]) fails Problem {
  claim succeeds == was_read_as(path, tests, all)

  text = io.read_text(path) catch e { fail problems.of_file(e) }
  if casebook.names_in(text) != tests.map(test => all[test][..]) { fail problems.changed(path) }
}

// The file has been read during this call, and named just these tests, in this order.
spec fn was_read_as(path: Path, tests: [Size], all: [Text]) -> Bool {
  any io.read_text(file, _) returned text {
    file == path and casebook.stand_for(tests, casebook.names_in(text), all)
  }
}

// Moves a run to another subfolder, and returns its name there. That gets a number in front if the
// name is taken, by another run or by the copy that a power cut during this move can leave.
pub fn set_status(folder: Path, name: Str, from: Status, to: Status) -> Text fails Problem {
  claim never uses files except [move_run, refuse_link]
  claim before move_run(_, moved, _, _) {
    moved == path_of(folder, from, name)
      or any move_run(case, _, status, _) returned parked { moved == path_of(case, status, parked) }
  }

  claim if succeeds {
    any move_run(case, _, status, _) returned filed {
      case == folder and status == to and filed == result
    }
  }

  refuse_link(subfolder_path(folder, to))
  var path = path_of(folder, from, name)

  // A move that's cut short can leave the file at both ends. So a correction goes by way of
  // set-aside, where a run counts for nothing, and can't end up as both a pass and a failure.
  if from.outcome is not none and to.outcome is not none {
    refuse_link(subfolder_path(folder, :set_aside))
    path = path_of(folder, :set_aside, move_run(folder, path, :set_aside, name))
  }

  move_run(folder, path, to, name)
}

fn move_run(folder: Path, from: Path, to: Status, name: Str) -> Text fails Problem {
  claim before io.rename_new(moved, _, _) { moved == from }
  claim if succeeds {
    any io.rename_new(_, path, _) returned _ { path == path_of(folder, to, result) }
  }

  make_subfolder(folder, to)
  var number = 0
  loop {
    number += 1
    new_name = if number == 1 { "{name}" } else { run_names.numbered(name, number) }
    io.rename_new(from, path_of(folder, to, new_name)) catch e {
      if e.reason is :exists { continue }
      fail problems.of_file(e)
    }

    return new_name
  }
}
