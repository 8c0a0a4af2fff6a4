// Why a case can't be loaded or changed, in words for the user.
import io
import ./shorten

pub data Problem { message: Text }

const target_advice = "It should have one line, with the name of the test that fails."

// A subfolder or a run couldn't be used, or a file isn't as it was loaded.
pub fn of_file(error: io.Error) -> Problem {
  Problem {
    message: match error.reason {
      :link => "{error.path} is a link. Put a copy in its place"
      :changed => "{error.path} has changed."
      else => error.unquoted()
    },
  }
}

pub fn link(path: Path) -> Problem { of_file(io.error(path, :link)) }

pub fn changed(path: Path) -> Problem { of_file(io.error(path, :changed)) }

pub fn unreadable_target(error: io.Error) -> Problem {
  Problem { message: "{error.unquoted()}. {target_advice}" }
}

pub fn not_one_target(path: Path) -> Problem {
  Problem { message: "{path.display()}: {target_advice}" }
}

pub fn unreadable_separator(error: io.Error) -> Problem { Problem { message: error.unquoted() } }

pub fn not_one_separator(path: Path) -> Problem {
  Problem { message: "{path.display()} should have one line, with the separator" }
}

pub fn unused_separator(path: Path, separator: Str) -> Problem {
  Problem { message: "{path.display()}: no test's name has \"{shorten.name(separator)}\"" }
}

pub fn no_runs(folder: Path) -> Problem {
  Problem { message: "there are no runs in {folder.display()}/failed or {folder.display()}/passed" }
}

// The run doesn't have the target just once.
pub fn bad_run(path: Path, target: Str, target_turns: Size) -> Problem {
  name = shorten.name(target)
  fault = if target_turns == 0 { "doesn't run {name}" } else { "runs {name} more than once" }
  Problem { message: "{path.display()} {fault}" }
}
