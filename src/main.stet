// detective FOLDER
//
// Narrows down which earlier test spoils a later one, from the runs in FOLDER.
import cli
import io
import screen_io { ScreenIo }
import system
import terminal
import extra/term_ui as ui
import ./app { App }
import ./case_folder
import ./view

// Narrows down which earlier test spoils a later one.
//
// FOLDER/target.txt names the test that fails. FOLDER/passed and FOLDER/failed have a file for each
// run, which lists its tests in order, one on each line.
//
// If there's a FOLDER/separator.txt, a test's suite is its name up to the first such separator.
data Options { folder: cli.File }

Options is cli.Cli { folder as "FOLDER" }

// No run is overwritten or deleted: nothing here can replace, rewrite or remove a file.
claim never uses files except [files.read, io.make_folders, io.save_new, io.rename_new]

// A run is only made by exporting an order, and only moved by entering a result.
claim never uses files except [files.read, case_folder.export, case_folder.set_status]
claim never uses io.save_new except [case_folder.export]
claim never uses io.rename_new except [case_folder.set_status]
claim never uses case_folder.export except [App.export]
claim never uses case_folder.set_status except [App.answer]

// How long the program has to finish after a signal such as SIGTERM.
const time_to_stop = 5s

// Takes over the terminal, runs the view until it ends, and then puts the terminal back.
fn run_on_screen(edit app: App) -> ui.Ending {
  (ending, received) = terminal.full_screen(time_to_stop, screen => with ScreenIo = screen.io() {
    // Nothing uses Alt, so Esc and a quick second key are two keys.
    ui.run(
      edit app,
      ui.Options { uses_alt: false },
      (edit draft, edit provider) => with ui.View = edit provider { view.show(edit draft) },
    )
  })

  // If a signal stopped the program, it exits by that signal once main has returned.
  if received is some(signal) { Signals.exit_with_signal(signal) }
  ending
}

fn main() -> u8 {
  options = cli.read<Options>("detective") catch e { return cli.report(e) }
  var app = App.open(options.folder.path()) catch problem {
    return io.report(1, "detective: {system.unquoted_line(problem.message)}")
  }

  ending = run_on_screen(edit app) catch e {
    return io.report(1, "detective: can't use the terminal: {e}")
  }

  match ending {
    :quit => 0
    :interrupted => 130  // as a shell reports Ctrl-C
  }
}
