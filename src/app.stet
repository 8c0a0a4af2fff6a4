// The state of the interface. What the researcher can do to it is in the parts.
part app/cursor, app/arranging, app/results, app/reloading

import ./case_folder
import ./casebook { Casebook, Run, Status }
import ./design { Design, is_order_for, order_like }
import ./explanations { Explanation }
import ./notices { Notice }
import ./order { Item, Move, Order }
import ./renumbering
import ./suggestion
import ./verdict { Verdict }

// What's left to do once the folder has loaded, which may not be at the first try.
type FollowUp =
  // Select the run that she has just exported or filed.
  | select(name: Text, Status)
  // Her answer for the run at this position couldn't be saved. If she were left to press r again,
  // it might ask about another.
  | ask_again(Size)

// The state is copied for each key, so its large parts are frozen.
pub type App {
  pub readonly folder: Path,
  pub readonly book: Frozen<Casebook>,
  pub readonly verdict: Verdict,
  // Why `book` may no longer be what's in the folder.
  pub readonly load_problem: Text? = none,
  pub readonly design: Frozen<Design>,
  // The order before the last change.
  previous: Frozen<Order>? = none,
  // A row of `design`.
  pub readonly cursor: Size = 0,
  pub explanation_cursor: Size = 0,
  pub run_cursor: Size,
  follow_up: FollowUp? = none,
  // The run whose result is being asked for.
  pub readonly asked_run: Size? = none,
  pub notice: Notice? = none,
  pub is_showing_help: Bool = false,
  // The list of explanations has the focus, or had it when a dialog opened.
  pub is_in_explanations: Bool = false,
}
  // What's shown is never left over from an earlier casebook.
  claim @design.is_for(@book.value) and @verdict == verdict.of(@book.value)
  claim if @previous is some(arranged) { is_order_for(@book.value, arranged.value) }

pub fn App.open(folder: Path) -> App {
  // She starts with a notice just when the order isn't exactly that of the selected run.
  claim if succeeds {
    result.book.runs.get(result.run_cursor) is some(run)
      and (result.notice is none) == (result.design.tests == run.tests)
  }

  book = case_folder.load(folder)
  run_cursor = starting_run(book)
  run = book.runs[run_cursor]
  design = Frozen.of(Design.new(book, order_like(book, run.tests)))
  notice = if design.tests == run.tests { none } else { some(notices.copied(run, design.tests)) }
  App { folder, verdict: verdict.of(book), book: Frozen.of(book), design, run_cursor, notice }
}

// She most likely wants to carry on from her last export, or else to vary a failure.
fn starting_run(book: Casebook) -> Size {
  book.latest_waiting()
    else book.runs.find_last_where(run => run.status is :failed)
    else book.runs.size - 1
}

pub fn App.has_dialog(self) -> Bool { @asked_run is not none or @is_showing_help }
