// The state of the interface, and what the researcher can do to it.
import ./case_folder
import ./casebook { Casebook, Run, Status }
import ./design { Design, is_order_for, order_like }
import ./explanations { Explanation }
import ./notices { Notice }
import ./order { Item, Move, Order }
import ./renumbering
import ./suggestion
import ./verdict { Verdict }

// What's left to do once the folder has loaded, which may not be at the first try.
type FollowUp =
  // Select the run that she has just exported or filed.
  | select(name: Text, Status)
  // Her answer for the run at this position couldn't be saved. If she were left to press r again,
  // it might ask about another.
  | ask_again(Size)

// The state is copied for each key, so its large parts are frozen.
pub type App {
  pub readonly folder: Path,
  pub readonly book: Frozen<Casebook>,
  pub readonly verdict: Verdict,
  // Why `book` may no longer be what's in the folder.
  pub readonly load_problem: Text? = none,
  pub readonly design: Frozen<Design>,
  // The order before the last change.
  previous: Frozen<Order>? = none,
  // A row of `design`.
  pub readonly cursor: Size = 0,
  pub explanation_cursor: Size = 0,
  pub run_cursor: Size,
  follow_up: FollowUp? = none,
  // The run whose result is being asked for.
  pub readonly asked_run: Size? = none,
  pub notice: Notice? = none,
  pub is_showing_help: Bool = false,
  // The list of explanations has the focus, or had it when a dialog opened.
  pub is_in_explanations: Bool = false,
}
  // What's shown is never left over from an earlier casebook.
  claim @design.is_for(@book.value) and @verdict == verdict.of(@book.value)
  claim if @previous is some(arranged) { is_order_for(@book.value, arranged.value) }

pub fn App.open(folder: Path) -> App {
  // She starts with a notice just when the order isn't exactly that of the selected run.
  claim if succeeds {
    result.book.runs.get(result.run_cursor) is some(run)
      and (result.notice is none) == (result.design.tests == run.tests)
  }

  book = case_folder.load(folder)
  run_cursor = starting_run(book)
  run = book.runs[run_cursor]
  design = Frozen.of(Design.new(book, order_like(book, run.tests)))
  notice = if design.tests == run.tests { none } else { some(notices.copied(run, design.tests)) }
  App { folder, verdict: verdict.of(book), book: Frozen.of(book), design, run_cursor, notice }
}

// She most likely wants to carry on from her last export, or else to vary a failure.
fn starting_run(book: Casebook) -> Size {
  book.latest_waiting()
    else book.runs.find_last_where(run => run.status is :failed)
    else book.runs.size - 1
}

pub fn App.selected(self) -> Item { @design.rows[@cursor].item }

pub fn App.has_dialog(self) -> Bool { @asked_run is not none or @is_showing_help }

pub fn App.explanation_at(self, number: Size) -> Explanation {
  @book.explanations.get(number) else panic("the list shows only explanations that exist")
}

// Selecting a suspect also selects the first explanation that blames it.
pub fn App.select_row(edit self, row: Size) {
  @cursor = row
  if @selected() is :test(test) and @book.is_suspect(test) {
    @explanation_cursor = @book.explanations.first_blaming(test)
  }
}

pub fn App.go_to(edit self, item: Item) { @select_row(@design.row_of(item)) }

pub fn App.go_to_spoiler(edit self) {
  @cursor = @design.row_of(:test(@explanation_at(@explanation_cursor).spoiler))
}

pub fn App.go_to_previous_suite(edit self) {
  above = @design.rows[..@cursor]
  if above.find_last_where(row => row.item is :suite(_)) is some(row) { @select_row(row) }
}

pub fn App.go_to_next_suite(edit self) {
  below = @design.rows[@cursor + 1..]
  if below.find_where(row => row.item is :suite(_)) is some(gap) { @select_row(@cursor + 1 + gap) }
}

// After the last suspect, it starts again from the top.
pub fn App.go_to_next_suspect(edit self) {
  for step in 1..=@design.rows.size {
    row = (@cursor + step) % @design.rows.size
    if @design.rows[row].item is :test(test) and @book.is_suspect(test) { return @select_row(row) }
  }
}

pub fn App.move(edit self, move: Move) {
  var arranged = copy @design.order
  arranged.move(@selected(), move)
  @set_order(arranged)
}

pub fn App.toggle(edit self) {
  var arranged = copy @design.order
  arranged.toggle(@selected())
  @set_order(arranged)
}

pub fn App.put_before_target(edit self) {
  // The selected test is the last to run before the target, and no other goes in or out.
  claim if (old self).selected() is :test(test) and test != @book.target() {
    @design.earlier.last() == test and every other: Size {
      @design.tests.has(other) == (other == test or (old @design).tests.has(other))
    }
  } else {
    identical(self, App { ..old self, notice: @notice })
  }

  if @selected() is :test(test) and test != @book.target() {
    var arranged = copy @design.order
    arranged.put_before_target(test)
    @set_order(arranged)
    @notice = notices.put_before_target(@book.value, test)
  } else {
    @notice = notices.needs_another_test()
  }
}

// Starts again from the order of the selected run.
pub fn App.copy_run(edit self) {
  run = copy @book.runs[@run_cursor]
  @set_order(order_like(@book.value, run.tests))
  @notice = notices.copied(run, @design.tests)
}

pub fn App.suggest(edit self) {
  claim never uses files
  claim identical(@book.value, (old @book).value)

  // Her order becomes exactly the suggestion. If there's none, only the notice changes.
  claim if @load_problem is none and suggestion.of(@book.value) is :run(experiment) {
    @design.tests == experiment.tests
  } else {
    identical(self, App { ..old self, notice: @notice })
  }

  // A list that's out of date may lack a result that she has entered.
  if @load_problem is not none { return }

  suggested = suggestion.of(@book.value)
  if suggested is :run(experiment) {
    @set_order(order_like(@book.value, experiment.tests))
    proof order.tidy_run_is_followed(
      experiment.tests,
      @book.suite_of,
      @book.suites.size,
      @book.target(),
    )
  }

  @notice = Notice { text: suggested.describe(@book.value) }
}

pub fn App.undo(edit self) {
  if @previous is some(arranged) { @set_order(copy arranged.value) }
}

// The cursor stays on its test or suite.
fn App.set_order(edit self, take arranged: Order) {
  proved require is_order_for(@book.value, arranged)
  claim @design.tests == arranged.tests()

  if arranged.items() == @design.order.items() and arranged.tests() == @design.tests { return }

  item = @selected()
  @previous = Frozen.of(copy @design.order)
  @design = Frozen.of(Design.new(@book.value, arranged))
  @cursor = @design.row_of(item)
}

pub fn App.export(edit self) {
  claim case_folder.export.calls.size == 1
  claim before case_folder.export(folder, text) {
    folder == old @folder and text == (old @book).file_text((old @design).tests)
  }

  name = case_folder.export(@folder, @book.file_text(@design.tests)) catch e {
    return @report_failure(notices.not_exported(case_folder.describe(e)))
  }

  @show_run(name, :waiting)
  @notice = notices.exported(case_folder.path_of(@folder, :waiting, name))
}

// Asks about the selected run if it's waiting, or else about the latest one that is. Only with
// `may_correct` does it ask about a run that already has a result.
pub fn App.ask_for_result(edit self, may_correct: Bool) {
  // A list that's out of date may lack the order that she has just exported.
  if @load_problem is not none { return }

  @asked_run = if may_correct or @book.runs[@run_cursor].status is :waiting {
    @run_cursor
  } else {
    @book.latest_waiting()
  }

  if @asked_run is none { @notice = notices.nothing_waiting() }
}

pub fn App.cancel_question(edit self) { @asked_run = none }

pub fn App.answer(edit self, status: Status) {
  // The result goes to the run that she was asked about, whatever order is on the screen.
  claim before case_folder.set_status(folder, name, from, to) {
    folder == old @folder
      and to == status
      and (old @asked_run) is some(at)
      and (old @book).runs.get(at) is some(asked)
      and name == asked.name
      and from == asked.status
  }

  // It counts only for the target and the order that she was asked about.
  claim before case_folder.set_status(folder, name, from, _) {
    (old @asked_run) is some(at)
      and (old @book).runs.get(at) is some(asked)
      and case_folder.was_read_as(
        case_folder.target_path(folder),
        [(old @book).target()],
        (old @book).tests,
      )
      and case_folder.was_read_as(
        case_folder.path_of(folder, from, name),
        asked.tests,
        (old @book).tests,
      )
  }

  // A link could read another file once it had moved.
  claim before case_folder.set_status(folder, name, from, _) {
    case_folder.was_no_link(case_folder.path_of(folder, from, name))
  }

  // It's never dropped, unless the run already has it, or a file isn't as it was loaded.
  claim if (old @asked_run) is some(at) and (old @book).runs.get(at) is some(asked) {
    case_folder.set_status.calls.size
      == Int(asked.status != status and case_folder.check_unchanged never failed)
  }

  asked_at = @asked_run.take() else panic("there's no question to answer")
  run = copy @book.runs[asked_at]
  name = {
    case_folder.check_unchanged(@folder, @book.value, run)
    if run.status == status { return }
    case_folder.set_status(@folder, run.name, run.status, status)
  } catch e {
    @follow_up = :ask_again(asked_at)
    return @report_failure(notices.not_filed(case_folder.describe(e)))
  }

  count_before = @book.explanations.count()
  @show_run(name, status)
  count_after = if @load_problem is none { some(@book.explanations.count()) } else { none }
  @notice = notices.filed(name, run.status, status, count_before, count_after)
}

// A change that failed may have been made anyway, or failed because the folder has changed.
fn App.report_failure(edit self, take notice: Notice) {
  @reload()
  @notice = notice
}

fn App.show_run(edit self, name: Str, status: Status) {
  @follow_up = :select(name, status)
  @reload()
}

// Reads the folder again, and keeps the order that's being designed.
pub fn App.reload(edit self) {
  // Either she's told that the screen is out of date, or it shows what has just been read.
  claim @load_problem is not none or any case_folder.load(folder) returned loaded {
    folder == @folder and identical(@book.value, loaded)
  }

  book = case_folder.load(@folder) catch problem {
    @load_problem = problem.message
    return
  }

  item = renumbering.of_item(@selected(), @book.value, book)
  @design = Frozen.of(Design.new(book, renumbering.of_order(@design.order, @book.value, book)))
  @cursor = if item is some(kept) { @design.row_of(kept) } else { 0 }
  if @previous is some(arranged) {
    @previous = Frozen.of(renumbering.of_order(arranged.value, @book.value, book))
  }

  selected = @book.runs[@run_cursor]
  found = match @follow_up.take() {
    none => book.find_run(selected.name, selected.status)
    some(:select(name, status)) => book.find_run(name, status)
    some(:ask_again(at)) => {
      @asked_run = renumbering.of_run(at, @book.value, book)
      @asked_run
    }
  }

  @run_cursor = found else starting_run(book)
  @explanation_cursor = 0
  @load_problem = none
  @verdict = verdict.of(book)
  @book = Frozen.of(book)
}
