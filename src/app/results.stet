// Exporting an order, and taking its result. These are all the actions that change a file.
part of app

pub fn App.export(edit self) {
  claim case_folder.export.calls.size == 1
  claim before case_folder.export(folder, text) {
    folder == old @folder and text == (old @book).file_text((old @design).tests)
  }

  name = case_folder.export(@folder, @book.file_text(@design.tests)) catch problem {
    return @report_failure(notices.not_exported(problem.message))
  }

  @show_run(name, :waiting)
  @notice = notices.exported(case_folder.path_of(@folder, :waiting, name))
}

// Asks about the selected run if it's waiting, or else about the latest one that is. Only with
// `may_correct` does it ask about a run that already has a result.
pub fn App.ask_for_result(edit self, may_correct: Bool) {
  // A list that's out of date may lack the order that she has just exported.
  if @load_problem is not none { return }

  @asked_run = if may_correct or @book.runs[@run_cursor].status is :waiting {
    @run_cursor
  } else {
    @book.latest_waiting()
  }

  if @asked_run is none { @notice = notices.nothing_waiting() }
}

pub fn App.cancel_question(edit self) { @asked_run = none }

// The run whose result is being asked for.
spec fn App.asked(self) -> Run? { @book.runs.get(try @asked_run) }

pub fn App.answer(edit self, status: Status) {
  // The result goes to the run that she was asked about, whatever order is on the screen. It counts
  // only for the target and the order that she was asked about.
  claim before case_folder.set_status(folder, name, from, to) {
    (old self).asked() is some(asked)
      and folder == old @folder
      and (name, from, to) == (asked.name[..], asked.status, status)
      and case_folder.was_unchanged(folder, (old @book).value, asked)
  }

  // It's never dropped, unless the run already has it, or a file isn't as it was loaded.
  claim if (old self).asked() is some(asked) {
    case_folder.set_status.calls.size
      == Int(asked.status != status and case_folder.check_unchanged never failed)
  }

  asked_at = @asked_run.take() else panic("there's no question to answer")
  run = copy @book.runs[asked_at]
  name = {
    case_folder.check_unchanged(@folder, @book.value, run)
    if run.status == status { return }
    case_folder.set_status(@folder, run.name, run.status, status)
  } catch problem {
    @follow_up = :ask_again(asked_at)
    return @report_failure(notices.not_filed(problem.message))
  }

  count_before = @book.explanations.count()
  @show_run(name, status)
  count_after = if @load_problem is none { some(@book.explanations.count()) } else { none }
  @notice = notices.filed(name, run.status, status, count_before, count_after)
}

// A change that failed may have been made anyway, or failed because the folder has changed.
fn App.report_failure(edit self, take notice: Notice) {
  @reload()
  @notice = notice
}

fn App.show_run(edit self, name: Str, status: Status) {
  @follow_up = :select(name, status)
  @reload()
}
