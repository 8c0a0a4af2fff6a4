// Loading the folder again, without losing her place.
part of app

// Reads the folder again, and keeps the order that's being designed.
pub fn App.reload(edit self) {
  // Either she's told that the screen is out of date, or it shows what has just been read.
  claim @load_problem is not none or any case_folder.load(folder) returned loaded {
    folder == @folder and identical(@book.value, loaded)
  }

  book = case_folder.load(@folder) catch problem {
    @load_problem = problem.message
    return
  }

  item = renumbering.of_item(@selected(), @book.value, book)
  @design = Frozen.of(Design.new(book, renumbering.of_order(@design.order, @book.value, book)))
  @cursor = if item is some(kept) { @design.row_of(kept) } else { 0 }
  if @previous is some(arranged) {
    @previous = Frozen.of(renumbering.of_order(arranged.value, @book.value, book))
  }

  selected = @book.runs[@run_cursor]
  found = match @follow_up.take() {
    none => book.find_run(selected.name, selected.status)
    some(:select(name, status)) => book.find_run(name, status)
    some(:ask_again(at)) => {
      @asked_run = renumbering.of_run(at, @book.value, book)
      @asked_run
    }
  }

  @run_cursor = found else starting_run(book)
  @explanation_cursor = 0
  @load_problem = none
  @verdict = verdict.of(book)
  @book = Frozen.of(book)
}
