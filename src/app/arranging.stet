// Changes to the order that's being designed. Each goes through `set_order`, so it can be undone.
part of app

pub fn App.move(edit self, move: Move) {
  var arranged = copy @design.order
  arranged.move(@selected(), move)
  @set_order(arranged)
}

pub fn App.toggle(edit self) {
  var arranged = copy @design.order
  arranged.toggle(@selected())
  @set_order(arranged)
}

pub fn App.put_before_target(edit self) {
  // The selected test is the last to run before the target, and no other goes in or out.
  claim if (old self).selected() is :test(test) and test != @book.target() {
    @design.earlier.last() == test and every other: Size {
      @design.tests.has(other) == (other == test or (old @design).tests.has(other))
    }
  } else {
    identical(self, App { ..old self, notice: @notice })
  }

  if @selected() is :test(test) and test != @book.target() {
    var arranged = copy @design.order
    arranged.put_before_target(test)
    @set_order(arranged)
    @notice = notices.put_before_target(@book.tests[test])
  } else {
    @notice = notices.needs_another_test()
  }
}

// Starts again from the order of the selected run.
pub fn App.copy_run(edit self) {
  run = copy @book.runs[@run_cursor]
  @set_order(order_like(@book.value, run.tests))
  @notice = notices.copied(run, @design.tests)
}

pub fn App.suggest(edit self) {
  claim never uses files
  claim identical(@book.value, (old @book).value)

  // Her order becomes exactly the suggestion. If there's none, only the notice changes.
  claim if @load_problem is none and suggestion.of(@book.value) is :run(experiment) {
    @design.tests == experiment.tests
  } else {
    identical(self, App { ..old self, notice: @notice })
  }

  // A list that's out of date may lack a result that she has entered.
  if @load_problem is not none { return }

  suggested = suggestion.of(@book.value)
  if suggested is :run(experiment) {
    @set_order(order_like(@book.value, experiment.tests))
    proof order.tidy_run_is_followed(
      experiment.tests,
      @book.suite_of,
      @book.suites.size,
      @book.target(),
    )
  }

  @notice = Notice { text: suggested.describe(@book.value) }
}

pub fn App.undo(edit self) {
  if @previous is some(arranged) { @set_order(copy arranged.value) }
}

// The cursor stays on its test or suite.
fn App.set_order(edit self, take arranged: Order) {
  proved require is_order_for(@book.value, arranged)
  claim @design.tests == arranged.tests()

  if arranged.items() == @design.order.items() and arranged.tests() == @design.tests { return }

  item = @selected()
  @previous = Frozen.of(copy @design.order)
  @design = Frozen.of(Design.new(@book.value, arranged))
  @cursor = @design.row_of(item)
}
