// The state of the interface, and what the researcher can do to it.
import ./casebook { Casebook }
import ./design { Design }
import ./order { Item, Move, Order }
import ./verdict { Verdict }

// The state is copied for each key, so its large parts are frozen. `cursor` is a row of `design`.
pub type App {
  pub readonly book: Frozen<Casebook>,
  pub readonly verdict: Verdict,
  pub readonly design: Frozen<Design>,
  pub cursor: Size = 0,
}

pub fn App.new(take book: Casebook) -> App {
  design = Design.new(book, order_like(book, book.runs[starting_run(book)].tests))
  App { verdict: verdict.of(book), design: Frozen.of(design), book: Frozen.of(book) }
}

// She most likely wants to carry on from her last export, or else to vary a failure.
fn starting_run(book: Casebook) -> Size {
  book.runs.find_last_where(run => run.status is :waiting)
    else book.runs.find_last_where(run => run.status is :failed)
    else book.runs.size - 1
}

fn order_like(book: Casebook, tests: [Size]) -> Order {
  Order.like(tests, book.suite_of, book.suites.size, book.target())
}

pub fn App.selected(self) -> Item { @design.rows[@cursor].item }

pub fn App.move(edit self, move: Move) {
  var arranged = copy @design.order
  arranged.move(@selected(), move)
  @set_order(arranged)
}

pub fn App.toggle(edit self) {
  var arranged = copy @design.order
  arranged.toggle(@selected())
  @set_order(arranged)
}

// The cursor stays on its test or suite.
fn App.set_order(edit self, take arranged: Order) {
  item = @selected()
  @design = Frozen.of(Design.new(@book.value, arranged))
  @cursor = @design.row_of(item)
}
