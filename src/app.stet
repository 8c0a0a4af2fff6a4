// The state of the interface, and what the researcher can do to it.
import ./casebook { Casebook }
import ./design { Design }
import ./explanations { Explanation }
import ./order { Item, Move, Order }
import ./verdict { Verdict }

// The state is copied for each key, so its large parts are frozen. `cursor` is a row of `design`.
pub type App {
  pub readonly book: Frozen<Casebook>,
  pub readonly verdict: Verdict,
  pub readonly design: Frozen<Design>,
  pub readonly cursor: Size = 0,
  pub explanation_cursor: Size = 0,
}

pub fn App.new(take book: Casebook) -> App {
  design = Design.new(book, order_like(book, book.runs[starting_run(book)].tests))
  App { verdict: verdict.of(book), design: Frozen.of(design), book: Frozen.of(book) }
}

// She most likely wants to carry on from her last export, or else to vary a failure.
fn starting_run(book: Casebook) -> Size {
  book.runs.find_last_where(run => run.status is :waiting)
    else book.runs.find_last_where(run => run.status is :failed)
    else book.runs.size - 1
}

fn order_like(book: Casebook, tests: [Size]) -> Order {
  Order.like(tests, book.suite_of, book.suites.size, book.target())
}

pub fn App.selected(self) -> Item { @design.rows[@cursor].item }

pub fn App.explanation_at(self, number: Size) -> Explanation {
  @book.explanations.get(number) else panic("the list shows only explanations that exist")
}

// Selecting a suspect also selects the first explanation that blames it.
pub fn App.select_row(edit self, row: Size) {
  @cursor = row
  if @selected() is :test(test) and @book.is_suspect(test) {
    @explanation_cursor = @book.explanations.first_blaming(test)
  }
}

pub fn App.go_to(edit self, item: Item) { @select_row(@design.row_of(item)) }

pub fn App.go_to_spoiler(edit self) {
  @cursor = @design.row_of(:test(@explanation_at(@explanation_cursor).spoiler))
}

pub fn App.go_to_previous_suite(edit self) {
  above = @design.rows[..@cursor]
  if above.find_last_where(row => row.item is :suite(_)) is some(row) { @select_row(row) }
}

pub fn App.go_to_next_suite(edit self) {
  below = @design.rows[@cursor + 1..]
  if below.find_where(row => row.item is :suite(_)) is some(gap) { @select_row(@cursor + 1 + gap) }
}

// After the last suspect, it starts again from the top.
pub fn App.go_to_next_suspect(edit self) {
  for step in 1..=@design.rows.size {
    row = (@cursor + step) % @design.rows.size
    if @design.rows[row].item is :test(test) and @book.is_suspect(test) { return @select_row(row) }
  }
}

pub fn App.move(edit self, move: Move) {
  var arranged = copy @design.order
  arranged.move(@selected(), move)
  @set_order(arranged)
}

pub fn App.toggle(edit self) {
  var arranged = copy @design.order
  arranged.toggle(@selected())
  @set_order(arranged)
}

// The cursor stays on its test or suite.
fn App.set_order(edit self, take arranged: Order) {
  item = @selected()
  @design = Frozen.of(Design.new(@book.value, arranged))
  @cursor = @design.row_of(item)
}
