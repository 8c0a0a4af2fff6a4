// What's selected, and the ways to select something else.
part of app

pub fn App.selected(self) -> Item { @design.rows[@cursor].item }

pub fn App.explanation_at(self, number: Size) -> Explanation {
  @book.explanations.get(number) else panic("the list shows only explanations that exist")
}

// Selecting a suspect also selects the first explanation that blames it.
pub fn App.select_row(edit self, row: Size) {
  @cursor = row
  if @selected() is :test(test) and @book.is_suspect(test) {
    @explanation_cursor = @book.explanations.first_blaming(test)
  }
}

pub fn App.go_to(edit self, item: Item) { @select_row(@design.row_of(item)) }

pub fn App.go_to_spoiler(edit self) {
  @cursor = @design.row_of(:test(@explanation_at(@explanation_cursor).spoiler))
}

pub fn App.go_to_previous_suite(edit self) {
  above = @design.rows[..@cursor]
  if above.find_last_where(row => row.item is :suite(_)) is some(row) { @select_row(row) }
}

pub fn App.go_to_next_suite(edit self) {
  below = @design.rows[@cursor + 1..]
  if below.find_where(row => row.item is :suite(_)) is some(gap) { @select_row(@cursor + 1 + gap) }
}

// After the last suspect, it starts again from the top.
pub fn App.go_to_next_suspect(edit self) {
  for step in 1..=@design.rows.size {
    row = (@cursor + step) % @design.rows.size
    if @design.rows[row].item is :test(test) and @book.is_suspect(test) { return @select_row(row) }
  }
}
