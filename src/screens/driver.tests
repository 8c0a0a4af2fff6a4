// Runs the view with no terminal, presses keys in it, and reads what it shows.
import io
import extra/term_ui as ui
import extra/tui { Frame }
import ../app { App }
import ../casebook { Status }
import ../names
import ../samples
import ../view

pub const down = "\x1b[B"
pub const right = "\x1b[C"
pub const left = "\x1b[D"
pub const home_key = "\x1b[H"
pub const end_key = "\x1b[F"
pub const back_tab = "\x1b[Z"
pub const escape = "\x1b"
pub const shift_down = "\x1b[1;2B"

pub table answer_key(status: Status) -> Str {
  :passed    => "p"
  :failed    => "f"
  :set_aside => "x"
  :waiting   => escape
}

// Each choice picks a key that changes the order, or moves in it.
pub fn arranging_keys(choices: [u8]) -> Text {
  keys: List<Str> = ["[", "]", "\{", "}", " ", "b", "u", "s", "n", "t", down, left, right, "\t\r"]
  choices.first_items(12).map(choice => keys[choice % keys.size]).join("")
}

pub data Screen { app: App, session: ui.Session }

pub fn open(size: (Int, Int) = (80, 24)) -> Screen {
  Screen { app: App.open("case"), session: ui.Session.new(size) }
}

pub fn Screen.render(edit self) -> Frame {
  @session.render((edit provider) => with ui.View = edit provider { view.show(edit @app) })
}

// Returns what's on the screen afterward, with one space between words.
pub fn Screen.press(edit self, keys: Str) -> ignorable Text {
  @session.send_keys(keys, uses_alt: false)
  squeezed(@render().text())
}

// Selects a test with the keys that she'd use.
pub fn Screen.select(edit self, name: Str) {
  test = @app.book.tests.find_where(other => other == name) else panic("there's no such test")
  @press(home_key + down.repeat(@app.design.row_of(:test(test))))
}

// Presses s, and returns the order and the notice, which has to be on the screen.
pub fn Screen.suggest(edit self) -> ignorable (Text, Text) {
  text = @press("s")
  notice = @app.notice?.text else ""
  expect text.contains(notice)
  (samples.spelled(@app.design.tests, @app.book.value), notice)
}

// Presses e, and returns the lines of the new file.
pub fn Screen.export(edit self) -> List<Text> {
  @press("e")
  name = @app.book.runs[@app.run_cursor].name
  io.read_text("case/waiting/{name}").lines().map(line => Text(line))
}

pub fn Screen.highlighted(edit self) -> Text { squeezed(ui.highlighted_text(@render())) }

fn squeezed(text: Str) -> Text { text.words().list().join(" ") }

// The tests that would run, without their suites.
pub fn Screen.order(self) -> Text {
  @app.design.tests.map(test => names.split(@app.book.tests[test], @app.book.separator).1).join(" ")
}

// Every row of the list by name, with marks for the selected one and those that are left out.
pub fn Screen.listing(self) -> List<Text> {
  @app.design.rows.map(row => {
    mark = if row.item == @app.selected() { " <" } else { "" }
    match row.item {
      :suite(suite) => "{@app.book.suites[suite]}{mark}"
      :test(test) if @app.design.order.includes(test) => "{@app.book.tests[test]}{mark}"
      :test(test) => "{@app.book.tests[test]} ×{mark}"
    }
  })
}

pub fn shows_division(text: Str, failing: Size, passing: Size) -> Bool {
  text.contains(" {failing} left if it fails") and text.contains(" {passing} left if it passes")
}

// The title and text of the question about a result, without its border or what's on either side.
// It's centered, and the columns of its corners are all that tell them from a panel's.
pub fn Screen.dialog(edit self) -> Text {
  frame = @render()
  left_side = (frame.columns - view.question_columns) / 2
  right_side = left_side + view.question_columns - 1

  var words = List<Text>(), is_inside = false
  for line in frame.text().lines() {
    cells = line.char_list()
    if cells.size <= right_side { continue }
    if cells[left_side] == '╭' { is_inside = true }
    if cells[left_side] == '╰' { break }
    if is_inside {
      words.push(cells[left_side + 1..right_side].map(cell => "{cell}").join("").replace("─", ""))
    }
  }

  squeezed(words.join(" "))
}
