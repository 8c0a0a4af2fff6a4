// What the screen shows, and what each key does.
import extra/term_ui as ui
import extra/tui { Frame, Style }
import ./app { App }
import ./case_folder
import ./design { Row }
import ./explanations { Explanation, Tally }
import ./help
import ./names
import ./sentences { Sentence, Sentences }
import ./shorten
import ./styles

// The border of the order's panel, its columns' titles, and the selected row.
const min_order_rows = 4
const explanations_percent = 30

pub const question_columns = 64

const order_columns = [
  ui.TableColumn { title: "Suite and test" },
  ui.TableColumn { title: "Fail", width: :fit, align: :right },
  ui.TableColumn { title: "Pass", width: :fit, align: :right },
]

const explanation_columns = [
  ui.TableColumn { title: "Spoiler" },
  ui.TableColumn { title: "Cleaner" },
  ui.TableColumn { title: "Predicts", width: :fixed(8) },
]

// The screen has nothing but these, and the dialogs that cover them.
type Section = summary | order_and_runs | division | explanations | messages | keys

// Those that are shown, from top to bottom.
fn sections(app: App) -> List<Section> {
  has_explanations = app.book.explanations.count() > 0
  Section.all.filter(section => has_explanations or section is not :division | :explanations)
}

// The rows that it keeps on a screen this tall. The sentences are cut to fit in the rest.
fn Section.reserved_rows(self, screen_rows: Size) -> Int {
  match self {
    :summary | :messages => 0
    :order_and_runs => min_order_rows
    :division | :keys => 1
    :explanations => screen_rows * explanations_percent / 100
  }
}

fn Section.show(self, edit app: App, said: Sentences) {
  match self {
    :summary => paragraphs(said.summary)
    :order_and_runs => ui.row(() => {
      order_panel(edit app)
      runs_panel(edit app)
    })
    :division => division(app.design.total)
    :explanations => explanations_panel(edit app)
    :messages => paragraphs(said.messages)
    :keys => key_line(edit app)
  }
}

// This runs several times for each key, so an action belongs inside a handler.
pub fn show(edit app: App) {
  ui.with_size((columns, rows) => {
    shown = sections(app)
    spare_rows = rows - shown.sum(section => section.reserved_rows(rows))
    said = sentences.fitted(app, columns, spare_rows)

    ui.intercept_keys(_ => {
      app.notice = none
      false
    })

    keep_track_of_focus(edit app)
    for section in shown { section.show(edit app, said) }
    if app.asked_run is some(at) { result_dialog(edit app, at) }
    if app.is_showing_help { help.show(edit app.is_showing_help) }
  })
}

// If the list of explanations disappears while it has the focus, the focus goes to the order. Left
// to itself, it could go to the runs, where r corrects a result.
fn keep_track_of_focus(edit app: App) {
  if sections(app).has(:explanations) {
    // A dialog only borrows the focus, so what counts is who had it before.
    if not app.has_dialog() { app.is_in_explanations = ui.has_focus("explanations") }
  } else if app.is_in_explanations {
    app.is_in_explanations = false
    ui.focus("order")
  }
}

// The keys that work in every panel, and the line that lists those that work now.
fn key_line(edit app: App) {
  if ui.is_pressed(:char('s'), help: "suggest") { app.suggest() }
  if ui.is_pressed(:char('e'), help: "export") { app.export() }
  if ui.is_pressed(:char('r'), help: "result") {
    app.ask_for_result(may_correct: ui.has_focus("runs"))
  }

  if ui.is_pressed(:char('u')) { app.undo() }
  if ui.is_pressed(:char('l')) { app.reload() }
  if ui.is_pressed(:char('?'), help: "help") { app.is_showing_help = true }
  if ui.is_pressed(:char('q'), help: "quit") { ui.quit() }

  // A dialog lists its own keys.
  if app.has_dialog() { ui.label("") } else { ui.key_help() }
}

fn paragraphs(all: [Sentence]) {
  for sentence in all { ui.text(sentence.text, style: sentence.style) }
}

fn order_panel(edit app: App) {
  ui.panel("Next order: {app.design.tests.size.with_noun("test", "tests")}", () => {
    cursor = ui.table_list(
      "order",
      order_columns,
      app.design.rows.size,
      app.cursor,
      (at, column) => {
        row = app.design.rows[at]
        match column {
          0 => item_name(app, row)
          1 => count_cell(row.tally.failing, styles.failure)
          else => count_cell(row.tally.passing, styles.pass)
        }
      },
    )
    if cursor != app.cursor { app.select_row(cursor) }

    if ui.is_pressed(:left) { app.go_to_previous_suite() }
    if ui.is_pressed(:right) { app.go_to_next_suite() }
    if ui.is_pressed(:char('n')) { app.go_to_next_suspect() }
    if ui.is_pressed(:char('t')) { app.go_to(:test(app.book.target())) }
    if ui.is_pressed(:char('['), help: "move up") or ui.is_pressed(:up, mods: :shift) {
      app.move(:up)
    }

    if ui.is_pressed(:char(']'), help: "down") or ui.is_pressed(:down, mods: :shift) {
      app.move(:down)
    }

    if ui.is_pressed(:char('{')) { app.move(:to_top) }
    if ui.is_pressed(:char('}')) { app.move(:to_bottom) }
    if ui.is_pressed(:char('b')) { app.put_before_target() }
    if ui.is_pressed(:char(' '), help: "in/out") { app.toggle() }
  })
}

fn item_name(app: App, row: Row) {
  match row.item {
    :suite(suite) => {
      name = app.book.suites[suite]
      name_cell(if name.is_empty() { "(no suite)" } else { name }, styles.heading)
    }
    :test(test) => {
      (mark, style) = if test == app.book.target() {
        ("▶", styles.target)
      } else if app.design.order.includes(test) {
        ("•", if row.is_after_target { styles.faint } else { styles.plain })
      } else {
        ("×", styles.left_out)
      }

      ui.row(() => {
        ui.label(" {mark} ", style: Style { ..style, strike: false })
        name_cell(names.split(app.book.tests[test], app.book.separator).1, style)
      })
    }
  }
}

fn count_cell(count: Size, style: Style) {
  ui.label(if count == 0 { "" } else { count.with_commas() }, style: style, align: :right)
}

fn runs_panel(edit app: App) {
  ui.panel(app.book.runs.size.with_noun("run", "runs"), width: :percent(35), () => {
    app.run_cursor = ui.list("runs", app.book.runs.size, app.run_cursor, at => {
      run = app.book.runs[at]
      is_in_conflict = app.book.conflict is some((first, second)) and (at == first or at == second)
      ui.row(gap: 1, () => {
        mark = if is_in_conflict { " !" } else { "" }
        ui.label("{run.status.label}{mark}", style: styles.of_status(run.status), width: :fixed(9))
        name_cell(run.name)
      })
    })

    if ui.is_pressed(:enter, help: "copy its order") {
      app.copy_run()
      ui.focus("order")
    }
  })
}

fn division(total: Tally) {
  ui.row(gap: 1, () => {
    ui.label("{total.failing.with_commas()} left if it fails", style: styles.failure)
    ui.canvas(height: :fixed(1), (edit frame) => draw_bar(edit frame, total))
    ui.label("{total.passing.with_commas()} left if it passes", style: styles.pass)
  })
}

fn draw_bar(edit frame: Frame, total: Tally) {
  failing = failing_width(total, frame.columns)
  frame.put(0, 0, "█".repeat(failing), styles.failure)
  frame.put(failing, 0, "░".repeat(frame.columns - failing), styles.pass)
}

// A side that has any explanations gets a cell, so that a full bar always means no division.
fn failing_width(total: Tally, columns: Size) -> Size {
  if total.passing == 0 { return columns }
  if total.failing == 0 or columns < 2 { return 0 }
  (total.failing * columns / (total.failing + total.passing)).clamp(1, columns - 1)
}

fn explanations_panel(edit app: App) {
  count = app.book.explanations.count()
  ui.panel(
    "{count.with_commas()} {if count == 1 { "explanation" } else { "explanations" }}",
    height: :percent(explanations_percent),
    () => {
      app.explanation_cursor = ui.table_list(
        "explanations",
        explanation_columns,
        count,
        app.explanation_cursor,
        (number, column) => { explanation_cell(app, app.explanation_at(number), column) },
      )

      if ui.is_pressed(:enter, help: "find the spoiler") {
        app.go_to_spoiler()
        ui.focus("order")
      }
    },
  )
}

fn explanation_cell(app: App, explanation: Explanation, column: Size) {
  match (column, explanation.cleaner) {
    (0, _) => name_cell(app.book.tests[explanation.spoiler])
    (1, some(cleaner)) => name_cell(app.book.tests[cleaner])
    (1, none) => ui.label("(none)", style: styles.faint)
    else => match explanation.predict(app.design.earlier) {
      :failed => ui.label("fail", style: styles.failure)
      :passed => ui.label("pass", style: styles.pass)
    }
  }
}

fn name_cell(name: Str, style: Style = styles.plain) {
  ui.with_size(
    height: :fixed(1),
    (columns, _) => ui.label(shorten.cell(name, columns), style: style),
  )
}

fn result_dialog(edit app: App, at: Size) {
  run = copy app.book.runs[at]
  title = if run.status is :waiting { "Result" } else { "Correct a result" }
  ui.dialog("result", title, width: :fixed(question_columns), gap: 1, () => {
    if run.status is not :waiting {
      ui.text(
        "This run is already filed as {run.status.label}. Another answer changes that.",
        style: styles.warning,
      )
    }

    path = case_folder.path_of(app.folder, run.status, run.name).display()
    ui.text("What did {shorten.name(app.book.target_name())} do in {path}?")
    if run.tests != app.design.tests {
      ui.text(
        "That isn't the order on the screen. The result goes to the order in the file.",
        style: styles.warning,
      )
    }

    if app.book.runs.count(other => other.status is :waiting) > 1 {
      ui.text(
        "Several orders are waiting. For another, cancel and select it in the list of runs.",
        style: styles.warning,
      )
    }

    if ui.is_pressed(:char('p'), help: "passed") { app.answer(:passed) }
    if ui.is_pressed(:char('f'), help: "failed") { app.answer(:failed) }
    if ui.is_pressed(:char('x'), help: "set it aside") { app.answer(:set_aside) }
    if ui.is_pressed(:escape, help: "cancel") { app.cancel_question() }
    ui.key_help()
  })
}
