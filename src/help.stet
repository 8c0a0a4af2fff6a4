// The page that ? shows.
import extra/term_ui as ui
import ./styles

const introduction = "An explanation names a spoiler, and perhaps a cleaner. It predicts that the target (▶) fails if the spoiler has run and the cleaner hasn't run since. Fail and Pass count the predictions of those that blame each test. An order that divides them evenly teaches the most."

const keys: List<(Text, Text)> = [
  ("↑ ↓", "select a row (also Page Up, Page Down, Home and End)"),
  ("← →", "go to the previous or next suite"),
  ("n t", "go to the next suspect, or to the target"),
  ("[ ]", "move a test in its suite, or a whole suite (also Shift-↑ ↓)"),
  ("\{ }", "move it to the top or the bottom"),
  ("b", "run the selected test just before the target"),
  ("Space", "leave it out (×), or put it back"),
  ("s", "suggest an order that divides the explanations, or a check"),
  ("u", "undo the last change to the order"),
  ("e", "export the order"),
  ("r", "enter its result, or in the list of runs, correct one"),
  ("Tab", "go to the next panel"),
  ("Enter", "copy a run's order, or find an explanation's spoiler"),
  ("l", "load the folder again"),
  ("q", "quit"),
]

pub fn show(edit is_open: Bool) {
  ui.dialog("help", "Help", width: :fixed(76), gap: 1, () => {
    ui.text(introduction)
    ui.column(() => {
      for (key, action) in keys {
        ui.row(() => {
          ui.label(key, style: styles.heading, width: :fixed(7))
          ui.label(action)
        })
      }
    })

    if ui.is_pressed(:escape, help: "close")
        or ui.is_pressed(:char('?'))
        or ui.is_pressed(:char('q')) {
      is_open = false
    }

    ui.key_help()
  })
}
