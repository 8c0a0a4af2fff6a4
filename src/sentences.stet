// The sentences above and below the panels, cut short enough to leave the panels their room.
import extra/tui { Style }
import ./app { App }
import ./shorten
import ./styles

// A message is already put together, so it's cut as a whole. It gets the room of this many names.
const names_per_message = 3

// Any shorter, and the words around a name would go too. This is short enough for 80 by 24.
const min_message_bytes = 90

// Each try wraps every sentence again. Steps of a tenth need few tries, about 20 for an ordinary
// message, and never cut much more than they have to.
const percent_kept_per_try = 90

pub data Sentence { text: Text, style: Style }

// `summary` is the heading and the verdict. `messages` has any notice, and then any problem.
pub data Sentences { summary: List<Sentence>, messages: List<Sentence> }

// They're cut only if they wouldn't fit in this many columns and rows.
pub fn fitted(app: App, columns: Size, rows: Int) -> Sentences {
  longest = max(app.notice?.text.size else 0, app.load_problem?.size else 0)
  var message_bytes = max(longest, shorten.max_name_bytes * names_per_message)
  loop {
    said = cut_to(app, message_bytes)
    if said.rows(columns) <= rows or message_bytes == min_message_bytes { return said }
    message_bytes = max(message_bytes * percent_kept_per_try / 100, min_message_bytes)
  }
}

fn cut_to(app: App, message_bytes: Size) -> Sentences {
  name_bytes = min(message_bytes / names_per_message, shorten.max_name_bytes)
  target = shorten.name(app.book.target_name(), name_bytes)
  summary: List<Sentence> = [
    sentence("Why does {target} fail?", styles.heading),
    sentence(app.verdict.describe(app.book.value, name_bytes), styles.of_verdict(app.verdict)),
  ]

  var messages = List<Sentence>()
  if app.notice is some(notice) {
    style = if notice.is_error { styles.error } else { styles.news }
    messages.push(sentence(shorten.message(notice.text, message_bytes), style))
  }

  if app.load_problem is some(problem) {
    text =
      "The screen is out of date: {shorten.message(problem, message_bytes)}. Fix that, and press l."
    messages.push(sentence(text, styles.error))
  }

  Sentences { summary, messages }
}

fn sentence(text: Str, style: Style) -> Sentence {
  Sentence { text: shorten.to_one_line(text), style }
}

fn Sentences.rows(self, columns: Size) -> Int {
  (@summary + @messages).sum(one => tui.wrap([tui.Run { text: one.text }], columns).size)
}
