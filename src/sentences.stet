// The sentences above and below the panels, cut short enough to leave the panels their room.
import extra/tui
import ./app { App }
import ./shorten

// A message is already put together, so it's cut as a whole. It gets the room of this many names.
const names_per_message = 3

// Any shorter, and the words around a name would go too. This is short enough for 80 by 24.
const min_message_bytes = 90

// Each try wraps every sentence again, so it keeps this much of the last try's length. That takes
// about 20 tries at most for ordinary messages, and cuts at most a tenth more than it had to.
const percent_kept_per_try = 90

pub data Sentences { heading: Text, verdict: Text, notice: Text?, problem: Text? }

// They're cut only if they wouldn't fit in this many columns and rows.
pub fn fitted(app: App, columns: Size, rows: Int) -> Sentences {
  longest = max(app.notice?.text.size else 0, app.load_problem?.size else 0)
  var message_bytes = max(longest, shorten.max_name_bytes * names_per_message)
  loop {
    said = cut_to(app, message_bytes)
    if said.rows(columns) <= rows or message_bytes == min_message_bytes { return said }
    message_bytes = max(message_bytes * percent_kept_per_try / 100, min_message_bytes)
  }
}

fn cut_to(app: App, message_bytes: Size) -> Sentences {
  name_bytes = min(message_bytes / names_per_message, shorten.max_name_bytes)
  target = shorten.name(app.book.target_name(), name_bytes)
  Sentences {
    heading: shorten.to_one_line("Why does {target} fail?"),
    verdict: shorten.to_one_line(app.verdict.describe(app.book.value, name_bytes)),
    notice: app.notice.map(notice => {
      shorten.to_one_line(shorten.message(notice.text, message_bytes))
    }),
    problem: app.load_problem.map(problem => {
      reason = shorten.to_one_line(shorten.message(problem, message_bytes))
      "The screen is out of date: {reason}. Fix that, and press l."
    }),
  }
}

fn Sentences.rows(self, columns: Size) -> Int {
  all: List<Text?> = [@heading, @verdict, @notice, @problem]
  all.filter_map(text => text).sum(text => tui.wrap([tui.Run { text }], columns).size)
}
