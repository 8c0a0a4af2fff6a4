// The sentences above and below the panels, cut short enough to leave the panels their room.
import extra/tui
import ./app { App }
import ./names

// A message is already put together, so it's cut as a whole. It gets the room of this many names.
const names_per_message = 3

// Any shorter, and the words around a name would go too. This is short enough for 80 by 24.
const min_message_bytes = 90

pub data Sentences { heading: Text, verdict: Text, notice: Text?, problem: Text? }

// They're cut only if they wouldn't fit in this many columns and rows.
pub fn fitted(app: App, columns: Size, rows: Int) -> Sentences {
  longest = max(app.notice?.text.size else 0, app.load_problem?.size else 0)
  var message_bytes = max(longest, names.max_shown_bytes * names_per_message)
  loop {
    said = cut_to(app, message_bytes)
    if said.rows(columns) <= rows or message_bytes == min_message_bytes { return said }
    message_bytes = max(message_bytes * 9 / 10, min_message_bytes)
  }
}

fn cut_to(app: App, message_bytes: Size) -> Sentences {
  name_bytes = min(message_bytes / names_per_message, names.max_shown_bytes)
  Sentences {
    heading: on_one_line("Why does {app.book.short_name(app.book.target(), name_bytes)} fail?"),
    verdict: on_one_line(app.verdict.describe(app.book.value, name_bytes)),
    notice: app.notice.map(notice => cut_message(notice.text, message_bytes)),
    problem: app.load_problem.map(problem => {
      "The screen is out of date: {cut_message(problem, message_bytes)}. Fix that, and press l."
    }),
  }
}

// A long message has a name or a path in its middle, and its words at either end.
fn cut_message(text: Str, max_bytes: Size) -> Text {
  if text.size <= max_bytes { return on_one_line(text) }
  on_one_line("{text.first_bytes(max_bytes / 2)}…{text.last_bytes(max_bytes / 2)}")
}

// Tabs and line breaks would let even a short name take many rows.
fn on_one_line(text: Str) -> Text {
  var line = ""
  for char in text.chars {
    line.push_char(if char.is_space() and char.is_unsafe_to_print() { ' ' } else { char })
  }

  line
}

fn Sentences.rows(self, columns: Size) -> Int {
  all: List<Text?> = [@heading, @verdict, @notice, @problem]
  all.filter_map(text => text).sum(text => tui.wrap([tui.Run { text }], columns).size)
}
