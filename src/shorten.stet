// Every way in which text is cut to fit the screen. sentences.stet chooses how short to go.
import extra/tui

// A name in a sentence is never longer than this, and is shorter if the screen is crowded.
pub const max_name_bytes = 200

const max_char_bytes = 4

// A name in a sentence. One that's too long mostly has data in it, so more of its start is kept.
pub fn name(text: Str, max_bytes: Size = max_name_bytes) -> Text {
  without_middle(text, max_bytes, start_percent: 75)
}

// A notice or a problem, which has a name or a path in its middle, and its words at either end.
// `name` may have cut that name when the message was worded, so a message can be cut twice.
pub fn message(text: Str, max_bytes: Size) -> Text {
  without_middle(text, max_bytes, start_percent: 50)
}

fn without_middle(text: Str, max_bytes: Size, start_percent: Size) -> Text {
  if text.size <= max_bytes { return text }
  start = text.first_bytes(max_bytes * start_percent / 100)
  end = text.last_bytes(max_bytes * (100 - start_percent) / 100)
  "{start}…{end}"
}

// A name in a list. Those beside it mostly differ at their ends, so it's the start that's cut off.
pub fn cell(text: Str, columns: Size) -> Text {
  if tui.display_width(text) <= columns { return text }
  var end = text.last_bytes(columns * max_char_bytes)
  while not end.is_empty() and tui.display_width(end) >= columns {
    end = end.last_bytes(end.size - 1)
  }

  "…{end}"
}

// Tabs and line breaks would let even a short name take many rows.
pub fn to_one_line(text: Str) -> Text {
  var line = ""
  for char in text.chars {
    line.push_char(if char.is_space() and char.is_unsafe_to_print() { ' ' } else { char })
  }

  line
}

expect name("x".repeat(200)) == "x".repeat(200)
expect name("a{"é".repeat(200)}z") == "a{"é".repeat(74)}…{"é".repeat(24)}z"

expect message("abcdefg", 7) == "abcdefg" and message("abcdefgh", 7) == "abc…fgh"

expect cell("cart::add", 9) == "cart::add" and cell("cart::añadir", 6) == "…ñadir"
