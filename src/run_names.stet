// How runs' files are named.

// Hidden files are left by editors, file managers and unfinished saves. The others are editors'
// backups, which may have a run as it was before she corrected it.
pub fn is_ignored(name: Str) -> Bool {
  name.starts_with(".") or name.ends_with("~") or (name.starts_with("#") and name.ends_with("#"))
}

pub fn of_export(number: Int) -> Text { "order-{number}.txt" }

// A longer number can only be in a name that she chose, such as one with a time in it.
pub fn export_number(name: Str) -> u32? {
  digits = try (try name.strip_prefix("order-")).strip_suffix(".txt")
  u32.of(try digits.to_int())
}

// What a run is called when it's moved to a subfolder where its own name is taken.
pub fn numbered(name: Str, number: Int) -> Text { "{number}-{name}" }

// Whether a move could have given this name to a run that was called `original`. It takes anything
// before the first dash for the number.
pub fn may_be_moved(name: Str, original: Str) -> Bool {
  name == original or name.cut('-').1 == original
}

// A key that sorts run-2 before run-10. Each number in the name is preceded by its length.
pub fn sort_key(name: Str) -> List<Int> {
  var key = List<Int>()
  for piece in name.bytes.chunks_by(byte => byte.is_digit()) {
    if piece[0].is_digit() { key.extend([Int('0'), piece.size]) }
    for byte in piece { key.push(Int(byte)) }
  }

  key
}

test "an export's number is read back from its name" (number: u32) {
  expect export_number(of_export(number)) == number
}

test "a moved run is recognized by any name that it's given" (name: Text, number: u32) {
  expect may_be_moved(name, name) and may_be_moved(numbered(name, number), name)
}

expect sort_key("run-2.txt") < sort_key("run-10.txt") < sort_key("run-11.txt") < sort_key("s")
