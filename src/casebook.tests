import ./explanations { Explanation }
import ./samples { book_of, target }

test "tests are numbered by name with the target last, and are put in suites" {
  book =
    book_of([(:failed, "pay::tax cart::add pay::total zip"), (:waiting, "cart::drop pay::total")])
  expect book.tests == ["cart::add", "cart::drop", "pay::tax", "zip", "pay::total"]
  expect book.suite_of.map(suite => book.suites[suite]) == ["cart", "cart", "pay", "", "pay"]
  expect book.runs[0].tests == [2, 0, 4, 3]
}

test "blank lines, padding, CR LF and a byte-order mark are ignored" {
  text = "\u{feff}cart::adds an item\r\n\r\n  pay::total \r\n"
  book = Casebook.new(target, [RunFile { name: "a", status: :failed, text }])
  expect book.file_text(book.runs[0].tests) == "cart::adds an item\npay::total\n"
}

test "a run has to have the target just once" {
  expect book_of([(:passed, "a")]) fails BadRun { name: "run-1", target_turns: 0, .. }
  expect book_of([(:failed, "pay::total a pay::total")]) fails BadRun { target_turns: 2, .. }
}

test "what runs after the target isn't blamed, though it may be a cleaner" {
  kept = book_of([(:failed, "a pay::total b")]).explanations
  expect kept.blame == [2, 0] and kept.has(Explanation { spoiler: 0, cleaner: 1 })
}

test "a run that's waiting or set aside discards nothing" {
  book = book_of([(each(:waiting, :set_aside), "a pay::total b"), (:waiting, "pay::total")])
  expect book.explanations.count() == 4 and book.conflict is none
}

test "runs conflict if they're the same up to the target" {
  book = book_of([
    (:set_aside, "a b pay::total"),
    (:failed, "a b pay::total c"),
    (:passed, "b a pay::total c"),
    (:passed, "a b pay::total"),
  ])
  expect book.conflict == (1, 3) and book.explanations.count() == 0
}

test "any text is read or refused, and what's read can be written back" (text: Text) {
  file = RunFile { name: "a", status: :failed, text: "{text}\n{target}" }
  book = Casebook.new(target, [file]) catch _ { return }
  again = Casebook.new(target, [RunFile { ..file, text: book.file_text(book.runs[0].tests) }])
  expect again.tests == book.tests and again.runs == book.runs
}

test "a byte-order mark in the middle, as from joined files, isn't part of a name" {
  expect names_in("\n\u{feff}a\n \u{feff}\u{feff} b") == ["a", "b"]
}
