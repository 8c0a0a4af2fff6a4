import ./casebook { Status }
import ./samples { book_of }

fn said(runs: [(Status, Str)]) -> Text {
  book = book_of(runs)
  of(book).describe(book)
}

test "the same order with both results can't be explained by order" {
  expect said([(:passed, "a pay::total"), (:waiting, "pay::total"), (:failed, "a pay::total")])
    == "Order alone can't explain the failure: run-1 passed and run-3 failed with the same order."
  expect said([(:failed, "a pay::total b"), (:passed, "a pay::total")])
    .ends_with("run-1 failed and run-2 passed with the same order up to the target.")
}

test "two spoilers are unexplained, though order may be the cause" {
  expect of(book_of([(:failed, "a pay::total"), (:failed, "b pay::total")])) == :unexplained
  expect of(book_of([(:failed, "pay::total")])) == :unexplained
}

test "nobody is blamed before a run has failed" {
  expect of(book_of([(each(:passed, :waiting), "pay::total a")])) == :never_failed
}

test "the verdict narrows from suspects to a spoiler and its cleaner" {
  expect said([(:failed, "a b pay::total")]) == "2 tests could be the spoiler."
  expect said([(:failed, "a pay::total b")])
    == "Every explanation blames a. They differ on what cleans up."
  expect said([(:failed, "a pay::total"), (:passed, "a b pay::total")])
    == "One explanation is left: a spoils, and b cleans up."
  expect said([(:failed, "a pay::total"), (:failed, "a b pay::total")])
    == "One explanation is left: a spoils, and no test cleans up."
}

test "a cleaner from another suite can't get between two tests of one suite" {
  expect of(book_of([(:failed, "pay::tax pay::total cart::add")])) == :cleaner_out_of_reach(1)
  expect of(book_of([(:failed, "pay::tax pay::total pay::tip")])) == :cleaner_unknown(0)
  expect of(book_of([(:failed, "cart::add pay::total user::new")])) == :cleaner_unknown(0)
}
