import ./casebook { Status }
import ./explanations { Evidence }
import ./model
import ./samples { book_of }

fn said(runs: [(Status, Str)]) -> Text {
  book = book_of(runs)
  of(book).describe(book)
}

test "the same order with both results can't be explained by order" {
  expect said([(:passed, "a pay::total"), (:waiting, "pay::total"), (:failed, "a pay::total")])
    == "Order alone can't explain the failure: run-1 passed and run-3 failed with the same order."
  expect said([(:failed, "a pay::total b"), (:passed, "a pay::total")])
    .ends_with("run-1 failed and run-2 passed with the same order up to the target.")
}

test "two spoilers are unexplained, though order may be the cause" {
  expect of(book_of([(:failed, "a pay::total"), (:failed, "b pay::total")])) == :unexplained
}

test "a failure with nothing before the target needs no spoiler" {
  expect of(book_of([(:failed, "pay::total")])) == :needs_no_spoiler(0)
  expect said([(:failed, "a pay::total"), (:failed, "pay::total a"), (:failed, "pay::total")])
    == "pay::total failed in run-2 with nothing before it, so it needs no spoiler to fail."
}

test "only a failed run shows that no spoiler is needed, and a conflict still comes first" {
  other = each(Status.passed, :waiting, :set_aside)
  expect of(book_of([(other, "pay::total"), (:failed, "a pay::total")])) is :solved(_)
  expect of(book_of([
    (:failed, "pay::total"),
    (:failed, "a pay::total"),
    (:passed, "a pay::total"),
  ])) == :not_the_order(1, 2)
}

test "nobody is blamed before a run has failed" {
  expect of(book_of([(each(:passed, :waiting), "pay::total a")])) == :never_failed
}

test "the verdict narrows from suspects to a spoiler and its cleaner" {
  expect said([(:failed, "a b pay::total")]) == "2 tests could be the spoiler."
  expect said([(:failed, "a pay::total b")])
    == "Every explanation blames a. They differ on what cleans up."
  expect said([(:failed, "a pay::total"), (:passed, "a b pay::total")])
    == "One explanation is left: a spoils, and b cleans up."
  expect said([(:failed, "a pay::total"), (:failed, "a b pay::total")])
    == "One explanation is left: a spoils, and no test cleans up."
}

test "a cleaner from another suite can't get between two tests of one suite" {
  expect of(book_of([(:failed, "pay::tax pay::total cart::add")])) == :cleaner_out_of_reach(1)
  expect of(book_of([(:failed, "pay::tax pay::total pay::tip")])) == :cleaner_unknown(0)
  expect of(book_of([(:failed, "cart::add pay::total user::new")])) == :cleaner_unknown(0)
}

fn earlier_in(tests: [Size]) -> [Size] { tests[..tests.find(3) else panic("no target")] }

test "she's told to stop just when no order that she could export would teach her more" {
  // The names are in alphabetical order, so that the casebook numbers them as they are here.
  suites: [Str; 4] = each(
    ["cart", "cart", "cart", "pay"],
    ["auth", "cart", "user", "pay"],
    ["cart", "cart", "pay", "pay"],
    ["cart", "pay", "user", "pay"],
    ["pay", "pay", "user", "pay"],
    ["pay", "pay", "pay", "pay"],
  )
  named: List<Text> = ["{suites[0]}::a", "{suites[1]}::b", "{suites[2]}::c", samples.target]
  truth = each(model.every_explanation(3))
  var orders = model.every_order([3], 3)
  orders.retain(tests => model.is_together(tests.map(test => Text(suites[test]))))
  if each(false, true) { orders.reverse() }

  // A casebook knows only the tests that its runs name.
  var runs: List<(Status, Text)> = [(:waiting, named.join(" "))], evidence = List<Evidence>()
  var next = orders.find_where(tests => model.play(truth, earlier_in(tests)) == :failed)
  while next is some(at) {
    outcome = model.play(truth, earlier_in(orders[at]))
    evidence.push(Evidence { earlier: earlier_in(orders[at]), outcome })
    status: Status = if outcome is :failed { :failed } else { :passed }
    runs.push((status, orders[at].map(test => named[test]).join(" ")))

    left = model.survivors(3, evidence)
    next = orders.find_where(tests => {
      left.any(one => model.play(one, earlier_in(tests)) != model.play(truth, earlier_in(tests)))
    })

    words = said(runs.map(run => (run.0, run.1[..])))
    expect words.starts_with("One explanation is left") == (left.size == 1)
    expect words.ends_with("No order that keeps suites together can tell them apart.")
      == (next is none and left.size > 1)
    if next is none { expect words.contains(named[truth.spoiler]) }
  }
}
