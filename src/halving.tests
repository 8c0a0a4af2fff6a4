import random
import ./casebook { Status }
import ./samples { book_of, spelled }

test "it's at least half as even as the best order, and runs nothing needless" (seed: u32) {
  set_time_limit(120s)
  var rng = random.new(seed)
  for _ in 0..10 {
    book = samples.random_book(edit rng, 1 + rng.below(5))
    case = samples.modeled(book)
    best = case.best_smaller_side()
    if even_order(book) is some(tests) {
      expect case.allows(tests) and case.needs_every_test(tests)
      expect best > 0 and 2 * case.smaller_side(tests) >= best
    } else {
      expect best == 0
    }
  }
}

// No order's smaller side is over half, or over the number of explanations that any order can pass
// while the most blamed test runs. That's near enough to the best where there are too many to try.
test "among more tests, it's at least half as even as any order could be" (seed: u32) {
  set_time_limit(120s)
  var rng = random.new(seed)
  book = samples.random_book(edit rng, 6 + rng.below(20))
  case = samples.modeled(book)
  tests = even_order(book) else return
  expect case.allows(tests) and case.needs_every_test(tests)

  spoiler = case.kept.max_by(one => case.kept.count(other => other.spoiler == one.spoiler))?.spoiler
  always_failing = case.kept.count(one => {
    one.spoiler == spoiler
      and not (one.cleaner is some(cleaner) and case.allows([one.spoiler, cleaner, book.target()]))
  })

  expect 2 * case.smaller_side(tests) >= min(case.kept.size / 2, case.kept.size - always_failing)
}

fn numbered(prefix: Str, count: Size) -> Text {
  List.filled_by(count, number => "{prefix}{number}").join(" ")
}

fn sides(runs: [(Status, Str)]) -> (Int, Int) {
  book = book_of(runs)
  case = samples.modeled(book)
  side = case.smaller_side(even_order(book) else panic("an order divides them"))
  (side, case.kept.size - side)
}

test "half of the only suspect's cleaners are tried at once" {
  expect sides([(:failed, "user::new pay::total {numbered("cart::", 9)} {numbered("pay::", 10)}")])
    == (10, 10)
}

test "the target's suite stays out if it would clean up after every suspect" {
  suspects = numbered("cart::", 8)
  expect sides([(:failed, "{suspects} pay::total"), (:passed, "{suspects} pay::tax pay::total")])
    == (4, 4)
}

test "a failed run that splits its suites is still halved" {
  expect sides([(:failed, "a::0 pay::0 b::0 a::1 pay::1 b::1 a::2 pay::2 pay::total")]) == (18, 18)
}

// Each suite's first two tests are cleaned up by those of every later suite. Its third has so
// little blame that the suites are lined up by name, in which order hardly any explanation fails.
test "suites that clean up after each other are tried the other way round" {
  pairs = List.filled_by(16, suite => numbered("at_{suite.zero_pad(2)}::", 2))
  thirds = List.filled_by(16, suite => "at_{suite.zero_pad(2)}::z").join(" ")
  (smaller, larger) = sides([
    (:passed, "{pairs.join(" ")} {thirds} y::clean pay::total"),
    (:failed, "{pairs.reversed().join(" ")} y::clean {thirds} pay::total"),
  ])

  // The search stops at 49%.
  expect smaller + larger == 496 and smaller >= 244
}
