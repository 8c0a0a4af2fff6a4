import random
import ./casebook { Status }
import ./samples { book_of, spelled }

fn simplest_for(runs: [(Status, Str)]) -> Text? {
  book = book_of(runs)
  spelled(try simplest(book), book)
}

test "one of several suspects is run alone, and the only suspect with a cleaner" {
  expect simplest_for([(:failed, "a b pay::total")]) == "a pay::total"
  expect simplest_for([(:failed, "a pay::total b")]) == "a b pay::total"
  expect simplest_for([(:failed, "pay::tax pay::total b")]) is none
}

test "it finds an order that divides the explanations just when there is one" (seed: u32) {
  var rng = random.new(seed)
  for _ in 0..10 {
    book = samples.random_book(edit rng, 1 + rng.below(4))
    case = samples.modeled(book)
    if simplest(book) is some(tests) {
      expect case.allows(tests) and case.smaller_side(tests) > 0 and case.needs_every_test(tests)
    } else {
      expect case.best_smaller_side() == 0
    }
  }
}
