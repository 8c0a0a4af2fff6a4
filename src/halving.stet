// Looks for an order that divides the explanations evenly.
//
// Finding the most even order is too hard in general, so this tries a few *lineups* of suspects.
// Running one more of a lineup's tests, ahead of those that already run, makes only its own
// explanations fail. So it takes tests from the end until half fail, and then evens that out with
// cleaners.
//
// The smaller side is at least half of the best that any order has:
// - If no test has over half the blame, one of the first four lineups makes at least a quarter of
//   the explanations fail (see `lineups`). No step jumps from under a quarter to over three
//   quarters, so the smaller side gets a quarter, and the best can't be over a half.
// - Otherwise the last lineup has just that test, and each cleaner that's added makes one of its
//   explanations pass. No order's smaller side is above the other tests' blame plus the cleaners
//   within reach. Unless it gets to an even division first, this passes at least the larger of
//   those.
import ./casebook { Casebook }
import ./dividing { can_be_told_apart, could_be_suggested, divides, runs_nothing_needless }
import ./lists { has_no_repeats }
import ./order { Order }

// A smaller side this large ends the search. A better one may take thousands more tests.
const near_even_percent = 49

// Returns an order that ends with the target, or none if no order divides the explanations.
pub fn even_order(book: Casebook) -> List<Size>? {
  claim (result is not none) == can_be_told_apart(book)
  claim if result is some(tests) { could_be_suggested(tests, book) and divides(tests, book) }
  claim if result is some(tests) { runs_nothing_needless(tests, book) }

  var best = try dividing.simplest(book)
  for lineup in lineups(book) {
    invariant could_be_suggested(best, book)
      and divides(best, book)
      and runs_nothing_needless(best, book)

    if 100 * smaller_side(best, book) >= near_even_percent * book.explanations.count() { break }

    for earlier in nearest_to_half(lineup, book) {
      tests = book.explanations.without_needless(earlier) + [book.target()]
      if (smaller_side(tests, book), -tests.size) > (smaller_side(best, book), -best.size) {
        best = tests
      }
    }
  }

  best
}

fn smaller_side(tests: [Size], book: Casebook) -> Size {
  claim (result > 0) == divides(tests, book)

  total = book.explanations.divide(casebook.before_target(tests, book.target())).total
  proof dividing.tally_shows_division(total, tests, book)
  min(total.failing, total.passing)
}

// These tests can run just before the target, in this order.
spec fn can_lead_up(tests: [Size], book: Casebook) -> Bool {
  home = book.suite_of[book.target()]
  has_no_repeats(tests)
    and order.keeps_suites_together(tests, book.suite_of)
    and not tests.has(book.target())
    and every second in 0..tests.size {
      every first in 0..second {
        if book.suite_of[tests[first]] == home { book.suite_of[tests[second]] == home }
      }
    }
}

// Every explanation fails in at least one of the first four. If its spoiler runs ahead of its
// cleaner in one, it's the other way round in the reverse. The exception is a cleaner in the
// target's suite, which has to run last, and so two of them go without that suite.
fn lineups(book: Casebook) -> List<List<Size>> {
  claim every lineup in result { can_lead_up(lineup, book) }

  // The more blame the first tests to be taken have, the shorter the order is.
  suspects = List
    .filled_by(book.target(), test => Size(test))
    .filter(test => book.is_suspect(test))
    .sorted_by(test => book.explanations.blame[test])
  (away, home) = by_suite(suspects, book)
  [away + home, away.reversed() + home.reversed(), away, away.reversed(), suspects.last_items(1)]
}

// Gathers each suite's tests. Returns those of the other suites, and then those of the target's.
fn by_suite(tests: [Size], book: Casebook) -> (List<Size>, List<Size>) {
  claim can_lead_up(result.0, book) and can_lead_up(result.1, book)
  claim every test in result.0 { book.suite_of[test] != book.suite_of[book.target()] }
  claim every test in result.1 { book.suite_of[test] == book.suite_of[book.target()] }

  home = book.suite_of[book.target()]
  gathered =
    Order.like(tests + [book.target()], book.suite_of, book.suites.size, book.target()).tests()
  (
    gathered.filter(test => book.suite_of[test] != home),
    gathered.filter(test => book.suite_of[test] == home and test != book.target()),
  )
}

// Returns what to run before the target, for the orders on each side of an even division.
fn nearest_to_half(lineup: [Size], book: Casebook) -> List<List<Size>> {
  proved require can_lead_up(lineup, book)
  claim every earlier in result { can_lead_up(earlier, book) }

  count = book.explanations.count()
  by_spoiler = book.explanations.divide(lineup).by_spoiler
  var start = lineup.size, failing = 0
  while start > 0 and 2 * failing < count {
    start -= 1
    failing += by_spoiler[lineup[start]].failing
  }

  spoilers = lineup[start..]
  if 2 * failing <= count { return [spoilers] }

  // A test that isn't a suspect can only make explanations pass, so the more of them, the more do.
  cleared =
    List.filled_by(book.target(), test => Size(test)).filter(test => not book.is_suspect(test))
  (away, home) = by_suite(spoilers + cleared, book)
  padded = away + home
  end = book.target().partition_point(end => {
    2 * book.explanations.divide(with_cleaners_below(end, padded, book)).total.failing > count
  })

  [
    spoilers[1..],
    with_cleaners_below(end - 1, padded, book),
    with_cleaners_below(end, padded, book),
  ]
}

fn with_cleaners_below(end: Int, tests: [Size], book: Casebook) -> List<Size> {
  claim if can_lead_up(tests, book) { can_lead_up(result, book) }

  tests.filter(test => test < end or book.is_suspect(test))
}
