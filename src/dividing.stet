// Whether an order that she could export would divide the explanations.
part proofs/dividing

import ./casebook { Casebook, lead_up }
import ./explanations { Explanation, Explanations, Tally, is_tally_of, leaves_spoiled }
import ./lists { has_no_repeats }
import ./order

pub spec fn differ_only_on_cleaner(kept: Explanations, spoiler: Size) -> Bool {
  kept.listed().size > 1 and every one: Explanation {
    if kept.has(one) { one.spoiler == spoiler }
  }
}

pub spec fn can_be_told_apart(book: Casebook) -> Bool {
  any tests: List<Size> { could_be_exported(tests, book) and divides(tests, book) }
}

pub spec fn could_be_exported(tests: [Size], book: Casebook) -> Bool {
  tests.has(book.target())
    and has_no_repeats(tests)
    and order.keeps_suites_together(tests, book.suite_of)
}

pub spec fn could_be_suggested(tests: [Size], book: Casebook) -> Bool {
  could_be_exported(tests, book) and tests.last() == book.target()
}

// One explanation predicts a failure for this order, and another a pass.
pub spec fn divides(tests: [Size], book: Casebook) -> Bool {
  earlier = lead_up(tests, book.target())
  (any one: Explanation { book.explanations.has(one) and leaves_spoiled(one, earlier) })
    and any one: Explanation {
      book.explanations.has(one) and not leaves_spoiled(one, earlier)
    }
}

pub spec fn runs_nothing_needless(tests: [Size], book: Casebook) -> Bool {
  book.explanations.need_all_of(lead_up(tests, book.target()))
}

// Returns a short order that divides the explanations, however unevenly, if any order does.
pub fn simplest(book: Casebook) -> List<Size>? {
  claim (result is not none) == can_be_told_apart(book)
  claim if result is some(tests) { could_be_suggested(tests, book) and divides(tests, book) }
  claim if result is some(tests) { runs_nothing_needless(tests, book) }

  if book.explanations.count() < 2 { return none }

  first = book.explanations.get(0) else panic("there are several")
  if book.explanations.suspect_count() > 1 {
    proof one_of_several_suspects_divides(book, first)
    return [first.spoiler, book.target()]
  }

  proof one_suspect_has_all_the_blame(book.explanations, first)
  cleaner = try cleaner_to_try(book, first.spoiler)
  [first.spoiler, cleaner, book.target()]
}

// If the spoiler and the target share a suite, only a test of that suite can run between them.
pub fn fits_between(book: Casebook, spoiler: Size, cleaner: Size) -> Bool {
  home = book.suite_of[book.target()]
  book.suite_of[spoiler] != home or book.suite_of[cleaner] == home
}

// A cleaner is tried by running it between the spoiler and the target.
pub fn cleaner_to_try(book: Casebook, spoiler: Size) -> Size? {
  proved require differ_only_on_cleaner(book.explanations, spoiler)
  claim (result is not none) == can_be_told_apart(book)
  claim if result is some(cleaner) {
    could_be_suggested([spoiler, cleaner, book.target()], book)
      and divides([spoiler, cleaner, book.target()], book)
      and runs_nothing_needless([spoiler, cleaner, book.target()], book)
  }

  for cleaner in 0..book.tests.size {
    invariant every other: Size {
      if other < cleaner { not is_cleaner_to_try(book, spoiler, other) }
    }

    if fits_between(book, spoiler, cleaner)
        and book.explanations.has(Explanation { spoiler, cleaner }) {
      proof trying_a_cleaner_divides(book, spoiler, cleaner)
      return cleaner
    }
  }

  none
}
