// Why some order tells the explanations apart just when a cleaner fits after the spoiler.
part of verdict

spec fn is_cleaner_to_try(book: Casebook, spoiler: Size, cleaner: Size) -> Bool {
  home = book.suite_of.get(book.target())
  book.explanations.has(Explanation { spoiler, cleaner })
    and (book.suite_of.get(spoiler) != home or book.suite_of.get(cleaner) == home)
}

proof fn one_suspect_has_all_the_blame(kept: Explanations, first: Explanation) {
  require kept.has(first), kept.blame.count(blame => blame > 0) <= 1
  claim every one: Explanation {
    if kept.has(one) { one.spoiler == first.spoiler }
  } by {
    prove kept.blaming(one.spoiler).has(one) and kept.blaming(first.spoiler).has(first)
    prove kept.blame[one.spoiler] > 0 and kept.blame[first.spoiler] > 0
  }
}

// Run just the spoiler, the cleaner and the target. Only the explanation with that cleaner passes.
proof fn trying_a_cleaner_divides(book: Casebook, spoiler: Size, cleaner: Size) {
  require differ_only_on_cleaner(book.explanations, spoiler),
    is_cleaner_to_try(book, spoiler, cleaner)
  claim can_be_told_apart(book)

  tried = Explanation { spoiler, cleaner }
  listed = book.explanations.listed()
  rival = if listed[0] == tried { listed[1] } else { listed[0] }
  prove book.explanations.has(rival) and rival != tried
  prove explanations.is_well_formed(tried, book.target())
    and explanations.is_well_formed(rival, book.target())
  tests: List<Size> = [spoiler, cleaner, book.target()]
  prove lead_up(tests, book.target()) == [spoiler, cleaner]
  prove leaves_spoiled(rival, lead_up(tests, book.target()))
  prove not leaves_spoiled(tried, lead_up(tests, book.target()))
  prove could_be_exported(tests, book) and divides(tests, book)
}

proof fn nothing_else_divides(book: Casebook, spoiler: Size) {
  require differ_only_on_cleaner(book.explanations, spoiler)
  require every cleaner: Size {
    if cleaner < book.tests.size { not is_cleaner_to_try(book, spoiler, cleaner) }
  }

  claim not can_be_told_apart(book)

  prove every tests: List<Size> {
    if could_be_exported(tests, book) { not divides(tests, book) }
  } by {
    prove every one: Explanation {
      if book.explanations.has(one) {
        leaves_spoiled(one, lead_up(tests, book.target()))
          == lead_up(tests, book.target()).has(spoiler)
      }
    } by {
      prove explanations.is_well_formed(one, book.target()) and one.spoiler == spoiler
      prove if one.cleaner is some(cleaner) { not is_cleaner_to_try(book, spoiler, cleaner) }
      cleaner_cannot_come_between(one, tests, book.suite_of, book.target())
    }
  }
}

proof fn cleaner_cannot_come_between(
  one: Explanation,
  tests: [Size],
  suite_of: [Size],
  target: Size,
) {
  require tests.has(target), order.keeps_suites_together(tests, suite_of)
  require if one.cleaner is some(cleaner) {
    suite_of.get(one.spoiler) == suite_of.get(target)
      and suite_of.get(cleaner) != suite_of.get(target)
  }

  claim leaves_spoiled(one, lead_up(tests, target)) == lead_up(tests, target).has(one.spoiler)
}
