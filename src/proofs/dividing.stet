// Why some order tells the explanations apart just when a cleaner fits after the spoiler.
part of dividing

spec fn is_cleaner_to_try(book: Casebook, spoiler: Size, cleaner: Size) -> Bool {
  home = book.suite_of.get(book.target())
  book.explanations.has(Explanation { spoiler, cleaner })
    and (book.suite_of.get(spoiler) != home or book.suite_of.get(cleaner) == home)
}

pub proof fn one_suspect_has_all_the_blame(kept: Explanations, first: Explanation) {
  require kept.has(first), kept.blame.count(blame => blame > 0) <= 1
  claim every one: Explanation {
    if kept.has(one) { one.spoiler == first.spoiler }
  } by {
    prove kept.blaming(one.spoiler).has(one) and kept.blaming(first.spoiler).has(first)
  }
}

// Run just the spoiler, the cleaner and the target. Only the explanation with that cleaner passes.
proof fn trying_a_cleaner_divides(book: Casebook, spoiler: Size, cleaner: Size) {
  require differ_only_on_cleaner(book.explanations, spoiler),
    is_cleaner_to_try(book, spoiler, cleaner)
  claim can_be_told_apart(book)

  tried = Explanation { spoiler, cleaner }
  listed = book.explanations.listed()
  rival = if listed[0] == tried { listed[1] } else { listed[0] }
  prove book.explanations.has(rival) and rival != tried
  tests: List<Size> = [spoiler, cleaner, book.target()]

  // The rival has another cleaner or none, so it predicts a failure.
  prove could_be_exported(tests, book) and divides(tests, book)
}
