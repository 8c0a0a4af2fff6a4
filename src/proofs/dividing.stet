// Why some order tells the explanations apart just when a cleaner fits after the spoiler.
part of dividing

spec fn is_cleaner_to_try(book: Casebook, spoiler: Size, cleaner: Size) -> Bool {
  home = book.suite_of.get(book.target())
  book.explanations.has(Explanation { spoiler, cleaner })
    and (book.suite_of.get(spoiler) != home or book.suite_of.get(cleaner) == home)
}

pub proof fn one_suspect_has_all_the_blame(kept: Explanations, first: Explanation) {
  require kept.has(first), kept.suspect_count() <= 1
  claim every one: Explanation {
    if kept.has(one) { one.spoiler == first.spoiler }
  } by {
    prove kept.blaming(one.spoiler).has(one) and kept.blaming(first.spoiler).has(first)
  }
}

// Run just the spoiler, the cleaner and the target. Only the explanation with that cleaner passes.
proof fn trying_a_cleaner_divides(book: Casebook, spoiler: Size, cleaner: Size) {
  require differ_only_on_cleaner(book.explanations, spoiler),
    is_cleaner_to_try(book, spoiler, cleaner)
  claim can_be_told_apart(book)
  claim could_be_exported([spoiler, cleaner, book.target()], book)
    and divides([spoiler, cleaner, book.target()], book)
    and runs_nothing_needless([spoiler, cleaner, book.target()], book)

  tried = Explanation { spoiler, cleaner }
  listed = book.explanations.listed()
  rival = if listed[0] == tried { listed[1] } else { listed[0] }
  prove book.explanations.has(rival) and rival != tried
  tests: List<Size> = [spoiler, cleaner, book.target()]

  // The rival has another cleaner or none, so it predicts a failure.
  prove could_be_exported(tests, book) and divides(tests, book)
  earlier = lead_up(tests, book.target())
  prove earlier == [spoiler, cleaner]
}

// Run just one suspect and the target. Only the explanations that blame it fail.
proof fn one_of_several_suspects_divides(book: Casebook, tried: Explanation) {
  require book.explanations.has(tried), book.explanations.suspect_count() > 1
  claim can_be_told_apart(book) and divides([tried.spoiler, book.target()], book)
  claim runs_nothing_needless([tried.spoiler, book.target()], book)

  kept = book.explanations
  other = another_suspect(kept.blame, tried.spoiler)
  rival = kept.blaming(other)[0]
  prove kept.blaming(other).has(rival)
  tests: List<Size> = [tried.spoiler, book.target()]
  prove leaves_spoiled(tried, lead_up(tests, book.target()))
}

spec fn another_suspect(blame: [Size], suspect: Size) -> Size {
  require suspect < blame.size, blame.count(amount => amount > 0) > 1
  claim result < blame.size and result != suspect and blame[result] > 0

  blame[..suspect].find_where(amount => amount > 0)
    else suspect + 1 + (blame[suspect + 1..].find_where(amount => amount > 0) else 0)
}

// An order divides the explanations just when neither of its counts is 0.
pub proof fn tally_shows_division(tally: Tally, tests: [Size], book: Casebook) {
  require is_tally_of(tally, book.explanations.listed(), lead_up(tests, book.target()))
  claim (tally.failing > 0 and tally.passing > 0) == divides(tests, book)

  listed = book.explanations.listed()
  earlier = lead_up(tests, book.target())
  count_range(listed, one => leaves_spoiled(one, earlier))
  if listed.find_where(one => leaves_spoiled(one, earlier)) is some(at) {
    prove book.explanations.has(listed[at])
  }

  if listed.find_where(one => not leaves_spoiled(one, earlier)) is some(at) {
    prove book.explanations.has(listed[at])
  }
}

pub proof fn undivided_have_one_spoiler(book: Casebook, first: Explanation) {
  require book.explanations.has(first), not can_be_told_apart(book)
  claim every one: Explanation {
    if book.explanations.has(one) { one.spoiler == first.spoiler }
  }

  // With several suspects, some order would divide them.
  if book.explanations.suspect_count() > 1 {
    one_of_several_suspects_divides(book, first)
  } else {
    one_suspect_has_all_the_blame(book.explanations, first)
  }
}
