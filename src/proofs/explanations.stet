// Lemmas that tie each suspect's counts to the list of all the explanations.
part of explanations

proof fn Suspect.lists_by_rank(self, spoiler: Size, cleaner: Size?, end: Size) {
  require @has(cleaner), if cleaner is some(test) { test < end }
  claim @listed(spoiler, end).get(@rank_of(cleaner)) == Explanation { spoiler, cleaner }

  if end > 0 and cleaner != end - 1 { @lists_by_rank(spoiler, cleaner, end - 1) }
}

proof fn Explanations.list_only_grows(self, middle: Size, end: Size) {
  require middle <= end <= @suspects.size
  claim @listed_below(middle).is_prefix_of(@listed_below(end))

  if middle < end { @list_only_grows(middle, end - 1) }
}

proof fn Explanations.counts_those_below(self, spoiler: Size, end: Size) {
  require spoiler <= end <= @suspects.size
  claim @listed_below(end).count(one => one.spoiler < spoiler) == @listed_below(spoiler).size

  if spoiler < end { @counts_those_below(spoiler, end - 1) }
}

proof fn kept_is_well_formed(kept: Explanation, suspects: [Suspect]) {
  require every one: Explanation {
    if is_kept(one, suspects) { is_well_formed(one, suspects.size) }
  }

  claim if is_kept(kept, suspects) { is_well_formed(kept, suspects.size) }
}

proof fn Suspect.passes_if_cleaned(self, spoiler: Size, earlier: [Size], since: BitSet, end: Size) {
  require every one: Explanation {
    if one.spoiler == spoiler { leaves_spoiled(one, earlier) != is_among(one.cleaner, since) }
  }

  claim @listed(spoiler, end).count(one => leaves_spoiled(one, earlier))
    == @listed(spoiler, end).size - bit_counts.shared_below(@cleaners, since, end)

  if end > 0 { @passes_if_cleaned(spoiler, earlier, since, end - 1) }
}

proof fn Explanations.passes_if_absent(self, spoiler: Size, earlier: [Size]) {
  require spoiler < @blame.size, not earlier.has(spoiler)
  claim @blaming(spoiler).count(one => leaves_spoiled(one, earlier)) == 0

  count_range(@blaming(spoiler), one => leaves_spoiled(one, earlier))
}

proof fn Explanations.tallies_add_up(self, by_spoiler: [Tally], earlier: [Size], end: Size) {
  require end <= by_spoiler.size, by_spoiler.size == @blame.size
  require every spoiler, tally in by_spoiler { is_tally_of(tally, @blaming(spoiler), earlier) }
  claim by_spoiler[..end].sum(tally => tally.failing)
    == @listed_below(end).count(one => leaves_spoiled(one, earlier))

  if end > 0 { @tallies_add_up(by_spoiler, earlier, end - 1) }
}

spec fn Explanations.spoils(self, test: Size, earlier: [Size]) -> Bool {
  any one: Explanation {
    @has(one) and one.spoiler == test and leaves_spoiled(one, earlier)
  }
}

spec fn Explanations.cleans_up_after(self, cleaner: Size, tests: [Size]) -> Bool {
  any spoiler in tests {
    spoiler < @suspects.size and @suspects[spoiler].cleaners.has(cleaner)
  }
}

proof fn Explanations.spoils_if_counted(self, test: Size, tally: Tally, earlier: [Size]) {
  require test < @blame.size, is_tally_of(tally, @blaming(test), earlier)
  claim if tally.failing > 0 { @spoils(test, earlier) }
}

proof fn Explanations.spoiler_or_cleaner_is_needed(self, at: Size, tests: [Size], whole: [Size]) {
  require at < tests.size, has_no_repeats(whole), is_part_of(tests, whole)
  require @spoils(tests[at], whole) or @cleans_up_after(tests[at], tests[..at])
  claim @need(at, tests)

  rest = tests[..at] + tests[at + 1..]
  prove has_no_repeats(tests)
  prove not rest.has(tests[at])

  found = tests[..at].find_where(spoiler => {
    spoiler < @suspects.size and @suspects[spoiler].cleaners.has(tests[at])
  })

  if found is some(first) {
    cleaned = Explanation { spoiler: tests[first], cleaner: tests[at] }
    prove @has(cleaned) and not leaves_spoiled(cleaned, tests) and leaves_spoiled(cleaned, rest)
  }
}
