// Lemmas that tie each suspect's counts to the list of all the explanations.
part of explanations

proof fn Suspect.lists_by_rank(self, spoiler: Size, cleaner: Size?, end: Size) {
  require @has(cleaner), if cleaner is some(test) { test < end }
  claim @listed(spoiler, end).get(@rank_of(cleaner)) == Explanation { spoiler, cleaner }

  if end > 0 and cleaner != end - 1 { @lists_by_rank(spoiler, cleaner, end - 1) }
}

proof fn Explanations.list_only_grows(self, middle: Size, end: Size) {
  require middle <= end <= @suspects.size
  claim @listed_below(middle).is_prefix_of(@listed_below(end))

  if middle < end { @list_only_grows(middle, end - 1) }
}

proof fn Explanations.counts_those_below(self, spoiler: Size, end: Size) {
  require spoiler <= end <= @suspects.size
  claim @listed_below(end).count(one => one.spoiler < spoiler) == @listed_below(spoiler).size

  if spoiler < end { @counts_those_below(spoiler, end - 1) }
}

proof fn Explanations.counts_within_suspect(
  self,
  spoiler: Size,
  end: Size,
  is_counted: fn(Explanation) -> Bool,
) {
  require spoiler < end <= @suspects.size
  claim @listed_below(end).count(one => one.spoiler == spoiler and is_counted(one))
    == @blaming(spoiler).count(is_counted)

  if spoiler < end - 1 {
    @counts_within_suspect(spoiler, end - 1, is_counted)
  } else {
    count_range(@listed_below(spoiler), one => one.spoiler == spoiler and is_counted(one))
    count_same(@blaming(spoiler), one => one.spoiler == spoiler and is_counted(one), is_counted)
  }
}

proof fn kept_is_well_formed(kept: Explanation, suspects: [Suspect]) {
  require every one: Explanation {
    if is_kept(one, suspects) { is_well_formed(one, suspects.size) }
  }

  claim if is_kept(kept, suspects) { is_well_formed(kept, suspects.size) }
}
