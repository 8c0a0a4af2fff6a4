// What claims say about a list of anything.

pub spec fn has_no_repeats<T: Exact + Equal>(items: [T]) -> Bool {
  every first in 0..items.size {
    every second in 0..first { items[first] != items[second] }
  }
}
