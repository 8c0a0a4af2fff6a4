// Counts the numbers in a BitSet. The library can count too, but doesn't claim that it's right.
import bitset { BitSet }

pub spec fn is_below(numbers: BitSet, limit: Int) -> Bool {
  every number: Size {
    if numbers.has(number) { number < limit }
  }
}

pub spec fn count_below(numbers: BitSet, limit: Int) -> Int {
  range_list(0, limit).count(number => numbers.has(number))
}

pub spec fn shared_below(first: BitSet, second: BitSet, limit: Int) -> Int {
  range_list(0, limit).count(number => first.has(number) and second.has(number))
}

pub fn count(numbers: BitSet) -> Size {
  claim every limit: Size {
    if is_below(numbers, limit) { result == count_below(numbers, limit) }
  }

  count_shared(numbers, numbers)
}

// Returns how many numbers are in both sets.
pub fn count_shared(first: BitSet, second: BitSet) -> Size {
  claim every limit: Size {
    if is_below(first, limit) { result == shared_below(first, second, limit) }
  }

  (first_words, second_words) = (words_of(first), words_of(second))
  word_count = min(first_words.size, second_words.size)
  var shared = 0
  for at in 0..word_count {
    invariant shared == shared_below(first, second, 64 * at)

    word = first_words[at] & second_words[at]
    proof word_adds_its_ones(first, second, 64 * at, word)
    shared += word.count_ones()
  }

  prove every limit: Size {
    if is_below(first, limit) { shared == shared_below(first, second, limit) }
  } by {
    gap_adds_nothing(first, second, min(limit, 64 * word_count), max(limit, 64 * word_count))
  }

  shared
}

// Returns the number in the set that has `rank` smaller ones.
pub fn with_rank(numbers: BitSet, rank: Size) -> Size? {
  claim if result is some(number) { numbers.has(number) and count_below(numbers, number) == rank }

  var number = try numbers.first_from(0)
  for passed in 0..rank {
    invariant numbers.has(number) and count_below(numbers, number) == passed

    next = try numbers.first_from(number + 1)
    proof gap_adds_nothing(numbers, numbers, number + 1, next)
    number = next
  }

  number
}

fn words_of(numbers: BitSet) -> [u64] {
  claim every number: Size {
    numbers.has(number) == has_bit(result.get(number / 64) else 0, number % 64)
  }

  numbers.key()
}

proof fn word_adds_its_ones(first: BitSet, second: BitSet, start: Size, word: u64) {
  require every bit in 0..64 {
    has_bit(word, bit) == (first.has(start + bit) and second.has(start + bit))
  }

  claim shared_below(first, second, start + 64)
    == shared_below(first, second, start) + word.count_ones()

  prove every bits in 0..=64 {
    shared_below(first, second, start + bits)
      == shared_below(first, second, start) + count_ones(word, bits)
  }
}

proof fn gap_adds_nothing(first: BitSet, second: BitSet, from: Size, to: Size) {
  require from <= to, every number in from..to { not (first.has(number) and second.has(number)) }
  claim shared_below(first, second, to) == shared_below(first, second, from)
}

test "it agrees with the library" (some_numbers: List<u8>, others: List<u8>) {
  first = BitSet.of(some_numbers.map(number => Size(number)))
  second = BitSet.of(others.map(number => Size(number)))
  expect count(first) == first.count() and count_shared(first, second) == first.count_shared(second)
  for rank in 0..=first.count() { expect with_rank(first, rank) == first.list().get(rank) }
}
