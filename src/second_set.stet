// A set of seconds with a bit for each, so that the search tries 64 shifts at a time. lib/bitset
// can't subtract one set from another at an offset, which is the search's inner loop.

pub type SecondSet { words: List<u64> = [] }

pub spec fn SecondSet.holds(self, second: Int) -> Bool {
  0 <= second < 64 * @words.size and has_bit(@words[second / 64], second % 64)
}

pub fn SecondSet.new() -> SecondSet {
  claim every second: Int { not result.holds(second) }

  SecondSet {}
}

// The seconds from `from` up to but not including `until`.
pub fn SecondSet.of_range(from: Int, until: Int) -> SecondSet {
  require from >= 0
  claim every second: Int { result.holds(second) == (from <= second < until) }

  var set = SecondSet()
  set.add_range(from, until)
  set
}

// Adds the seconds from `from` up to but not including `until`.
pub fn SecondSet.add_range(edit self, from: Int, until: Int) {
  require from >= 0
  claim every second: Int {
    @holds(second) == ((old self).holds(second) or from <= second < until)
  }

  if until <= from { return }
  (first, last) = (from / 64, (until - 1) / 64)
  @words.grow_to(last + 1, 0)
  for i in first..=last {
    var bits = u64.max_value()
    if i == first { bits &= u64.max_value() <<% (from % 64) }
    if i == last { bits &= u64.max_value() >> (63 - (until - 1) % 64) }
    @words[i] |= bits
  }
}

pub fn SecondSet.add_all(edit self, other: SecondSet) {
  claim every second: Int {
    @holds(second) == ((old self).holds(second) or other.holds(second))
  }

  @words.grow_to(other.words.size, 0)
  for i, word in other.words { @words[i] |= word }
}

// Removes each second for which `other` has the one that's `offset` later.
pub fn SecondSet.remove_all(edit self, other: SecondSet, offset: Size) {
  claim every second: Int {
    @holds(second) == ((old self).holds(second) and not other.holds(second + offset))
  }

  (skipped, bit) = (offset / 64, offset % 64)
  for i in 0..min(@words.size, other.words.size - skipped) {
    var bits = other.words[skipped + i] >> bit
    if bit > 0 and other.words.get(skipped + i + 1) is some(next) { bits |= next <<% (64 - bit) }
    @words[i] &= ~bits
  }
}

// What it has of the `count` seconds that begin at `from`, counted from there.
pub fn SecondSet.slice(self, from: Size, count: Int) -> SecondSet {
  claim every second: Int {
    result.holds(second) == (0 <= second < count and @holds(from + second))
  }

  var kept = SecondSet.of_range(0, min(count, 64 * @words.size - from))
  var missing = copy kept
  missing.remove_all(self, from)
  kept.remove_all(missing, 0)
  kept
}

pub fn SecondSet.is_empty(self) -> Bool {
  claim result == every second: Int { not @holds(second) }

  @words.all(word => word == 0)
}

pub fn SecondSet.has(self, second: Size) -> Bool {
  claim result == @holds(second)

  @words.get(second / 64) is some(word) and (word >> (second % 64)) & 1 == 1
}
