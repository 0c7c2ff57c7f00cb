// What's known about a number that may not be known exactly.

// The whole numbers from `low` to `high`, including both.
pub data Range { low: Int, high: Int } where low <= high

pub fn Range.exactly(value: Int) -> Range { Range { low: value, high: value } }

pub fn Range.is_exact(self) -> Bool { @low == @high }

pub fn Range.has(self, value: Int) -> Bool { @low <= value <= @high }

pub fn Range.covers(self, other: Range) -> Bool { @low <= other.low and other.high <= @high }

// Returns the numbers that are in both ranges, if there are any.
pub fn Range.overlap(self, other: Range) -> Range? {
  low = max(@low, other.low)
  high = min(@high, other.high)
  if low <= high { Range { low, high } } else { none }
}

// Returns the part of this range that's less than all of `other`, if there is one.
pub fn Range.below(self, other: Range) -> Range? {
  if @low < other.low { Range { low: @low, high: min(@high, other.low - 1) } } else { none }
}

// Returns the part of this range that's greater than all of `other`, if there is one.
pub fn Range.above(self, other: Range) -> Range? {
  if @high > other.high { Range { low: max(@low, other.high + 1), high: @high } } else { none }
}

test "another range cuts a range into three parts" (whole: Range, knife: Range, value: Int) {
  parts = [whole.below(knife), whole.overlap(knife), whole.above(knife)]
  holders = parts.count(part => part is some(range) and range.has(value))
  expect holders == if whole.has(value) { 1 } else { 0 }
}
