// Stretches of time, and how to find the busiest as one slides.

// A stretch of time, as it's seen by the purchase with this number.
pub data Window { number: Int, from: Moment, length: Duration } where length > 0s

pub fn Window.has(self, time: Moment) -> Bool { @from <= time and time - @from < @length }

// The purchase whose totals are wanted, and the length of the window that slides over it.
pub data Sliding { number: Int, at: Moment, length: Duration } where length > 0s

pub fn Sliding.window(self, from: Moment) -> Window {
  Window { number: @number, from, length: @length }
}

// The window that starts here has the purchase in it.
pub spec fn Sliding.can_start(self, from: Moment) -> Bool { from <= @at and @at - from < @length }

pub fn Sliding.first_start(self) -> Moment {
  claim @can_start(result)
  claim every from: Moment {
    if @can_start(from) { result <= from }
  }

  @at - (@length - 1us)
}

// Whether any of the windows has this time.
pub fn Sliding.reaches(self, time: Moment) -> Bool { (time - @at).abs() < @length }

// Slides a window on until it starts at `last`, and returns where it starts when its total is
// highest. The items are in order of time, and `total_before` adds up those before a position.
pub fn busiest_start<T>(
  items: [T],
  time: fn(T) -> Moment,
  total_before: fn(Size) -> Int,
  window: Window,
  last: Moment,
) -> Moment {
  Window { from, length, .. } = window
  var start = items.partition_point(item => time(item) < from)
  first_end = items.partition_point(item => time(item) - from < length)
  var best = from, most = total_before(first_end) - total_before(start)

  // The total can only rise as an item comes in.
  for end in first_end..items.size {
    next = time(items[end])
    if next - last >= length { break }

    start = skip(items, start, item => next - time(item) >= length)
    total = total_before(end + 1) - total_before(start)
    if total > most { (best, most) = (next - (length - 1us), total) }
  }

  best
}

// Like `partition_point`, but quicker if the answer is just after `start`, as it usually is.
fn skip<T>(items: [T], start: Size, is_gone: fn(T) -> Bool) -> Size {
  for position in start..min(start + 16, items.size) {
    if not is_gone(items[position]) { return position }
  }

  items.partition_point(is_gone)
}
