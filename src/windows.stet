// Stretches of time, and how to find the busiest as one slides.

// A stretch of time, as it's seen by the purchase with this number.
pub data Window { number: Int, from: Moment, length: Duration } where length > 0s

pub fn Window.has(self, time: Moment) -> Bool { @from <= time and time - @from < @length }

// The purchase whose totals are wanted, and the length of the window that slides over it.
pub data Sliding { number: Int, at: Moment, length: Duration } where length > 0s

pub fn Sliding.window(self, from: Moment) -> Window {
  Window { number: @number, from, length: @length }
}

// The window that starts here has the purchase in it.
pub spec fn Sliding.can_start(self, from: Moment) -> Bool { from <= @at and @at - from < @length }

pub fn Sliding.first_start(self) -> Moment {
  claim @can_start(result)
  claim every from: Moment {
    if @can_start(from) { result <= from }
  }

  @at - (@length - 1us)
}

// Whether any of the windows has this time.
pub fn Sliding.reaches(self, time: Moment) -> Bool { (time - @at).abs() < @length }

// How many items there are before the first that isn't early.
pub spec fn count_before<T: Exact>(items: [T], is_early: fn(T) -> Bool) -> Int {
  opaque

  claim 0 <= result <= items.size
  claim every i in 0..result { is_early(items[i]) }
  claim result == items.size or not is_early(items[result])

  items.find_where(item => not is_early(item)) else items.size
}

// The total of the items in the window that starts at `from`.
pub spec fn total_from<T: Exact>(
  items: [T],
  time: fn(T) -> Moment,
  total_before: fn(Int) -> Int,
  from: Moment,
  length: Duration,
) -> Int {
  total_before(count_before(items, item => time(item) - from < length))
    - total_before(count_before(items, item => time(item) < from))
}

// Slides a window on until it starts at `last`, and returns where it starts when its total is
// highest. The items are in order of time, and `total_before` adds up those before a position.
pub fn busiest_start<T>(
  items: [T],
  time: fn(T) -> Moment,
  total_before: fn(Int) -> Int,
  window: Window,
  last: Moment,
) -> Moment {
  proved require window.from <= last
  proved require every i in 0..items.size {
    every j in 0..i { time(items[j]) <= time(items[i]) }
  }

  proved require every i in 0..=items.size {
    every j in 0..i { total_before(j) <= total_before(i) }
  }

  claim window.from <= result <= last
  claim every other: Moment {
    if window.from <= other <= last {
      total_from(items, time, total_before, other, window.length)
        <= total_from(items, time, total_before, result, window.length)
    }
  }

  Window { from, length, .. } = window
  var start = items.partition_point(item => time(item) < from)
  first_end = items.partition_point(item => time(item) - from < length)
  var best = from, most = total_before(first_end) - total_before(start)

  // The total can only rise as an item comes in.
  for end in first_end..items.size {
    invariant from <= best <= last and most <= total_from(items, time, total_before, best, length)
    invariant 0 <= start <= end
    invariant every i in 0..start {
      end == items.size or time(items[end]) - time(items[i]) >= length
    }

    invariant every other: Moment {
      if from <= other and (end == items.size or time(items[end]) - other >= length) {
        total_from(items, time, total_before, other, length) <= most
      }
    }

    next = time(items[end])
    if next - last >= length { break }

    start = skip(items, start, item => next - time(item) >= length)
    total = total_before(end + 1) - total_before(start)
    if total > most { (best, most) = (next - (length - 1us), total) }
  }

  best
}

// The positions where a window starts and ends, among items that are in order of time.
pub data Span { start: Size = 0, end: Size = 0 }

pub spec fn Span.is_for<T: Exact>(self, items: [T], time: fn(T) -> Moment, window: Window) -> Bool {
  @start <= @end <= items.size and every i in 0..items.size {
    (time(items[i]) < window.from) == (i < @start)
      and (time(items[i]) - window.from < window.length) == (i < @end)
  }
}

// The span hasn't gone past this window's.
pub spec fn Span.can_reach<T: Exact>(
  self,
  items: [T],
  time: fn(T) -> Moment,
  window: Window,
) -> Bool {
  @start <= items.size
    and @end <= items.size
    and (every i in 0..@start { time(items[i]) < window.from })
    and every i in 0..@end { time(items[i]) - window.from < window.length }
}

pub fn Span.slide<T>(self, items: [T], time: fn(T) -> Moment, window: Window) -> Span {
  proved require @can_reach(items, time, window)
  proved require every i in 0..items.size {
    every j in 0..i { time(items[j]) <= time(items[i]) }
  }

  claim result.is_for(items, time, window)

  Span {
    start: skip(items, @start, item => time(item) < window.from),
    end: skip(items, @end, item => time(item) - window.from < window.length),
  }
}

// Like `partition_point`, but quicker if the answer is just after `start`, as it usually is.
fn skip<T>(items: [T], start: Size, is_gone: fn(T) -> Bool) -> Size {
  proved require start <= items.size and items.is_partitioned(is_gone)
  proved require every i in 0..start { is_gone(items[i]) }

  claim result <= items.size and every i in 0..items.size { is_gone(items[i]) == (i < result) }

  for position in start..min(start + 16, items.size) {
    if not is_gone(items[position]) { return position }
  }

  items.partition_point(is_gone)
}
