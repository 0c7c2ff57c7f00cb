// Counts the towns in the busiest window around a purchase, without a recount for each window.
//
// Every such window has the purchase's own time in it. So it has a town just if it has the town's
// nearest visit on one side of that time, and the other visits make no difference.
import ./windows { Sliding, Window }

data Nearest { before: Moment? = none, after: Moment? = none }

pub type Towns { pub readonly sliding: Sliding, nearest: Map<Text, Nearest> = Map() }
  claim every _, nearest in @nearest {
    (if nearest.before is some(time) { time <= @sliding.at })
      and if nearest.after is some(time) { time > @sliding.at }
  }
  claim every method { @sliding == old @sliding }

spec fn Nearest.is_in(self, window: Window) -> Bool {
  (@before is some(early) and window.has(early)) or (@after is some(late) and window.has(late))
}

// The town was visited in the window that starts here.
pub spec fn Towns.has(self, town: Text, from: Moment) -> Bool {
  @nearest.get(town) is some(nearest) and nearest.is_in(@sliding.window(from))
}

pub spec fn Towns.count(self, from: Moment) -> Int {
  @nearest.count((_, nearest) => nearest.is_in(@sliding.window(from)))
}

pub spec fn Towns.is_busiest(self, most: Int) -> Bool {
  (any from: Moment { @sliding.can_start(from) and most == @count(from) }) and every from: Moment {
    if @sliding.can_start(from) { @count(from) <= most }
  }
}

pub proof fn counts_each_once(towns: Towns, from: Moment, visited: SpecSet<Text>) {
  require every town: Text { visited.has(town) == towns.has(town, from) }
  claim towns.count(from) == visited.size()

  spec held = towns.nearest.keys().filter(town => towns.has(town, from))
  prove held.size == towns.count(from)
  pigeonhole(held, town => town, visited.keys())
  pigeonhole(visited.keys(), town => town, held)
}

pub fn Towns.new(sliding: Sliding) -> Towns { Towns { sliding } }

pub fn Towns.add(edit self, town: Str, time: Moment) {
  claim every other: Text {
    every from: Moment {
      if @sliding.can_start(from) {
        @has(other, from)
          == ((old self).has(other, from) or (other == town and @sliding.window(from).has(time)))
      }
    }
  }

  if not @sliding.reaches(time) { return }

  edit nearest = @nearest.get_or_insert(town, Nearest {})
  if time <= @sliding.at {
    nearest.before = max(nearest.before else time, time)
  } else {
    nearest.after = min(nearest.after else time, time)
  }
}

// Returns the most towns that any one of the windows has.
pub fn Towns.busiest(self) -> Int {
  claim @is_busiest(result)

  var marks = @marks()
  marks.sort_by_int(mark => mark.micros())

  first = @sliding.window(@sliding.first_start())
  from = windows.busiest_start(marks, mark => mark, position => position, first, @sliding.at)
  prove every other: Moment {
    if @sliding.can_start(other) {
      @count(other)
        == windows.total_from(marks, mark => mark, position => position, other, @sliding.length)
    }
  } by {
    counting_in_order(marks, @sliding.window(other))
  }

  prove @sliding.can_start(from)
  marks.count(mark => @sliding.window(from).has(mark))
}

proof fn counting_in_order(marks: [Moment], window: Window) {
  require every i in 0..marks.size {
    every j in 0..i { marks[j] <= marks[i] }
  }

  claim marks.count(mark => window.has(mark))
    == windows.total_from(marks, mark => mark, position => position, window.from, window.length)
}

// Returns times of which each window has just one for each of its towns.
pub fn Towns.marks(self) -> List<Moment> {
  claim every from: Moment {
    if @sliding.can_start(from) {
      result.count(mark => @sliding.window(from).has(mark)) == @count(from)
    }
  }

  var marks = List<Moment>()
  for _, Nearest { before, after } in @nearest {
    invariant every from: Moment {
      if @sliding.can_start(from) {
        marks.count(mark => @sliding.window(from).has(mark))
            + _rest.entry_list().count(entry => entry.value.is_in(@sliding.window(from)))
          == @count(from)
      }
    }

    // No window fits between two visits that are this close, so the town is in all of them.
    if before is some(early) and after is some(late) and late - early <= @sliding.length {
      marks.push(@sliding.at)
      continue
    }

    if before is some(time) { marks.push(time) }
    if after is some(time) { marks.push(time) }
  }

  marks
}
