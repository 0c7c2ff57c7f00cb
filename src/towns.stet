// Counts the towns in the busiest window around a purchase, without a recount for each window.
//
// Every such window has the purchase's own time in it. So it has a town just if it has the town's
// nearest visit on one side of that time, and the other visits make no difference.
import ./windows { Sliding }

data Nearest { before: Moment? = none, after: Moment? = none }

pub type Towns { pub readonly sliding: Sliding, nearest: Map<Text, Nearest> = Map() }

pub fn Towns.new(sliding: Sliding) -> Towns { Towns { sliding } }

pub fn Towns.add(edit self, town: Str, time: Moment) {
  if not @sliding.reaches(time) { return }

  edit nearest = @nearest.get_or_insert(town, Nearest {})
  if time <= @sliding.at {
    nearest.before = max(nearest.before else time, time)
  } else {
    nearest.after = min(nearest.after else time, time)
  }
}

// Returns the most towns that any one of the windows has.
pub fn Towns.busiest(self) -> Int {
  var marks = @marks()
  marks.sort_by_int(mark => mark.micros())

  first = @sliding.window(@sliding.first_start())
  from = windows.busiest_start(marks, mark => mark, position => position, first, @sliding.at)
  marks.count(mark => @sliding.window(from).has(mark))
}

// Returns times of which each window has just one for each of its towns.
fn Towns.marks(self) -> List<Moment> {
  var marks = List<Moment>()
  for _, Nearest { before, after } in @nearest {
    // No window fits between two visits that are this close, so the town is in all of them.
    if before is some(early) and after is some(late) and late - early <= @sliding.length {
      marks.push(@sliding.at)
      continue
    }

    if before is some(time) { marks.push(time) }
    if after is some(time) { marks.push(time) }
  }

  marks
}
