// Why the running sums give a window's totals, and why the windows that are skipped don't matter.
part of tallies

spec fn are_running(before: [Tally], marks: [Mark]) -> Bool {
  before.size == marks.size + 1 and every i in 0..=marks.size {
    every total: Total {
      every with_doubts: Bool {
        before[i].of(total, with_doubts) == marks[..i].sum(mark => mark.adds.of(total, with_doubts))
      }
    }
  }
}

proof fn adding_up(
  archive: Archive,
  marks: [Mark],
  before: [Tally],
  window: Window,
  in_archive: Span,
  in_marks: Span,
  tally: Tally,
) {
  require are_running(before, marks)
  require in_archive.is_for(archive.entries, entry => entry.at, window)
  require in_marks.is_for(marks, mark => mark.at, window)
  require every total: Total {
    every with_doubts: Bool {
      tally.of(total, with_doubts)
        == before[in_marks.end].of(total, with_doubts)
          - before[in_marks.start].of(total, with_doubts)
          + match total {
            :spend =>
              archive.entries[in_archive.start..in_archive.end].sum(entry => entry.amount.units)
            :purchases => in_archive.end - in_archive.start
            :towns => 0
          }
    }
  }

  claim is_tally(tally, archive, marks, window)

  prove every i in 0..marks.size {
    window.has(marks[i].at) == (in_marks.start <= i < in_marks.end)
  }

  prove every i in 0..archive.entries.size {
    window.has(archive.entries[i].at) == (in_archive.start <= i < in_archive.end)
  }

  prove archive.total(:purchases, window) == in_archive.end - in_archive.start
  prove archive.total(:spend, window)
    == archive.entries[in_archive.start..in_archive.end].sum(entry => entry.amount.units)
  prove every total: Total {
    every with_doubts: Bool {
      marked(marks, window, total, with_doubts)
        == before[in_marks.end].of(total, with_doubts)
          - before[in_marks.start].of(total, with_doubts)
    }
  } by {
    adding_marks(marks, window, in_marks, total, with_doubts)
  }
}

proof fn adding_marks(marks: [Mark], window: Window, span: Span, total: Total, with_doubts: Bool) {
  require span.start <= span.end <= marks.size
  require every i in 0..marks.size { window.has(marks[i].at) == (span.start <= i < span.end) }

  claim marked(marks, window, total, with_doubts)
    == marks[..span.end].sum(mark => mark.adds.of(total, with_doubts))
      - marks[..span.start].sum(mark => mark.adds.of(total, with_doubts))

  prove marked(marks, window, total, with_doubts)
    == marks[span.start..span.end].sum(mark => mark.adds.of(total, with_doubts))
}

// A window is no busier than one that has all that it has.
proof fn bounding_inner_window(
  tally: Tally,
  archive: Archive,
  marks: [Mark],
  inner: Window,
  outer: Window,
) {
  require is_tally(tally, archive, marks, outer)
  require every entry in archive.entries {
    if inner.has(entry.at) { outer.has(entry.at) }
  }

  require every mark in marks {
    if inner.has(mark.at) { outer.has(mark.at) }
  }

  claim is_bound(tally, archive, marks, inner)
}
