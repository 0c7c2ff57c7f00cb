// How long the disk takes to save, so that enough of each deadline can be kept for that.
//
// Every save of new decisions is timed. When there's no recent one to go by, the disk is *timed*
// with an empty record instead: at a run's start, and when `timing_due` says so.

// A disk that has stalled is likely to again, so a slow save is allowed for until it's this old.
const save_memory = 10s

pub data Save { ended: MonotonicTime, took: Duration }

fn Save.counts_at(self, now: MonotonicTime) -> Bool { now - @ended < save_memory }

pub type DiskTimes {
  saves: Deque<Save> = Deque(),  // Each is later than the one before it, and was quicker.
}

pub fn DiskTimes.new() -> DiskTimes { DiskTimes {} }

pub fn DiskTimes.note_save(edit self, save: Save) {
  while @saves.first() is some(oldest) and not oldest.counts_at(save.ended) { @saves.pop_front() }
  while @saves.last() is some(newest) and newest.took <= save.took { @saves.pop_back() }
  @saves.push_back(save)
}

// An answer may have to wait for a save that has just begun, and then for its own.
pub fn DiskTimes.time_for_saving(self, now: MonotonicTime) -> Duration {
  for save in @saves {
    if save.counts_at(now) { return save.took * 2 }
  }

  0s
}

// Returns a time well before the last save stops counting. If the disk is always slow, an answer
// would be late after that. It's none in a run that saves nothing.
pub fn DiskTimes.timing_due(self) -> MonotonicTime? { (try @saves.last()).ended + save_memory / 2 }
