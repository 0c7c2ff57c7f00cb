// The decisions that are waiting for review, of which the analyst is shown the highest.
import ./clearings { Clearing, Clearings, Place }
import ./reserve { Reserve }
import ./review { Item, Shortlist }

pub type Queue {
  pub readonly shortlist: Shortlist,
  pub readonly clearings: Frozen<Clearings>,  // Another thread compares them with the saved ones.
  reserve: Reserve?,
}

// Makes a queue whose clearings are all known already, so that it need only keep what it shows.
pub fn Queue.new(capacity: review.Capacity, take known: Clearings = Clearings.new()) -> Queue {
  Queue { shortlist: Shortlist.new(capacity), clearings: Frozen.of(known), reserve: none }
}

pub fn Queue.clearable(capacity: review.Capacity) -> Queue {
  Queue { ..Queue.new(capacity), reserve: Reserve.new() }
}

// Takes in a decision that deserves review. They have to come in the order of their places.
pub fn Queue.offer(edit self, item: Item, place: Place) {
  if @clearings.covers(item.purchase.card, place) { return }
  @shortlist.offer(item)
  if edit @reserve is some(reserve) { reserve.add(item, place) }
}

// A clearing may come before the decisions that it covers, or after later ones, or more than once.
pub fn Queue.clear(edit self, news: [Clearing]) {
  edit reserve = @reserve else panic("only a clearable queue is told of clearings")
  for clearing in news {
    if @clearings.covers(clearing.card, clearing.through) { continue }
    @clearings.edit_value(known => known.add(clearing))
    reserve.clear(clearing)
  }

  @shortlist = reserve.shortlist(@shortlist.capacity)
}
