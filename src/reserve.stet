// Every item that could come to be on the review list, so that a run can fill the gap that a
// cleared card leaves, in a time that doesn't grow with the number of cards.
import sorted { SortedMap }
import ./clearings { Clearing, Place }
import ./review { Item, Shortlist }

pub data Entry { item: Frozen<Item>, place: Place }

// The least comes first on the list.
type Rank = (Int, Int, Int, Text)

fn Entry.rank(self) -> Rank {
  (-@item.decision.score, -@item.purchase.amount.units, @place.decision, @item.purchase.card)
}

// A run hears of a clearing late, so any of a card's entries may turn out to be the first after it.
// Cleared ones are kept too, since freeing a great many at once would make answers late.
data Card { entries: List<Entry> = [], leader: Rank? = none }

// A card's leader is its highest entry that hasn't been cleared. A hash map would pause each time
// that it grew.
pub type Reserve {
  cards: SortedMap<Text, Card> = SortedMap.new(),
  leaders: SortedMap<Rank, Entry> = SortedMap.new(),
}

pub fn Reserve.new() -> Reserve { Reserve {} }

pub fn Reserve.add(edit self, take entry: Entry) {
  edit card = @cards.get_or_insert(entry.item.purchase.card, Card {})
  rank = entry.rank()
  if not (card.leader is some(leader) and leader <= rank) {
    if replace(edit card.leader, rank) is some(former) { _ = @leaders.remove(former) }
    _ = @leaders.put(rank, entry)
  }

  card.entries.push(entry)
}

// The clearing has to go further than the card's last one.
pub fn Reserve.clear(edit self, clearing: Clearing) {
  edit card = @cards.get(clearing.card) else return
  if card.leader.take() is some(former) { _ = @leaders.remove(former) }

  later = card.entries.filter(entry => entry.place > clearing.through)
  best = later.min_by(entry => entry.rank()) else return
  card.leader = best.rank()
  _ = @leaders.put(best.rank(), best)
}

pub fn Reserve.shortlist(self, capacity: review.Capacity) -> Shortlist {
  var list = Shortlist.new(capacity)
  for leader in @leaders.iter() {
    if list.items.size == capacity { break }
    list.offer(leader.value.item.value)
  }

  list
}
