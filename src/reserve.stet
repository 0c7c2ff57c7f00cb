// Every item that could come to be on the review list, so that a run can fill the gap that a
// cleared card leaves, in a time that doesn't grow with the number of cards.
import sorted { SortedMap }
import ./clearings { Clearing, Place }
import ./review { Item, Shortlist }

pub data Entry { item: Box<Item>, place: Place }

// An entry's score and amount, negated, and its number. The least comes first on the list.
type Rank = (Int, Int, Int)

fn rank(entries: [Entry], number: Int) -> Rank {
  item = entries[number].item
  (-item.decision.score, -item.purchase.amount.units, number)
}

// A card's leader is its highest entry that hasn't been cleared. A run hears of a clearing late, so
// any of the others may turn out to be the highest after it.
data Card { numbers: List<Int> = [], leader: Int? = none }

// Cleared entries are kept too, since freeing a great many at once would make answers late. So would
// a hash map, each time that it grew.
pub type Reserve {
  entries: List<Entry> = [],  // They're numbered in the order that they came.
  cards: SortedMap<Text, Card> = SortedMap.new(),
  leaders: SortedMap<Rank, ()> = SortedMap.new(),
}

pub fn Reserve.new() -> Reserve { Reserve {} }

pub fn Reserve.add(edit self, item: Item, place: Place) {
  number = @entries.size
  @entries.push(Entry { item: Box.of(item), place })
  edit card = @cards.get_or_insert(item.purchase.card, Card {})
  card.numbers.push(number)
  if card.leader is some(leader) {
    if not review.outranks(item, @entries[leader].item.value) { return }
    _ = @leaders.remove(rank(@entries, leader))
  }

  card.leader = number
  _ = @leaders.put(rank(@entries, number), ())
}


pub fn Reserve.clear(edit self, clearing: Clearing) {
  edit card = @cards.get(clearing.card) else return
  if card.leader is some(former) { _ = @leaders.remove(rank(@entries, former)) }

  card.numbers.retain(number => @entries[number].place > clearing.through)
  card.leader = card.numbers.min_by(number => rank(@entries, number))
  if card.leader is some(leader) { _ = @leaders.put(rank(@entries, leader), ()) }
}

pub fn Reserve.shortlist(self, capacity: review.Capacity) -> Shortlist {
  var list = Shortlist.new(capacity)
  for leader in @leaders.iter() {
    if list.items.size == capacity { break }
    list.offer(@entries[leader.key.2].item.value)
  }

  list
}
