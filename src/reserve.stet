// Every item that could come to be on the review list, so that a run can fill the gap that a
// cleared card leaves, in a time that doesn't grow with the number of cards.
import sorted { SortedMap }
import ./clearings { Clearing, Place }
import ./review { Item, Shortlist }

pub data Entry { item: Box<Item>, place: Place }

// The least comes first on the list. The last part is the entry's number, which settles a tie.
type Rank = (Int, Int, Int)

// The 1 is there so that no score can overflow.
fn Entry.rank(self, number: Int) -> Rank {
  (-1 - @item.decision.score, -@item.purchase.amount.units, number)
}

// A card's leader is its highest entry that hasn't been cleared. A run hears of a clearing late, so
// any of the others may turn out to be the highest after it.
data Card { numbers: List<Int> = [], leader: Int? = none }

// Cleared entries are kept too, since freeing a great many at once would make answers late. So
// would a hash map, each time that it grew.
pub type Reserve {
  pub readonly entries: List<Entry> = [],  // They're numbered in the order that they came.
  cards: SortedMap<Text, Card> = SortedMap.new(),
  leaders: SortedMap<Rank, ()> = SortedMap.new(),
}
  claim @cards.is_valid() and @leaders.is_valid()
  claim every name: Text {
    if @cards.get(name) is some(card) { card.is_led(name, @entries) }
  }
  claim every name: Text { @is_indexed(name) }
  claim every key: Rank {
    if @leaders.has(key) {
      0 <= key.2 < @entries.size
        and key == @entries[key.2].rank(key.2)
        and @cards.get(@entries[key.2].item.purchase.card) is some(card)
        and card.leader == key.2
    }
  }

spec fn Reserve.is_indexed(self, name: Text) -> Bool {
  if @cards.get(name) is some(card) and card.leader is some(leader) {
    0 <= leader < @entries.size and @leaders.has(@entries[leader].rank(leader))
  } else {
    true
  }
}

spec fn Reserve.has_changed_one_card(self, earlier: Reserve, name: Text, card: Card) -> Bool {
  @cards.get(name) == card and every other: Text {
    other == name or @cards.get(other) == earlier.cards.get(other)
  }
}

spec fn Card.is_led(self, name: Str, entries: [Entry]) -> Bool {
  (if @leader is some(leader) { @numbers.has(leader) }) and every number in @numbers {
    0 <= number < entries.size
      and entries[number].item.purchase.card == name
      and @leader is some(leader)
      and 0 <= leader < entries.size
      and not review.outranks(entries[number].item.value, entries[leader].item.value)
  }
}

// The entry with this number hasn't been cleared.
pub spec fn Reserve.is_waiting(self, number: Int) -> Bool {
  0 <= number < @entries.size
    and @cards.get(@entries[number].item.purchase.card) is some(card)
    and card.numbers.has(number)
}

pub fn Reserve.new() -> Reserve {
  claim result.entries.is_empty()

  Reserve {}
}

pub fn Reserve.add(edit self, item: Item, place: Place) {
  claim @entries == old @entries + [Entry { item: Box.of(item), place }]
  claim every other: Int {
    @is_waiting(other) == (other == (old @entries).size or (old self).is_waiting(other))
  }

  @entries.push(Entry { item: Box.of(item), place })
  edit card = @cards.get_or_insert(item.purchase.card, Card {})
  former = card.leader
  card.add_last(item.purchase.card, @entries)
  move_leader(edit @leaders, @entries, former, card.leader)
  spec after = card
  prove @has_changed_one_card(old self, item.purchase.card, after)
  prove every name: Text { @is_indexed(name) }
}

pub fn Reserve.clear(edit self, clearing: Clearing) {
  claim @entries == old @entries
  claim every number, entry in @entries {
    is_covered = entry.item.purchase.card == clearing.card and entry.place <= clearing.through
    @is_waiting(number) == ((old self).is_waiting(number) and not is_covered)
  }

  edit card = @cards.get(clearing.card) else return
  former = card.leader
  card.clear(clearing, @entries)
  move_leader(edit @leaders, @entries, former, card.leader)
  spec after = card
  prove @has_changed_one_card(old self, clearing.card, after)
  prove every name: Text { @is_indexed(name) }
}

fn Card.add_last(edit self, name: Str, entries: [Entry]) {
  proved require entries.last() is some(last) and last.item.purchase.card == name
  proved require @is_led(name, entries)

  claim @is_led(name, entries) and @numbers == old @numbers + [entries.size - 1]

  number = entries.size - 1
  @numbers.push(number)
  if @leader is some(leader) and entries[leader].rank(leader) < entries[number].rank(number) {
    return
  }

  @leader = number
}

fn Card.clear(edit self, clearing: Clearing, entries: [Entry]) {
  proved require @is_led(clearing.card, entries)

  claim @is_led(clearing.card, entries)
  claim every number, entry in entries {
    @numbers.has(number) == ((old @numbers).has(number) and entry.place > clearing.through)
  }

  @numbers.retain(number => entries[number].place > clearing.through)
  @leader = @numbers.min_by(number => entries[number].rank(number))
}

fn move_leader(edit leaders: SortedMap<Rank, ()>, entries: [Entry], from: Int?, to: Int?) {
  proved require leaders.is_valid()
  proved require if from is some(number) {
    0 <= number < entries.size and leaders.has(entries[number].rank(number))
  }

  proved require if to is some(number) { 0 <= number < entries.size }

  claim leaders.is_valid()
  claim every key: Rank {
    leaders.has(key)
      == ((to is some(number) and key == entries[number].rank(number))
        or ((old leaders).has(key)
          and not (from is some(former) and key == entries[former].rank(former))))
  }

  if from == to { return }
  if from is some(number) { _ = leaders.remove(entries[number].rank(number)) }
  if to is some(number) { _ = leaders.put(entries[number].rank(number), ()) }
}

pub fn Reserve.shortlist(self, capacity: review.Capacity) -> Shortlist {
  claim result.capacity == capacity
  claim every number, entry in @entries {
    if @is_waiting(number) { review.accounts_for(result, entry.item.value) }
  }

  claim every listed in result.items {
    any number, entry in @entries { @is_waiting(number) and entry.item.value == listed }
  }

  prove every other in @leaders.entries() {
    @leaders.has(other.key)
      and 0 <= other.key.2 < @entries.size
      and other.key == @entries[other.key.2].rank(other.key.2)
  }

  prove every i, earlier in @leaders.entries() {
    every j, later in @leaders.entries() {
      if i <= j {
        not review.outranks(@entries[later.key.2].item.value, @entries[earlier.key.2].item.value)
      }
    }
  }

  var list = Shortlist.new(capacity)
  for leader in @leaders.iter() {
    invariant _rest.entries().size <= @leaders.entries().size
    invariant _rest.entries()
      == @leaders.entries()[@leaders.entries().size - _rest.entries().size..]
    invariant every at, other in @leaders.entries() {
      item = @entries[other.key.2].item.value
      if at >= @leaders.entries().size - _rest.entries().size {
        every listed in list.items { not review.outranks(item, listed) }
      } else {
        review.accounts_for(list, item)
      }
    }

    if list.items.size == capacity { break }
    list.offer(@entries[leader.key.2].item.value)
  }

  list
}
