// The short, ranked list of purchases for the analyst to look at.
import bytes { Bytes }
import printf
import time
import ./decisions { Decision }
import ./purchases { Purchase }

pub data Item { purchase: Purchase, decision: Decision }

// The state folder has one for every purchase.
pub Item is Bytes { is_saved = true }

// An offer takes time for each item, so a much longer list would make answers late.
pub type Capacity = Int where 1 <= it <= 1000

// Each card is listed once, by its highest item, so that one busy card can't crowd out the rest.
pub type Shortlist { pub readonly capacity: Capacity, pub readonly items: List<Item> = [] }
  claim @items.size <= @capacity
  claim every i in 0..@items.size {
    every j in 0..i {
      not outranks(@items[i], @items[j]) and @items[i].purchase.card != @items[j].purchase.card
    }
  }

pub fn outranks(a: Item, b: Item) -> Bool {
  claim result
    == (a.decision.score > b.decision.score
      or (a.decision.score == b.decision.score and a.purchase.amount > b.purchase.amount))

  (a.decision.score, a.purchase.amount) > (b.decision.score, b.purchase.amount)
}

// An approval is only worth a look if it was given for lack of time.
pub fn deserves_review(decision: Decision) -> Bool {
  decision.outcome is not :approve or decision.basis is :fallback
}

// An item is accounted for if its card is listed at least as high, or the list is full of items
// that it doesn't outrank.
pub spec fn accounts_for(list: Shortlist, item: Item) -> Bool {
  (any listed in list.items {
    listed.purchase.card == item.purchase.card and not outranks(item, listed)
  })
    or (list.items.size == list.capacity
      and every listed in list.items { not outranks(item, listed) })
}

pub fn Shortlist.new(capacity: Capacity) -> Shortlist { Shortlist { capacity } }

// Lists the item if it ranks high enough. In a tie, the one that was offered first stays ahead.
pub fn Shortlist.offer(edit self, item: Item) {
  claim accounts_for(self, item)
  claim every earlier: Item {
    if accounts_for(old self, earlier) { accounts_for(self, earlier) }
  }

  claim every listed in @items { listed == item or (old @items).has(listed) }

  if @items.find_where(listed => listed.purchase.card == item.purchase.card) is some(at) {
    if not outranks(item, @items[at]) { return }
    @items.remove(at)
  }

  place = @items.partition_point(listed => not outranks(item, listed))
  if place < @capacity {
    @items.insert(place, item)
    @items.truncate(@capacity)
  }
}

pub fn Shortlist.page(self) -> Text {
  if @items.is_empty() { return "Nothing to review.\n" }

  var page = ""
  for index, Item { purchase, decision } in @items {
    Purchase { id, card, at, amount, town, merchant, .. } = purchase
    lines = [
      "{index + 1}. Card {card}, score {decision.score}: {decision.outcome.name}",
      "   {amount} at {merchant} in {town}, {time.format(at)}, purchase {id}",
    ] + decision.reasons.map(reason => "   - {reason}")

    // The names come from outside, and mustn't be able to forge a line or control the terminal.
    for line in lines { page.add("{printf.replace_control_chars(line)}\n") }
  }

  page
}
