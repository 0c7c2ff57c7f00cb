// The decisions that are waiting for review, of which the analyst is shown the highest.
import ./clearings { Clearing, Clearings, Place }
import ./reserve { Reserve }
import ./review { Item, Shortlist }

pub data Offer { item: Item, place: Place }

pub type Queue {
  pub readonly shortlist: Shortlist,
  pub readonly clearings: Frozen<Clearings>,  // Another thread compares them with the saved ones.
  reserve: Reserve?,
  pub readonly offers: ProofOnly<List<Offer>> = proof_only([]),
}
  // A card is only listed by a decision that deserves review, and that's later than its clearing.
  claim every listed in @shortlist.items {
    any offer in @offers { offer.item == listed and is_waiting(offer, @clearings.value) }
  }
  // Whatever has been cleared, nothing else is left off unless it's outranked.
  claim every offer in @offers {
    if is_waiting(offer, @clearings.value) { review.accounts_for(@shortlist, offer.item) }
  }
  claim if @reserve is some(reserve) { is_in_step(reserve, @offers, @clearings.value) }
  claim every method { @shortlist.capacity == (old @shortlist).capacity }

pub spec fn is_waiting(offer: Offer, known: Clearings) -> Bool {
  Item { purchase, decision } = offer.item
  (decision.outcome is not :approve or decision.basis is :fallback)
    and not (known.by_card.get(purchase.card) is some(through) and offer.place <= through)
}

spec fn is_in_step(reserve: Reserve, offers: [Offer], known: Clearings) -> Bool {
  (every number, entry in reserve.entries {
    offer = Offer { item: entry.item.value, place: entry.place }
    offers.has(offer) and reserve.is_waiting(number) == is_waiting(offer, known)
  })
    and every offer in offers {
      if is_waiting(offer, known) {
        any entry in reserve.entries {
          entry.item.value == offer.item and entry.place == offer.place
        }
      }
    }
}

// Makes a queue whose clearings are all known already, so that it need only keep what it shows.
pub fn Queue.new(capacity: review.Capacity, take known: Clearings = Clearings.new()) -> Queue {
  Queue { shortlist: Shortlist.new(capacity), clearings: Frozen.of(known), reserve: none }
}

pub fn Queue.clearable(capacity: review.Capacity) -> Queue {
  Queue { ..Queue.new(capacity), reserve: Reserve.new() }
}

// Takes in a decision that deserves review. They have to come in the order of their places.
pub fn Queue.offer(edit self, item: Item, place: Place) {
  proved require item.decision.outcome is not :approve or item.decision.basis is :fallback

  claim @offers == old @offers + [Offer { item, place }] and identical(@clearings, old @clearings)
  claim every earlier: Item {
    if review.accounts_for(old @shortlist, earlier) { review.accounts_for(@shortlist, earlier) }
  }

  @offers = proof_only(@offers + [Offer { item, place }])
  if @clearings.covers(item.purchase.card, place) { return }
  @shortlist.offer(item)
  if edit @reserve is some(reserve) { reserve.add(item, place) }
}

// A clearing may come before the decisions that it covers, or after later ones, or more than once.
pub fn Queue.clear(edit self, news: [Clearing]) {
  claim @offers == old @offers

  // Just these decisions stop waiting, and none starts again.
  claim every offer: Offer {
    is_waiting(offer, @clearings.value)
      == (is_waiting(offer, (old @clearings).value) and not any clearing in news {
        clearing.card == offer.item.purchase.card and offer.place <= clearing.through
      })
  }

  edit reserve = @reserve else panic("only a clearable queue is told of clearings")
  for clearing in news {
    invariant is_in_step(reserve, @offers, @clearings.value)

    if @clearings.covers(clearing.card, clearing.through) { continue }
    @clearings.edit_value(known => known.add(clearing))
    reserve.clear(clearing)
  }

  @shortlist = reserve.shortlist(@shortlist.capacity)
  prove every listed in @shortlist.items {
    any entry in reserve.entries {
      offer = Offer { item: listed, place: entry.place }
      @offers.has(offer) and is_waiting(offer, @clearings.value)
    }
  }
}
