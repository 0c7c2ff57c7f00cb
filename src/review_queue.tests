import ./money { Amount }
import ./samples { item }

type Few = Int where 1 <= it <= 4

// A clearing is for the decision that many places back, which may not have been offered yet.
type Event = decide(card: Few, score: Few, cents: Few) | clear(card: Few, back: Lag)
type Lag = Int where -2 <= it <= 6

fn nth(decision: Int) -> Place { Place { timing: 1, decision } }

// Sorts all the decisions that no clearing reaches, and takes the first of each card.
fn expected_list(decided: [Item], cleared: [(Text, Int)], capacity: Int) -> List<Item> {
  var waiting = List<Item>()
  for index, next in decided {
    if not cleared.any(((card, last)) => card == next.purchase.card and index <= last) {
      waiting.push(next)
    }
  }

  var cards = Set<Text>(), best = List<Item>()
  for next in waiting.sorted_by(other => (-other.decision.score, -other.purchase.amount.units)) {
    if cards.add(next.purchase.card) { best.push(next) }
  }

  copy best.first_items(capacity)
}

test "the list is the top of a full sort of what hasn't been cleared, whenever that's heard of" (
  events: List<Event>,
  capacity: Few,
) {
  var queue = Queue.clearable(capacity), decided = List<Item>(), cleared = List<(Text, Int)>()
  for event in events {
    match event {
      :decide(card, score, cents) => {
        next = item("p{decided.size}", "card {card}", score, Amount.units(cents))
        queue.offer(next, nth(decided.size))
        decided.push(next)
      }
      :clear(card, back) => {
        queue.clear([Clearing { card: "card {card}", through: nth(decided.size - back) }])
        cleared.push(("card {card}", decided.size - back))
      }
    }

    expect queue.shortlist.items == expected_list(decided, cleared, capacity)
  }

  var afterward = Queue.new(capacity, queue.clearings.value)
  for index, next in decided { afterward.offer(next, nth(index)) }
  expect afterward.shortlist.items == queue.shortlist.items
}

test "a decision that took the number of a lost one isn't cleared with it" {
  var queue = Queue.clearable(10)
  queue.clear([Clearing { card: "ann", through: Place { timing: 1, decision: 7 } }])
  queue.offer(item("p", "ann", 10, 5), Place { timing: 2, decision: 6 })
  expect queue.shortlist.items.size == 1
}
