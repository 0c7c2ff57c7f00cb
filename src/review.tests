import ./money { Amount }
import ./samples { item }

type Few = Int where 1 <= it <= 4

test "the list is the top of a full sort, with each card once" (
  offers: List<(Few, Few, Few)>,
  capacity: Few,
) {
  var list = Shortlist.new(capacity), all = List<Item>()
  for index, (card, score, cents) in offers {
    next = item("p{index}", "card {card}", score, Amount.units(cents))
    list.offer(next)
    all.push(next)
  }

  var cards = Set<Text>(), best = List<Item>()
  for next in all.sorted_by(other => (-other.decision.score, -other.purchase.amount.units)) {
    if cards.add(next.purchase.card) { best.push(next) }
  }

  expect list.items == best.first_items(capacity)
}

test "the page gives each purchase with its reasons, and no name can add a line" {
  var list = Shortlist.new(5)
  expect list.page() == "Nothing to review.\n"

  list.offer(item("p1", "ann", 10, 900))
  list.offer(item("p2", "bob\n", 40, 12.50))
  expect list.page().lines() == [
    "1. Card bob\u{fffd}, score 40: review",
    "   12.50 at cafe in Ashby, 2027-01-09T12:00:00.000Z, purchase p2",
    "   - Odd: amount is odd",
    "2. Card ann, score 10: review",
    "   900.00 at cafe in Ashby, 2027-01-09T12:00:00.000Z, purchase p1",
    "   - Odd: amount is odd",
  ]
}
