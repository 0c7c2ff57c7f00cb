// Helpers for the other tests.
import json
import ./decisions { Decision }
import ./money { Amount }
import ./purchases { Purchase }
import ./review { Item }

pub const noon = Moment.from_seconds(1_799_496_000)  // 2027-01-09T12:00:00Z

pub fn purchase(
  id: Str,
  amount: Amount,
  after: Duration = 0s,
  town: Str = "Ashby",
  card: Str = "ann",
  merchant: Str = "cafe",
  device: Str = "till",
) -> Purchase {
  Purchase { id, card, at: noon + after, amount, town, merchant, device }
}

// Returns the purchases as a worker reads them.
pub fn lines(sent: [Purchase]) -> Text {
  sent.map(each_one => "{json.encode(each_one)}\n").join("")
}

// Returns a decision that deserves review.
pub fn item(id: Str, card: Str, score: Int, amount: Amount) -> Item {
  Item {
    purchase: purchase(id, amount, card: card),
    decision: Decision { outcome: :review, basis: :early, score, reasons: ["Odd: amount is odd"] },
  }
}
