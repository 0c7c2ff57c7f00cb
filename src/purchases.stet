// A purchase, as it arrives in a line of JSON.
import json { Json }
import ./money { Amount }

pub type Name = Text
  where not it.is_blank() and it.size <= 1000, "can't be blank or over 1,000 bytes"

pub data Purchase {
  id: Name,
  card: Name,
  at: Moment,
  amount: Amount,
  town: Name,
  merchant: Name,
  device: Name,  // the terminal, phone or computer that it was made on
}

pub Purchase is Json

data Identified { id: Text }

Identified is Json

// Returns the id in a line that isn't a valid purchase, so that its sender can still be told.
pub fn find_id(line: [u8]) -> Text? { json.try_decode<Identified>(try line.utf8())?.id }

const sample = `{"id":"p1","card":"ann","at":"2027-01-09T10:00:00Z","amount":12.5,`
  + `"town":"Ashby","merchant":"cafe","device":"till"}`

expect json.decode<Purchase>(sample).amount == 12.50

test "a purchase with a bad field is refused" {
  (good, bad) = each(
    ("12.5", "-1"),
    ("12.5", "12.505"),
    ("12.5", "10000000000"),
    (`"ann"`, `" "`),
    (`"card":"ann",`, ""),
    ("10:00:00Z", "10:00"),
  )
  expect json.decode<Purchase>(sample.replace(good, bad)) fails json.Error { .. }
}

// The time that's kept for an answer or a resend doesn't depend on its names.
test "each name can have 1,000 bytes, and no more" {
  name = each("p1", "ann", "Ashby", "cafe", "till")
  expect json.try_decode<Purchase>(sample.replace(name, "x".repeat(1000))) is not none
  expect json.decode<Purchase>(sample.replace(name, "x".repeat(1001))) fails json.Error { .. }
}
