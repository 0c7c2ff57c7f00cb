// Amounts of money, in the card's own currency.

pub type Money = Decimal(2)

// Card networks carry an amount in twelve digits (ISO 8583).
pub type Amount = Money where 0 <= it <= 9_999_999_999.99
