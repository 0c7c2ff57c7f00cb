// The things that a rule can ask about a purchase. Each is a whole number, and money is in cents.
import ./goals { Goal }
import ./money { Money }
import ./ranges { Range }

pub type Measure =
  | amount
  | total(Total, window: Duration)
  | fact(Fact)
  | goal(Goal)  // 1 if it lets its rule match, and 0 if it doesn't (see goals.stet)

// What's added up over a card's purchases in a window of time.
pub type Total = spend | purchases | towns

pub type Subject = merchant | device

// What takes a slow lookup to find out. Ages are in days.
pub table Fact  | label: Str      | subject: Subject | highest: Int {
  merchant_risk | "merchant.risk" | :merchant        | 100
  merchant_age  | "merchant.age"  | :merchant        | Int.max_value()
  device_age    | "device.age"    | :device          | Int.max_value()
  device_cards  | "device.cards"  | :device          | Int.max_value()
}

// The units of a window or a deadline, longest first.
pub table TimeUnit | length: Duration {
  d                | 24h
  h                | 1h
  m                | 1m
  s                | 1s
  ms               | 1ms
}

pub fn Fact.from_label(label: Str) -> Fact? { Fact.all.first_where(fact => fact.label == label) }

// Returns every value that the measure can have. A total includes the purchase itself.
pub fn Measure.domain(self) -> Range {
  match self {
    :amount | :total(:spend, _) => Range { low: 0, high: Int.max_value() }
    :total(:purchases | :towns, _) => Range { low: 1, high: Int.max_value() }
    :fact(fact) => Range { low: 0, high: fact.highest }
    :goal(_) => Range { low: 0, high: 1 }
  }
}

pub fn Measure.is_money(self) -> Bool { self is :amount | :total(:spend, _) }

// Returns the measure as a rule spells it, such as "spend 1h".
pub fn Measure.label(self) -> Text {
  match self {
    :amount => "amount"
    :total(total, window) => "{total.name} {duration_text(window)}"
    :fact(fact) => fact.label
    :goal(goal) => "one window of {duration_text(goal.length)}"
  }
}

pub fn Measure.value_text(self, value: Int) -> Text {
  if @is_money() { Money.units(value).text() } else { "{value}" }
}

pub fn duration_text(duration: Duration) -> Text {
  unit = TimeUnit.all.first_where(unit => duration.ms() % unit.length.ms() == 0)
    else panic("a millisecond divides every duration")
  "{duration.ms() / unit.length.ms()}{unit.name}"
}

expect Measure.total(:spend, 90m).label() == "spend 90m"
expect Measure.total(:towns, 48h).label() == "towns 2d"
expect Measure.amount.value_text(1205) == "12.05"
