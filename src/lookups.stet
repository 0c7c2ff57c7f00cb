// The slow service that knows about merchants and devices, and a made-up one that's read from CSV.
import csv
import tasks
import ./measures { Fact }
import ./requests { Lookup }

pub port Lookups {
  ask(lookup: Lookup) within forever -> found(Int) | failed
    guarded claim if result is :found(value) { 0 <= value <= lookup.fact.highest }
}

type Natural = Int where it >= 0

// A row with no value is a lookup that fails.
data Row { fact: Text, subject: Text, value: Natural?, delay_ms: Natural }

Row is csv.Csv

pub data BadRow { line: Int, message: Text }

pub BadRow is Shown {
  fn text(self) -> Text { "line {@line}: {@message}" }
}

// A row with this subject is for every merchant or device that has no row of its own.
const anyone = "*"

pub type Directory { rows: Map<Lookup, Row> }

pub fn Directory.parse(text: Str) -> Directory {
  var rows = Map<Lookup, Row>(), reader = csv.named_reader(text, ',')
  if csv.column_names<Row>().first_where(name => not reader.names.has(name)) is some(name) {
    fail BadRow { line: 1, message: "there's no column named {name}" }
  }

  while reader.next() {
    row = reader.decode<Row>()
    line = reader.line
    fact = Fact.from_label(row.fact) else fail BadRow { line, message: "there's no such fact" }
    if row.value is some(value) and value > fact.highest {
      fail BadRow { line, message: "{fact.label} is at most {fact.highest}" }
    }

    lookup = Lookup { fact, subject: row.subject }
    if rows.has(lookup) {
      fail BadRow { line, message: "an earlier row has this fact and subject" }
    }

    rows[lookup] = row
  }

  Directory { rows }
}

pub Directory is Lookups {
  fn ask(self, lookup: Lookup) -> Lookups.ask {
    row = @rows.get(lookup) else @rows.get(Lookup { ..lookup, subject: anyone }) else return :failed
    if tasks.sleep(Duration.from_ms(row.delay_ms)) is not :woke { return :failed }
    :found(row.value else return :failed)
  }
}
