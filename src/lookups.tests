import sim

const header = "fact,subject,value,delay_ms\n"
const rows = "merchant.risk,cafe,5,40\nmerchant.risk,*,50,0\nmerchant.risk,broken,,10\n"

test "a lookup takes its row's time, and others get the row for anyone" {
  sim.set_max_delay(0ms)
  with Lookups = Directory.parse(header + rows) {
    start = Clock.monotonic()
    expect Lookups.ask(Lookup { fact: :merchant_risk, subject: "cafe" }) == :found(5)
    expect Clock.monotonic() - start == 40ms

    expect Lookups.ask(Lookup { fact: :merchant_risk, subject: "pub" }) == :found(50)
    expect Lookups.ask(Lookup { fact: :merchant_risk, subject: "broken" }) == :failed
    expect Lookups.ask(Lookup { fact: :merchant_age, subject: "cafe" }) == :failed
  }
}

test "a file has to name its columns, even if it has no other row" {
  text = each("", "merchant.risk,coin-swap,95,80\n", "fact,subject,delay_ms\n")
  expect Directory.parse(text) fails BadRow { line: 1, .. }
  expect Directory.parse(header).rows.is_empty()
}

test "a bad row is refused" {
  bad = each("merchant.size,pub,1,1", "merchant.risk,pub,101,1", "merchant.risk,cafe,1,1")
  expect Directory.parse(header + rows + bad) fails BadRow { line: 5, .. }
  expect Directory.parse(header + "device.age,till,-1,1") fails csv.RecordError { line: 2, .. }
}
