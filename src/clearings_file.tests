import codec
import ./clearings { Place }

test "a file that an earlier version saved is read, and written, just as it was" {
  saved = codec.from_hex("8edfbaf48119e46243616e6e82076486c40202") else panic("it's hex")
  all = decode(saved)
  expect all.beyond(Clearings.new())
    == [Clearing { card: "ann", through: Place { timing: 2, decision: 2 } }]
  expect encode(all) == saved
}
