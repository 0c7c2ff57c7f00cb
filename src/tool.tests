// Helpers for the tests that run the real main on a simulated machine.
import server/scenarios
import ./main

const example_rules: [u8] = embed "../examples/rules.txt"
const example_facts: [u8] = embed "../examples/facts.csv"

pub const examples: [(Str, [u8])] = [("rules", example_rules), ("facts", example_facts)]
pub const run_example = "run rules --facts facts"

// With these facts, every lookup fails.
pub const no_facts = "fact,subject,value,delay_ms\n"

// The machine starts with these files, each a name and its contents.
pub fn with_tool(files: [(Str, [u8])], scene: fn()) {
  scenarios.run(main.main, autostart: false, files: files, scene)
}

// Returns each file's name and bytes.
pub fn disk_contents() -> Map<Text, List<u8>> {
  scenarios.main_host().edit_disk(disk => copy disk.files)
}

// Returns the line that's expected for a purchase. It's spelled out here, so that it doesn't depend
// on how the program writes JSON.
pub fn answer(id: Str, decision: Str, basis: Str, reasons: [Text]) -> Text {
  quoted = reasons.map(reason => "\"{reason}\"").join(",")
  "\{\"id\":\"{id}\",\"decision\":\"{decision}\",\"basis\":\"{basis}\",\"reasons\":[{quoted}]}\n"
}

// The same for one that no rule matches.
pub fn approval(id: Str, basis: Str) -> Text { answer(id, "approve", basis, ["no rule matches"]) }

expect approval("a", "early")
  == `{"id":"a","decision":"approve","basis":"early","reasons":["no rule matches"]}` + "\n"
