// These tests run the real main on a simulated machine.
import server/scenarios { CommandResult, run_command, write_file }

const example_rules: [u8] = embed "../examples/rules.txt"

fn with_tool(scene: fn()) {
  scenarios.run(main, autostart: false, files: [("rules", example_rules)], scene)
}

test "check accepts the example, and says where a mistake is" with scenarios {
  with_tool(() => {
    expect run_command("check rules")
      == CommandResult { stdout: "8 rules, deadline 200ms, fallback review\n" }

    write_file("bad", "deadline 1s\nfallback maybe\n")
    expect run_command("check bad") == CommandResult {
      exit_code: 2,
      stderr: "screen: bad:2:10: expected approve, review or decline\n",
    }

    expect run_command("check gone")
      == CommandResult { exit_code: 2, stderr: "screen: gone: no such file or folder\n" }
  })
}
