import system { FakeStdout }
import ./policy

with Stdout = FakeStdout.new(),
  Desk = desk.State.new(policy.parse("deadline 1s fallback review"), 1)

test "a file is written in one go, and anything else in whole lines of up to a page" {
  lines = [2000, 2096, 1, 5000, 10].map(size => "{"x".repeat(size - 1)}\n").join("")
  (is_file, sizes) = each((true, "9107"), (false, "4096 1 5000 10"))
  expect Outlet { is_file }.write(lines) == lines.size and Stdout.out == lines.bytes
  expect Stdout.write_unbuffered.calls.map(call => "{call.args.data.size}").join(" ") == sizes
}
