import sim
import system { FakeLog }

test "a panic in one customer's matching at the start is logged, and doesn't end the program"
    with Log = FakeLog {} {
  sim.allow_panics(1)
  attempt_for(7, () => panic("a bug"))
  expect Log.lines.any(line => line.contains("couldn't match customer 7's books again"))
}
