import sim
import system { FakeLog, FakeStdout }

test "the catalog is finished, and both bad photographs are reported" {
  sim.allow_panics(3)
  with Console = FakeStdout.new(), Log = FakeLog.new() {
    expect main() == 0
    expect Console.out.utf8_lossy().lines() == [
      "Chain 10 failed at its cutout: unreadable",
      "Chain 20 failed at its cutout: the worker was stopped",
      "The catalog has 98 pictures.",
    ]
  }
}
