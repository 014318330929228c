import sim
import system { FakeStdout }

test "a disk that's away for 100 ms costs no pictures" {
  with Console = FakeStdout.new() {
    expect main() == 0
    expect Console.out.utf8_lossy().lines()
      == ["Chain 10 failed: unreadable", "The catalog has 9999 pictures."]
  }
}

// Returns how many of a catalog's chains fail, if the disk is away when it's submitted.
fn failures(outage: Duration, worker_count: Int) -> Int {
  sim.set_max_delay(0ms)
  with Renders = workers.new(), Photographs = Archive { back_at: Clock.monotonic() + outage } {
    catalog =
      Renders.submit(List.filled_by(10, sofa => pictures.chain(sofa, [:cutout, :shadow])), 0)
    results = tasks.cancel_when(
      () => workers.wait(Renders, catalog),
      () => tasks.each_index(worker_count, _ => workers.work(Renders, advance)),
    )

    results.count(chain => chain is not :output(_))
  }
}

type BriefMilliseconds = Int where 0 <= it < 200
type Workers = Int where 1 <= it <= 12

test "no outage of under 200 ms costs a picture" (outage: BriefMilliseconds, count: Workers) {
  expect failures(Duration.from_ms(outage), count) == 0
}
