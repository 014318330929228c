import sim
import system { FakeStdout }

test "a disk that's away for 100 ms costs no pictures" {
  with Console = FakeStdout.new() {
    expect main() == 0
    expect Console.out.utf8_lossy().lines()
      == ["Chain 10 failed: unreadable", "The catalog has 9999 pictures."]
  }
}

// Returns how many of a catalog's chains fail, if the disk is away when it's submitted.
fn failures(outage: Duration, worker_count: Int) -> Int {
  sim.set_max_delay(0ms)
  with Renders = workers.new(), Photographs = Archive { back_at: Clock.monotonic() + outage } {
    catalog =
      Renders.submit(List.filled_by(10, sofa => pictures.chain(sofa, [:cutout, :shadow])), 0)
    results = tasks.cancel_when(
      () => workers.wait(Renders, catalog),
      () => tasks.each_index(worker_count, _ => workers.work(Renders, advance)),
    )

    results.count(chain => chain is not :output(_))
  }
}

type BriefMilliseconds = Int where 0 <= it < 200
type Workers = Int where 1 <= it <= 12

test "no outage of under 200 ms costs a picture" (outage: BriefMilliseconds, count: Workers) {
  expect failures(Duration.from_ms(outage), count) == 0
}

test "a longer outage fails one job on each worker at 200 ms, and another every 300 ms" {
  count = each(1, 3)
  (outage, jobs) = each((201ms, 1), (500ms, 1), (501ms, 2), (1s, 3))
  expect failures(outage, count) == jobs * count
}

test "an urgent job waits for the rest of one pause, and a bad photograph takes three" {
  sim.set_max_delay(0ms)
  start = Clock.monotonic()
  with Renders = workers.new(), Photographs = Archive { back_at: start } {
    bad = Renders.submit([pictures.chain(10, [:cutout])], 0)
    tasks.cancel_when(
      () => {
        _ = tasks.sleep(1ms)
        urgent = Renders.submit([pictures.chain(0, [:cutout])], 10)
        expect workers.wait(Renders, urgent) is [:output(_)]
        expect Clock.monotonic() - start == 100ms
        expect workers.wait(Renders, bad) is [:failure(_)]
        expect Clock.monotonic() - start == 300ms
      },
      () => workers.work(Renders, advance),
    )
  }
}
