import system { FakeLog, FakeStdout }

test "the editor's sofa goes first, and the catalog picks up where it was" {
  var stdout = FakeStdout.new()
  code = with Console = edit stdout, Log = FakeLog.new() { main() }
  expect code == 0
  printed = stdout.out.utf8_lossy()
  expect printed.lines().filter_map(line => line.strip_prefix("  > ")) == [
    "sofa 1's cutout runs from row 0",
    "sofa 2's cutout runs from row 0",
    "sofa 3's cutout runs from row 0",
    "sofa 3's recolor(red) runs from row 0",
    "sofa 3's shadow runs from row 0",
    "sofa 1's cutout runs from row 3",
    "sofa 1's shadow runs from row 0",
    "sofa 2's cutout runs from row 2",
    "sofa 2's shadow runs from row 0",
    "sofa 3's shadow runs from row 0",
  ]

  expect printed.ends_with("The catalog gets 3 pictures, and 0 jobs are left.\n")
}
