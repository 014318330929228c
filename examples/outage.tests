import system { FakeStdout }

test "a disk that's away for 100 ms costs no pictures" {
  with Console = FakeStdout.new() {
    expect main() == 0
    expect Console.out.utf8_lossy().lines()
      == ["Chain 10 failed: unreadable", "The catalog has 9999 pictures."]
  }
}
