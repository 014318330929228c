import system { FakeDisk, FakeLog, FakeStdout }

with Fs, Disk, FileInfo, FileControl = FakeDisk.new(),
  Console = FakeStdout.new(),
  Log = FakeLog.new()

test "every picture is saved but the discontinued sofa's" {
  expect main() == 0
  for index in 0..20 {
    expect Fs.files.has("tmp/catalog/{index}.txt") == (index != 13)
  }
}
