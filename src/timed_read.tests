import system { FakeDisk }

with Fs, Disk, FileInfo, FileControl = FakeDisk.new()

test "a sound disk gives its bytes, whatever the size and the offset" {
  contents = List.filled_by(2 << 20, at => u8(at % 251))
  Fs.write_file("f", contents)
  file = io.open("f")

  // Every size up to two blocks, and then whole FITS records and whole blocks up to 1 MiB.
  (step, largest) = each((1, 8192), (2880, 1 << 20), (4096, 1 << 20))
  for size in step..=largest by step {
    for at in [0, size] {
      expect read_in_time(file, at, size) == contents[at..at + size]
    }
  }
}
