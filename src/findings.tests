import file_details
import system { FakeDisk }
import ./aging_disk { AgingDisk }
import ./sample_survey { survey_f }

with Fs, Disk, FileInfo, FileControl = FakeDisk.new()

fn healths(a: Str, b: Str, c: Str) -> List<Health> {
  Fs.write_file("a/f", a)
  Fs.write_file("b/f", b)
  Fs.write_file("c/f", c)
  healths_on_disk()
}

fn healths_on_disk() -> List<Health> {
  surveyed = survey_f()
  List.filled_by(3, replica => health_of(surveyed, replica))
}

const intact = Health {}

test "only the copy that's outvoted is damaged" {
  expect healths("aabbcc", "aXbbcX", "aabbcc")
    == [intact, Health { findings: [:damaged], outvoted_bytes: 4 }, intact]
}

test "with no majority, nobody is blamed" {
  disputed = Health { findings: [:disputed], disputed_bytes: 2 }
  expect healths("aaXb", "aabX", "aabb") == [disputed, disputed, disputed]
}

test "a missing tail isn't damage" {
  expect healths("aab", "aabb", "aabb") == [Health { findings: [:short] }, intact, intact]
}

test "a longer copy that was reprocessed doesn't make the originals short" {
  expect healths("aabbcc", "aabbcc", "AABBCCDD")
    == [intact, intact, Health { findings: [:reprocessed], outvoted_bytes: 6 }]
}

test "a read error isn't damage" {
  found = with Disk = AgingDisk {} { healths("a!bb", "aabb", "aabb") }
  expect found == [Health { findings: [:unreadable], unreadable_bytes: 2 }, intact, intact]
}

test "all the bytes of a copy that can't be opened are unreadable" {
  locked = each("", "aab", "aabb", "aabbcc")
  _ = healths(locked, "aabb", "aabb")
  file_details.chmod("a/f", 0)
  expect healths_on_disk()[0] == Health { findings: [:unreadable], unreadable_bytes: locked.size }
}
