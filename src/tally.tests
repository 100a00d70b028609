import file_details
import system { FakeDisk }
import ./report { Report }
import ./sample_survey { replicas_named, survey_in }

with Fs, Disk, FileInfo, FileControl = FakeDisk.new()

test "corrupt lengths that add up to more than 64 bits don't stop the survey" {
  for replica in ["a", "b", "c"] { Fs.write_file("{replica}/f", "good") }
  replicas = replicas_named()
  var corrupt = file_details.metadata("a/f", follow: true) else panic("it was just written")
  corrupt.size = Int.max_value()

  var tally = Tally.new(3)
  for _ in 0..2 {
    FileInfo.stat_of.answer_next(:ok(corrupt))
    tally.add_file(survey_in(replicas))
  }

  expect Report.new()
    .text(replicas, tally)
    .contains("unreadable bytes   18,446,744,073,709,551,614  0  0\n")
}
