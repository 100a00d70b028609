import file_details
import system { FakeDisk }
import ./compare { Sizes }
import ./replicas { Replica }
import ./report { Report }
import ./stalls { Stalls }
import ./survey { survey_file }

with Fs, Disk, FileInfo, FileControl = FakeDisk.new()

test "corrupt lengths that add up to more than 64 bits don't stop the survey" {
  for replica in ["a", "b", "c"] { Fs.write_file("{replica}/f", "good") }
  replicas = [Replica.at("a"), Replica.at("b"), Replica.at("c")]
  var corrupt = file_details.metadata("a/f", follow: true) else panic("it was just written")
  corrupt.size = Int.max_value()

  var tally = Tally.new(3), stalls = replicas.map(_ => Stalls.new())
  for _ in 0..2 {
    FileInfo.stat_of.answer_next(:ok(corrupt))
    tally.add_file(survey_file(replicas, "f", Sizes { block_size: 2 }, edit stalls))
  }

  expect Report.new()
    .text(replicas, tally)
    .contains("unreadable bytes   18,446,744,073,709,551,614  0  0\n")
}
