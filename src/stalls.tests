import json
import system { FakeDisk, FakeEnv, FakeStdout }
import server/scenarios { CommandResult }
import ./aging_disk { AgingDisk }
import ./main as tool
import ./seen_output { SeenFile, cell }
import ./stall_model { ModelDisk, Sector }

with Fs, Disk, FileInfo, FileControl = FakeDisk.new()

// Surveys files named f0, f1 and so on, each given as its copies in a, b and c. A block is one
// byte, and a read that touches a ~ stalls, which a scenario's disk can't do.
fn survey_aging(files: [List<Text>]) -> CommandResult {
  for number, copies in files {
    for index, replica in ["a", "b", "c"] {
      io.make_folders("./{replica}")
      io.save("./{replica}/f{number}", copies[index])
    }
  }

  var printed = FakeStdout.new()
  env = FakeEnv {
    arguments: ["a", "b", "c", "--recipe", "out", "--block-size", "1"],
    trusts_arguments: true,
  }

  exit_code = with Disk = AgingDisk {}, Env = env, Stdout, Console = edit printed { tool.main() }
  CommandResult { exit_code, stdout: printed.out.utf8_lossy() }
}

fn notices(result: CommandResult) -> List<Text> {
  result.stdout.lines().filter(line => line.contains("  f")).map(line => copy line)
}

test "a stalled copy is given up on after three reads, and its votes so far stand" {
  started = Clock.now()
  result = survey_aging([["!" + "x".repeat(99), "x" + "~".repeat(99), "x".repeat(100)]])

  // The read of all the blocks at once was too late too, but the first block ended that row.
  expect (Clock.now() - started).seconds() == 4 * 30
  expect notices(result) == ["stalled      f0: gave up on the copy in b"]
  expect result.exit_code == 1 and cell(result.stdout, "unreadable bytes", 1) == 99
}

test "a stalled replica is given up on after ten reads, across files" {
  stalled: List<Text> = ["xxx", "~~~", "xxx"]
  started = Clock.now()
  result = survey_aging(List.filled(5, stalled) + [["xxx", "xxx", "xx!"]])
  expect (Clock.now() - started).seconds() == 10 * 30
  expect notices(result) == [
    "stalled      f0: gave up on the copy in b",
    "stalled      f1: gave up on the copy in b",
    "stalled      f2: gave up on the copy in b",
    "stalled      f3: gave up on the replica b",
    "unsettled    f5: 1 of 3 bytes (too few copies)",
  ]
  expect result.exit_code == 3 and cell(result.stdout, "unreadable bytes", 1) == 18
}

test "stalls come first in a file's lines, and a replica's stands for its copy's" {
  // In a, that's three timeouts, then two, two and three.
  result = survey_aging([["~~", "xx", "xx"], ["~", "x", "x"], ["~", "x", "x"], ["~~", "xx", "~~"]])
  expect notices(result) == [
    "stalled      f0: gave up on the copy in a",
    "stalled      f3: gave up on the replica a",
    "stalled      f3: gave up on the copy in c",
    "unsettled    f3: 2 of 2 bytes (too few copies)",
  ]
}

test "a replica that was given up on still gives its copies' lengths" {
  stalled: List<Text> = ["x", "~", "x"]
  result = survey_aging(List.filled(5, stalled) + [["x", "xx", "x"], ["", "", ""]])
  expect notices(result) == [
    "stalled      f4: gave up on the replica b",
    "unsettled    f5: 1 of 2 bytes (too few copies)",
  ]
  expect seen_file(5).range_at(0).unreadable == ["b"]
    and seen_file(5).range_at(1).unchecked == ["b"]
  expect seen_file(6).copies[1].findings.is_empty()
}

fn seen_file(number: Int) -> SeenFile {
  json.decode<SeenFile>(io.read_text("out").lines()[number + 1])
}

test "what's read, given up on and reported matches a model" (sectors: [[[Sector; 3]; 3]; 6]) {
  files = sectors.map(file => file.map(held => held.map(sector => sector.text).join("")))
  result = survey_aging(files)
  reads = Disk.read_at.calls.size

  var disks = List.filled(3, ModelDisk {}), expected = List<Text>()
  for number, copies in files {
    file = seen_file(number)
    var vote_counts = [0, 0, 0]
    for index, replica in ["a", "b", "c"] {
      outcome = disks[index].survey(copies[index])
      if outcome.gave_up_on is some(what) {
        expected.push("stalled      f{number}: gave up on {what} {replica}")
      }

      for at, has_voted in outcome.votes {
        expect file.range_at(at).unreadable.has(replica) == not has_voted
        vote_counts[at] += Int(has_voted)
      }
    }

    unsettled = vote_counts.count(count => count < 2)
    if unsettled > 0 {
      expected.push("unsettled    f{number}: {unsettled} of 3 bytes (too few copies)")
    }
  }

  expect notices(result) == expected and reads == disks.sum(disk => disk.reads)
}
