import file_details
import system { FakeDisk }
import tasks
import ./aging_disk { AgingDisk }
import ./sample_survey { replicas_named, survey_f, survey_in }
import ./votes { Vote }

with Fs, Disk, FileInfo, FileControl = FakeDisk.new()

fn put(path: Str, text: Str) { Fs.write_file(path, text) }

test "two copies settle a file that the third replica lacks" {
  put("a/f", "good")
  put("c/f", "good")
  survey = survey_f()
  expect survey.holdings == [:compared, :missing, :compared]
  expect survey.voters == [0, 2] and survey.is_settled()
}

test "a hard link doesn't outvote a real copy" {
  put("a/f", "evil")
  put("c/f", "good")
  io.make_folders("b")
  file_details.make_hard_link("a/f", "b/f")
  survey = survey_f()
  expect survey.holdings == [:compared, :link(0), :compared]
  expect survey.recipe.steps.map(step => step.ruling) == [:unsettled(:no_majority)]
}

test "a symbolic link leaves the vote with the replica that stores the file" {
  put("c/f", "good")
  io.make_folders("a")
  file_details.make_symlink("/here/c/f", "a/f")
  survey = survey_f()
  expect survey.holdings == [:link(2), :missing, :compared]
  expect not survey.is_settled()
}

test "a link to a file outside the replicas is a copy like any other" {
  put("elsewhere/f", "good")
  put("c/f", "good")
  io.make_folders("a")
  file_details.make_symlink("/here/elsewhere/f", "a/f")
  expect survey_f().is_settled()
}

test "a longer copy that can't be opened shows that two others may be truncated" {
  put("a/f", "go")
  put("b/f", "go")
  put("c/f", "good")
  file_details.chmod("c/f", 0)
  survey = survey_f()
  expect survey.holdings == [:compared, :compared, :unusable(:denied)]
  expect survey.recipe.steps.map(step => step.ruling) == [:source(0), :unsettled(:too_few_copies)]
}

test "it takes two copies to settle an empty file" {
  put("a/f", "")
  put("b/f/inner", "")
  expect survey_f().holdings == [:compared, :not_a_file, :missing]
  expect not survey_f().is_settled()
  put("c/f", "")
  expect survey_f().is_settled()
}

test "a copy that's written during the survey loses its votes" {
  for replica in ["a", "b", "c"] { put("{replica}/f", "good") }
  (survey, _) = tasks.all(
    () => survey_f(),
    () => {
      while Disk.read_at_yielding.calls.is_empty() { _ = tasks.yield_now() }
      io.open_to_write("a/f", durable: false).write_at(0, "evil!")
    },
  )

  expect survey.holdings == [:unusable(:changed), :compared, :compared]
  expect survey.recipe.steps[0].ruling == :source(1)
}

test "a copy that's rewritten loses its votes, even if it keeps its size and its time" {
  for replica in ["a", "b"] { put("{replica}/f", "go~d") }
  before = file_details.metadata("a/f", follow: true) else panic("it was just written")
  (survey, _) = tasks.all(
    () => with Disk = AgingDisk { slow_read: 10s } { survey_f() },
    () => {
      _ = tasks.sleep(5s)
      io.open_to_write("a/f", durable: false).write_at(0, "evil")
      file_details.set_times("a/f", before.modified, before.accessed)
    },
  )

  expect survey.holdings == [:unusable(:changed), :compared, :missing]
  expect survey.recipe.steps.map(step => step.ruling) == [:unsettled(:too_few_copies)]
}

test "running out of descriptors stops the survey, and isn't blamed on a disk" {
  put("a/f", "good")
  Disk.open.answer_next(:failed(:too_many))
  expect survey_f() fails io.Error { reason: :too_many, .. }
}

fn votes_of(survey: Survey, voter: Size) -> List<(Int, Vote)> {
  survey.recipe.steps.map(step => (step.span.start, step.span.votes[voter]))
}

test "a read that takes just under 30 seconds is a vote" {
  for replica in ["a", "b", "c"] { put("{replica}/f", "aab~cc") }
  survey = with Disk = AgingDisk { slow_read: 29.9s } { survey_f() }
  expect votes_of(survey, each(0..3)) == [(0, :version(0))]
}

test "a read that takes over 30 seconds is an absent vote, on its own block alone" {
  put("a/f", "aabbcc")
  put("b/f", "aabbcc")
  put("c/f", "aab~cc")
  started = Clock.now()
  survey = with Disk = AgingDisk { slow_read: each(30.1s, 24h) } { survey_f() }
  expect votes_of(survey, 2) == [(0, :version(0)), (2, :absent(:unreadable)), (4, :version(0))]
  expect survey.is_settled()

  // The window is given up on, and then the block.
  expect (Clock.now() - started).seconds() == 60
}

test "a large block has 30 seconds for each MiB" {
  block_size = (1 << 20) + 2
  for (replica, last) in [("a", "x"), ("b", "x"), ("c", "y")] {
    put("{replica}/f", "~".repeat(block_size - 1) + last)
  }

  survey = with Disk = AgingDisk { slow_read: 29s } { survey_f(block_size) }
  expect survey.is_settled() and votes_of(survey, 2) == [(0, :version(2))]
}

test "two reads that come too late don't make a majority" {
  for replica in ["a", "b"] { put("{replica}/f", "b~") }
  put("c/f", "bb")
  survey = with Disk = AgingDisk { slow_read: 30.1s } { survey_f() }
  expect survey.recipe.steps.map(step => step.ruling) == [:unsettled(:too_few_copies)]
}

test "a copy that's given up on isn't read in later windows" {
  for (replica, start) in [("a", "xxxx"), ("b", "~~~~"), ("c", "xxxx")] {
    put("{replica}/f", start.repeat(2048) + "x".repeat(2 << 20))
  }

  survey = with Disk = AgingDisk {} { survey_f(4096) }
  expect survey.given_up == [none, :this_copy, none] and survey.is_settled()
  expect votes_of(survey, 1) == [(0, :absent(:unreadable))]
}

// With four copies, a's second block is part of a tie, which its loss breaks.
test "a copy that's given up on keeps its votes, and isn't read again, when another changes" {
  folders = "a b c d".words().list()[..each(3, 4)]
  put("a/f", each("aabbccddee", "XXbbccddee", "AAYYCCDDEE"))
  put("b/f", "aabbcc~~~~~~")
  put("c/f", "aabbccddeeff")
  put("d/f", "aaYYcc")
  started = Clock.now()
  (survey, _) = tasks.all(
    () => with Disk = AgingDisk {} { survey_in(replicas_named(folders)) },
    () => {
      _ = tasks.sleep(5s)
      io.open_to_write("a/f", durable: false).add("new")
    },
  )

  expect (Clock.now() - started).seconds() == 4 * 30 and survey.given_up[1] == :this_copy
  expect survey.holdings[0] == :unusable(:changed) and survey.sign_of(0) is none
  for step in survey.recipe.steps {
    expect not step.span.votes[0].is_cast()
    if step.span.start < 6 {
      expect step.ruling is :source(_)
      expect survey.checksum_of(step) == sha256.sha256("aabbcc"[step.span.start..step.span.end])
    } else {
      expect step.ruling == :unsettled(:too_few_copies)
    }
  }
}

test "a short read ends a row of timeouts, but an empty one or an error doesn't" {
  (block, is_given_up) = each(("b$", false), ("$b", true), ("b!", true))
  for replica in ["a", "c"] { put("{replica}/f", "aabbccddee") }
  put("b/f", "~~{block}~~~~ee")
  survey = with Disk = AgingDisk {} { survey_f() }
  expect (survey.given_up[1] == :this_copy) == is_given_up
  expect votes_of(survey, 1).has((8, :version(0))) == not is_given_up
}

test "a disk that says at once that it's busy hasn't run out of time" {
  for replica in ["a", "b", "c"] { put("{replica}/f", "aabbccdd") }
  for _ in 0..3 * 4 { Disk.read_at_yielding.answer_next(:failed(:busy)) }
  survey = survey_f()
  expect survey.given_up == [none, none, none] and Disk.read_at_yielding.calls.size == 3 * 5
}

test "a read that comes up short is an absent vote" {
  for replica in ["b", "c"] { put("{replica}/f", "aa") }
  put("a/f", each("$a", "a$"))
  survey = with Disk = AgingDisk {} { survey_f() }
  expect votes_of(survey, 0) == [(0, :absent(:unreadable))]
}

test "a read that's canceled stops the survey, and isn't blamed on a disk" {
  for replica in ["a", "b", "c"] { put("{replica}/f", "aabb") }
  if each(false, true) { Disk.read_at_yielding.answer_next(:failed(:other)) }
  Disk.read_at_yielding.answer_next(:canceled)
  expect survey_f() fails io.Error { reason: :canceled, .. }
}
