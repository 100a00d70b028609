import system { FakeDisk }
import tasks

with Fs, Disk, FileInfo, FileControl = FakeDisk.new()

fn put(path: Str, text: Str) { Fs.write_file(path, text) }

fn survey_f() -> Survey {
  for folder in ["a", "b", "c"] { io.make_folders("./{folder}") }
  replicas = [Replica.at("a"), Replica.at("b"), Replica.at("c")]
  survey_file(replicas, "f", Sizes { block_size: 2 })
}

test "two copies settle a file that the third replica lacks" {
  put("a/f", "good")
  put("c/f", "good")
  survey = survey_f()
  expect survey.holdings == [:compared, :missing, :compared]
  expect survey.voters == [0, 2] and survey.is_settled()
}

test "a hard link doesn't outvote a real copy" {
  put("a/f", "evil")
  put("c/f", "good")
  io.make_folders("b")
  file_details.make_hard_link("a/f", "b/f")
  survey = survey_f()
  expect survey.holdings == [:compared, :link(0), :compared]
  expect survey.recipe.steps.map(step => step.ruling) == [:unsettled(:no_majority)]
}

test "a symbolic link leaves the vote with the replica that stores the file" {
  put("c/f", "good")
  io.make_folders("a")
  file_details.make_symlink("/here/c/f", "a/f")
  survey = survey_f()
  expect survey.holdings == [:link(2), :missing, :compared]
  expect not survey.is_settled()
}

test "a link to a file outside the replicas is a copy like any other" {
  put("elsewhere/f", "good")
  put("c/f", "good")
  io.make_folders("a")
  file_details.make_symlink("/here/elsewhere/f", "a/f")
  expect survey_f().is_settled()
}

test "a longer copy that can't be opened shows that two others may be truncated" {
  put("a/f", "go")
  put("b/f", "go")
  put("c/f", "good")
  file_details.chmod("c/f", 0)
  survey = survey_f()
  expect survey.holdings == [:compared, :compared, :unusable(:denied)]
  expect survey.recipe.steps.map(step => step.ruling) == [:source(0), :unsettled(:too_few_copies)]
}

test "it takes two copies to settle an empty file" {
  put("a/f", "")
  put("b/f/inner", "")
  expect survey_f().holdings == [:compared, :not_a_file, :missing]
  expect not survey_f().is_settled()
  put("c/f", "")
  expect survey_f().is_settled()
}

test "a copy that's written during the survey loses its votes" {
  for replica in ["a", "b", "c"] { put("{replica}/f", "good") }
  (survey, _) = tasks.all(
    () => survey_f(),
    () => {
      while Disk.read_at_yielding.calls.is_empty() { _ = tasks.yield_now() }
      io.open_to_write("a/f", durable: false).write_at(0, "evil!")
    },
  )

  expect survey.holdings == [:unusable(:changed), :compared, :compared]
  expect survey.recipe.steps[0].ruling == :source(1)
}

test "running out of descriptors stops the survey, and isn't blamed on a disk" {
  put("a/f", "good")
  Disk.open.answer_next(:failed(:too_many))
  expect survey_f() fails io.Error { reason: :too_many, .. }
}
