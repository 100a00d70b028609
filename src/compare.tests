import file_details
import io
import sha256
import system { FakeDisk, FileTime }
import ./aging_disk { AgingDisk }
import ./diagnosis { Diagnosis }
import ./recipe { Recipe }

with Fs, Disk, FileInfo, FileControl = FakeDisk.new()

fn voters_with(copies: [Text]) -> List<Voter> {
  List.filled_by(copies.size, replica => {
    Fs.write_file("{replica}", copies[replica])
    file = io.open("./{replica}")
    Voter { replica, metadata: file_details.metadata_of(file), file }
  })
}

// A read that touches a ! fails.
fn compare_texts(copies: [Text], sizes: Sizes) -> Comparison {
  voters = voters_with(copies)
  var stalls = voters.map(_ => Stalls.new())
  with Disk = AgingDisk {} { compare(voters, sizes, edit stalls) }
}

fn rebuild(copies: [Text]) -> Text {
  comparison = compare_texts(copies, Sizes { block_size: 2, window_size: 4 })
  diagnosis = comparison.evidence.diagnose(copies.map(_ => FileTime.from_seconds(0)))
  follow(Recipe.new(comparison.poll.ledger, diagnosis), copies)
}

// Puts a ? for each byte that's unsettled.
fn follow(recipe: Recipe, copies: [Text]) -> Text {
  var rebuilt = ""
  for step in recipe.steps {
    rebuilt += match step.ruling {
      :source(voter) => copies[voter][step.span.start..step.span.end]
      :unsettled(_) => "?".repeat(step.span.size())
    }
  }

  rebuilt
}

test "damage in different blocks is outvoted" {
  expect rebuild(["Xbcdefg", "abcXefg", "abcdefX"]) == "abcdefg"
}

test "different damage in one block leaves just that block unsettled" {
  expect rebuild(["abXdef", "abcXef", "abcdef"]) == "ab??ef"
}

test "a read error costs a copy only one block" {
  expect rebuild(["!bcdef", "ab!def", "abcd!f"]) == "abcdef"
  expect rebuild(["!bcdef", "a!cdef", "abcdef"]) == "??cdef"
}

test "a copy that ends inside a block votes on the part that it has" {
  expect rebuild(["abc", "abcdef", ""]) == "abc???"
  expect rebuild(["abc", "abcdef", "abXdef"]) == "abcdef"
}

test "a tail that one copy has isn't read, however long it claims to be" {
  var voters = voters_with(["abc", "abcdef", "abc"])
  voters[1].metadata.size = Int.max_value()
  var stalls = voters.map(_ => Stalls.new())
  comparison = compare(voters, Sizes { block_size: 2 }, edit stalls)
  expect comparison.poll.ledger.spans.map(span => span.end) == [3, Int.max_value()]
  expect Disk.read_at_yielding.calls.size == 3
  expect Disk.read_at_yielding.calls.all(call => call.args.at == 0 and call.result == :ok(3))
}

const original = "aabbccddeeffgghh"
const reprocessed = "AABBCCDDEEFFGGHH"

fn is_one_edition(rebuilt: Str) -> Bool {
  rebuilt == rebuilt.lower_ascii() or rebuilt == rebuilt.upper_ascii()
}

test "a reprocessed copy is outvoted" {
  expect rebuild([reprocessed, original, original]) == original
}

test "a copy that was half overwritten doesn't make a splice" {
  cut = each(0..=8) * 2
  expect is_one_edition(rebuild([original, reprocessed, reprocessed[..cut] + original[cut..]]))
}

// In each block, one original may be lost, and the other may have been overwritten.
test "nothing of a rewritten edition is rebuilt, whichever blocks were copied from it" {
  var worn: Text = original[..10], overwritten: Text = original[..10]
  for at in 10..14 by 2 {
    worn += each(original[at..at + 2], "!!", "\0\0")
    overwritten += each(original, reprocessed)[at..at + 2]
  }

  var copies: List<Text> = [worn[..each(10, 13, 14)], overwritten, reprocessed]
  if each(false, true) { copies += [worn[..10], reprocessed] }
  rebuilt = rebuild(copies)
  expect rebuilt.starts_with(original[..10]) and rebuilt == rebuilt.lower_ascii()
}

test "originals that are truncated don't hand the tail to another edition" {
  stub = original[..each(0..=16)]
  expect is_one_edition(rebuild([stub, stub, original, reprocessed, reprocessed]))
}

test "a damaged twin of a reprocessed copy doesn't add its tail to the original" {
  whole = original[..6]
  twin = each("!!", "\0\0") + reprocessed[2..]
  expect rebuild([whole, whole, whole, reprocessed, twin]) == "aabbcc??????????"
}

test "truncated originals don't take a reprocessed copy's side" {
  expect rebuild([original, original, reprocessed, "aa", "aabb"]) == original
}

// Repeating a case makes agreement common.
table Cell  | text: Str {
  good      | "a"
  also_good | "a"
  more_good | "a"
  wrong     | "b"
  bad       | "!"
}

type Small = Int where 1 <= it <= 5

// Both lists are empty if there's no majority.
data ModelVote { winners: List<Size> = [], losers: List<Size> = [] }

// Votes on one byte by the spec's words, by looking at the block around it in each copy.
fn model_vote(copies: [Text], block_size: Int, at: Int) -> ModelVote {
  block_start = at - at % block_size
  block_end = block_start + block_size
  ends = copies.map(text => Int(text.size))
  start = (ends.filter(end => end <= at) + [block_start]).max() else panic("it has an item")
  end = (ends.filter(end => end > at) + [block_end]).min() else panic("it has an item")

  // Nothing is read beyond the point where just one copy is left.
  var read_to = block_end
  while read_to > at and ends.count(length => length >= read_to) < 2 { read_to -= 1 }
  everyone: List<Size> = List.filled_by(copies.size, voter => voter)
  readable = everyone.filter(voter => {
    text = copies[voter]
    text.size > at and not text[block_start..min(text.size, read_to)].contains("!")
  })

  for voter in readable {
    winners = readable.filter(other => copies[other][start..end] == copies[voter][start..end])
    losers = readable.filter(other => not winners.has(other))
    if winners.size >= 2 and winners.size > losers.size { return ModelVote { winners, losers } }
  }

  ModelVote {}
}

fn expect_model_file(copies: [Text], sizes: Sizes) {
  size = copies.map(text => text.size).max() else 0
  outcomes = List.filled_by(size, at => model_vote(copies, sizes.block_size, at))
  var expected = ""
  for at, outcome in outcomes {
    is_withheld = outcomes.any(other => outcome.winners.all(voter => other.losers.has(voter)))
    expected += if outcome.winners is [first, ..] and not is_withheld {
      copies[first][at..at + 1]
    } else {
      "?"
    }
  }

  ledger = compare_texts(copies, sizes).poll.ledger
  nothing_reprocessed = Diagnosis.new(List.filled(copies.size, none))
  expect follow(Recipe.new(ledger, nothing_reprocessed), copies) == expected
}

test "matches a model that decides each byte by itself" (
  cells: List<List<Cell>>,
  block_size: Small,
  window_size: Small,
) {
  copies = cells.map(row => row.map(cell => cell.text).join(""))
  expect_model_file(copies, Sizes { block_size, window_size })
}

// Few drawn files have a range that only outvoted copies can read.
test "matches the model where most copies can't read one block" (cells: [[Cell; 4]; 3], lost: u8) {
  worn = List.filled_by(4, at => if at == lost % 4 { "!" } else { "a" }).join("")
  copies = cells.map(row => row.map(cell => cell.text).join("")) + List.filled(3, worn)
  expect_model_file(copies, Sizes { block_size: 1 })
}

test "a range with a source has the checksum of just its own bytes" (
  cells: List<List<Cell>>,
  block_size: Small,
  window_size: Small,
) {
  copies = cells.map(row => row.map(cell => cell.text).join(""))
  comparison = compare_texts(copies, Sizes { block_size, window_size })
  recipe = Recipe.new(comparison.poll.ledger, Diagnosis.new(List.filled(copies.size, none)))
  for step in recipe.steps {
    :source(voter) = step.ruling else continue
    expect comparison.poll.checksums.get((step.span.start, step.span.votes[voter]))?.digest()
      == sha256.sha256(copies[voter][step.span.start..step.span.end])
  }
}

table Block   | text: Str {
  original    | "aa"
  reprocessed | "AA"
  speckled    | "aX"
  unreadable  | "!!"
}

test "the order of the disks doesn't change what's rebuilt" (blocks: List<List<Block>>) {
  copies = blocks.map(row => row.map(block => block.text).join(""))
  rebuilt = rebuild(copies)
  expect rebuild(copies.reversed()) == rebuilt and rebuild(copies.sorted()) == rebuilt
}

// Whatever a second reprocessed copy has lost, the tail that only their edition has stays out.
test "an original is never lengthened by another edition" {
  (edition, edited_at) = each((reprocessed, 0), ("AAbbccDD", 900))
  head = List.filled_by(3, block => copy each(edition[2 * block..2 * block + 2], "!!", "\0\0"))
  copies: List<Text> = ["aabbcc", "aabbcc", "aabbcc", edition, head.join("") + edition[6..]]
  comparison = compare_texts(copies, Sizes { block_size: 2 })
  modified = [0, 0, 0, edited_at, edited_at].map(time => FileTime.from_seconds(time))
  recipe = Recipe.new(comparison.poll.ledger, comparison.evidence.diagnose(modified))
  expect follow(recipe, copies) == "aabbcc".pad_end(edition.size, '?')
}
