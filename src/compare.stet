// Reads the copies of one file side by side, and takes a vote on each block.
import sha256 { Sha256 }
import tasks
import ./diagnosis { Evidence }
import ./ledger { Ledger }
import ./voters { Voter }
import ./votes
import ./window { BlockSize, Window }

// `window_size` is roughly how much of each copy is read at a time.
pub data Sizes { block_size: BlockSize, window_size: BlockSize = 1 << 20 }

// `checksums` has the hash of the majority's bytes in each span that has one, by the span's start.
pub data Comparison { ledger: Ledger, evidence: Evidence, checksums: Map<Int, Sha256> }

pub fn compare(voters: [Voter], sizes: Sizes) -> Comparison {
  require every voter in voters { voter.metadata.size >= 0 }
  claim if succeeds {
    result.ledger.size == (voters.map(voter => voter.metadata.size).max() else 0)
  }

  lengths = voters.map(voter => voter.metadata.size)
  block_size = sizes.block_size
  window_size = Int(sizes.window_size).round_up(block_size)
  shared_length = second_longest(lengths)
  var ledger = Ledger.new(), evidence = Evidence.new(lengths.size)
  var checksums = Map<Int, Sha256>()
  var windows = List.filled(lengths.size, Window.new())
  while ledger.size < shared_length {
    start = ledger.size
    end = start + min(window_size, shared_length - start)

    // The copies are on different disks, which can all be busy at once.
    tasks.each(edit windows, (voter, window) => window.load(voters[voter], start, end, block_size))
    for window in windows {
      if window.failure is some(failure) { fail failure }
    }

    while ledger.size < end {
      at = ledger.size
      stop = next_boundary(at, end, block_size, lengths)
      readings = windows.map(window => window.reading(at, stop, block_size))
      cast = votes.cast(readings)
      evidence.add(at / block_size, readings, cast)
      ledger.record(stop, cast)
      if votes.majority(cast) is some(:version(first)) and readings[first] is :bytes(agreed) {
        span = ledger.spans.last() else panic("one was just recorded")
        checksums.get_or_insert(span.start, Sha256.new()).add(agreed)
      }
    }
  }

  // This tail isn't read, which also keeps a length that's corrupt from stalling the survey.
  if lengths.max() is some(longest) and longest > shared_length {
    tail = lengths.map(
      length => votes.Vote.absent(if length == longest { :unchecked } else { :past_end })
    )
    ledger.record(longest, tail)
  }

  Comparison { ledger, evidence, checksums }
}

fn second_longest(lengths: [Int]) -> Int {
  if lengths.size < 2 { 0 } else { lengths.sorted()[lengths.size - 2] }
}

// A block is split where a copy ends, so that the copy still votes on the part that it has.
fn next_boundary(at: Int, end: Int, block_size: BlockSize, lengths: [Int]) -> Int {
  require 0 <= at < end
  claim at < result <= end
  claim result - at <= block_size - at % block_size
  claim every length in lengths { length <= at or length >= result }

  var stop = at + min(block_size - at % block_size, end - at)
  for length in lengths {
    if at < length < stop { stop = length }
  }

  stop
}
