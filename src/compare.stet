// Reads the copies of one file side by side, and takes a vote on each block.
import sha256 { Sha256 }
import tasks
import ./diagnosis { Evidence }
import ./ledger { Ledger }
import ./votes { Reading }

// A block of every copy is in memory at once.
pub type BlockSize = Int where 1 <= it <= 1 << 30, "has to be from 1 to 1073741824"

// `window_size` is roughly how much of each copy is read at a time.
pub data Sizes { block_size: BlockSize, window_size: BlockSize = 1 << 20 }

// `checksums` has the hash of the majority's bytes in each span that has one, by the span's start.
pub data Comparison { ledger: Ledger, evidence: Evidence, checksums: Map<Int, Sha256> }

// Some consecutive blocks of one copy. `bad_blocks` has the positions of those that didn't read.
type Window { bytes: List<u8> = [], bad_blocks: Set<Int> = Set() }

// `lengths` has each copy's length. `read(voter, at, edit buffer)` fills the buffer from a copy, or
// returns false if it can't.
pub fn compare<E: Copy>(
  lengths: [Int],
  sizes: Sizes,
  read: concurrent fn(Size, Int, edit [u8]) -> Bool fails E,
) -> Comparison {
  require every length in lengths { length >= 0 }
  claim if succeeds { result.ledger.size == (lengths.max() else 0) }

  block_size = sizes.block_size
  window_size = Int(sizes.window_size).round_up(block_size)
  shared_length = second_longest(lengths)
  var ledger = Ledger.new(), evidence = Evidence.new(lengths.size)
  var checksums = Map<Int, Sha256>()
  var windows = List.filled(lengths.size, Window {})
  while ledger.size < shared_length {
    start = ledger.size
    end = start + min(window_size, shared_length - start)

    // The copies are on different disks, which can all be busy at once.
    tasks.each(edit windows, (voter, window) => {
      size = max(min(end, lengths[voter]) - start, 0)
      window.load(size, block_size, (at, buffer) => read(voter, start + at, edit buffer))
    })

    while ledger.size < end {
      at = ledger.size
      stop = next_boundary(at, end, block_size, lengths)
      readings = windows.map(window => window.reading(at - start, stop - start, block_size))
      cast = votes.cast(readings)
      evidence.add(at / block_size, readings, cast)
      ledger.record(stop, cast)
      if votes.majority(cast) is some(:version(first)) and readings[first] is :bytes(agreed) {
        span = ledger.spans.last() else panic("one was just recorded")
        checksums.get_or_insert(span.start, Sha256.new()).add(agreed)
      }
    }
  }

  // This tail isn't read, which also keeps a length that's corrupt from stalling the survey.
  if lengths.max() is some(longest) and longest > shared_length {
    tail = lengths.map(
      length => votes.Vote.absent(if length == longest { :unchecked } else { :past_end })
    )
    ledger.record(longest, tail)
  }

  Comparison { ledger, evidence, checksums }
}

fn second_longest(lengths: [Int]) -> Int {
  if lengths.size < 2 { 0 } else { lengths.sorted()[lengths.size - 2] }
}

// A block is split where a copy ends, so that the copy still votes on the part that it has.
fn next_boundary(at: Int, end: Int, block_size: BlockSize, lengths: [Int]) -> Int {
  require 0 <= at < end
  claim at < result <= end
  claim result - at <= block_size - at % block_size
  claim every length in lengths { length <= at or length >= result }

  var stop = at + min(block_size - at % block_size, end - at)
  for length in lengths {
    if at < length < stop { stop = length }
  }

  stop
}

fn Window.load<E>(
  edit self,
  size: Int,
  block_size: BlockSize,
  read: fn(Int, edit [u8]) -> Bool fails E,
) {
  @bytes.truncate(size)
  @bytes.grow_to(size, 0)
  @bad_blocks.clear()
  if size == 0 or read(0, edit @bytes) { return }

  // One bad sector fails the whole read, but it should only cost the copy its vote on that block.
  for at in 0..size by block_size {
    if not read(at, edit @bytes[at..min(at + block_size, size)]) {
      @bad_blocks.add(at / block_size)
    }
  }
}

// The range lies within one block, and the copy has either all of it or none.
fn Window.reading(self, start: Int, end: Int, block_size: BlockSize) -> Reading {
  if start >= @bytes.size { return :absent(:past_end) }
  if @bad_blocks.has(start / block_size) { return :absent(:unreadable) }
  :bytes(@bytes[start..end])
}
