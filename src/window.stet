// Holds some consecutive blocks of one copy.
import io
import ./replicas { is_disk_fault }
import ./voters { Voter }
import ./votes { Reading }

// A block of every copy is in memory at once.
pub type BlockSize = Int where 1 <= it <= 1 << 30, "has to be from 1 to 1073741824"

// `bad_blocks` has the positions of those that didn't read, counting from `start`. `failure` is one
// that has to stop the survey. It's kept here since a proof can't follow tasks that may fail.
pub type Window {
  start: Int = 0,
  bytes: List<u8> = [],
  bad_blocks: Set<Int> = Set(),
  pub readonly failure: io.Error? = none,
}

pub fn Window.new() -> Window { Window {} }

// Reads as much of the range as the copy has.
pub fn Window.load(edit self, voter: Voter, start: Int, end: Int, block_size: BlockSize) {
  size = max(min(end, voter.metadata.size) - start, 0)
  @start = start
  @bytes.truncate(size)
  @bytes.grow_to(size, 0)
  @bad_blocks.clear()
  if size == 0 or @fill(voter, 0, size) { return }

  // One bad sector fails the whole read, but it should only cost the copy its vote on that block.
  for block in 0..size.ceil_div(block_size) {
    at = block * block_size
    if not @fill(voter, at, min(at + block_size, size)) { @bad_blocks.add(block) }
  }
}

// Returns false unless all of `@bytes[from..to]` was read.
fn Window.fill(edit self, voter: Voter, from: Int, to: Int) -> Bool {
  if @failure is not none { return false }

  file = voter.file else return false
  count = file.read_at(@start + from, edit @bytes[from..to]) catch e {
    if not is_disk_fault(e) { @failure = e }
    return false
  }

  count == to - from
}

// The range lies within one block, and the copy has either all of it or none.
pub fn Window.reading(self, start: Int, end: Int, block_size: BlockSize) -> Reading {
  from = start - @start
  if from >= @bytes.size { return :absent(:past_end) }
  if @bad_blocks.has(from / block_size) { return :absent(:unreadable) }
  :bytes(@bytes[from..end - @start])
}
