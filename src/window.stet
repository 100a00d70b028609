// Holds some consecutive blocks of one copy.
import io
import ./replicas { is_disk_fault }
import ./stalls { Stalls }
import ./timed_read { has_read_well }
import ./voters { Voter }
import ./votes { Reading }

// A block of every copy is in memory at once.
pub type BlockSize = Int where 1 <= it <= 1 << 30, "has to be from 1 to 1073741824"

const max_read_size = 1 << 20  // A huge block mustn't run out of time on a disk that's just slow.

// `bad_blocks` has the positions of those that didn't read, counting from `start`. `failure` is one
// that has to stop the command. It's kept here since a proof can't follow tasks that may fail.
pub type Window {
  pub readonly stalls: Stalls,
  pub readonly start: Int = 0,
  pub readonly bytes: List<u8> = [],
  pub readonly bad_blocks: Set<Int> = Set(),
  pub readonly failure: io.Error? = none,
}

pub fn Window.new(stalls: Stalls) -> Window { Window { stalls } }

// Whether each byte outside the bad blocks is the one that `contents` has at that offset.
pub spec fn Window.shows(self, contents: [u8], block_size: BlockSize) -> Bool {
  every at, byte in @bytes {
    @bad_blocks.has(at / block_size) or contents.get(@start + at) == byte
  }
}

// Reads as much of the range as the copy has.
pub fn Window.load(edit self, voter: Voter, start: Int, end: Int, block_size: BlockSize) {
  require start >= 0
  claim @start == start and @bytes.size == max(min(end, voter.metadata.size) - start, 0)
  claim every contents: List<u8> {
    if voter.holds(contents) { @shows(contents, block_size) }
  }

  claim every contents: List<u8> {
    if voter.holds(contents)
        and voter.reads_well()
        and @failure is none
        and not (old @stalls).has_given_up() {
      @bad_blocks.is_empty() and not @stalls.has_given_up()
    }
  }

  size = max(min(end, voter.metadata.size) - start, 0)
  @move_to(start, size)
  if size == 0 or (voter.file is some(file) and @fill(file, 0, size)) { return }

  // One bad sector fails the whole read, but it should only cost the copy its vote on that block.
  for block in 0..size.ceil_div(block_size) {
    invariant every contents: List<u8> {
      if voter.holds(contents) {
        every at, byte in @bytes {
          at >= block * block_size
            or @bad_blocks.has(at / block_size)
            or contents.get(start + at) == byte
        }
      }
    }

    at = block * block_size
    is_read = voter.file is some(file) and @fill(file, at, min(at + block_size, size))
    if not is_read { @bad_blocks.add(block) }
  }
}

// For bytes that are no use unless all of them read. Returns false as soon as a block has failed by
// itself, which spares a dying disk.
pub fn Window.load_whole(
  edit self,
  file: io.File,
  start: Int,
  end: Int,
  block_size: BlockSize,
) -> Bool {
  require 0 <= start < end
  claim @bytes.size == end - start

  size = end - start
  @move_to(start, size)
  if size > block_size and @fill(file, 0, size) { return true }
  for at in 0..size by block_size {
    if not @fill(file, at, min(at + block_size, size)) { return false }
  }

  true
}

fn Window.move_to(edit self, start: Int, size: Size) {
  @start = start
  @bytes.truncate(size)
  @bytes.grow_to(size, 0)
  @bad_blocks.clear()
  @failure = none
}

// Returns false unless all of `@bytes[from..to]` was read.
fn Window.fill(edit self, file: io.File, from: Int, to: Int) -> Bool {
  require @start >= 0, 0 <= from < to <= @bytes.size
  claim @start == old @start
    and @bytes.size == (old @bytes).size
    and identical(@bad_blocks, old @bad_blocks)
  claim every at in 0..from { @bytes[at] == (old @bytes)[at] }
  claim every contents: List<u8> {
    if result and io.holds(file.name, contents) {
      every at in from..to { contents.get(@start + at) == @bytes[at] }
    }
  }

  claim every contents: List<u8> {
    if io.holds(file.name, contents)
        and has_read_well(file)
        and @start + to <= contents.size
        and @failure is none
        and not (old @stalls).has_given_up() {
      result and not @stalls.has_given_up()
    }
  }

  if @failure is not none { return false }

  var done = from
  while done < to {
    size = min(to - done, max_read_size)
    answer = @stalls.read(file, @start + done, size) catch e {
      if not is_disk_fault(e) { @failure = e }
      return false
    }

    piece = answer else return false
    if piece.size != size { return false }
    @bytes[done..done + size].copy_from(piece)
    done += size
  }

  true
}

// The range lies within one block, and the copy has either all of it or none.
pub fn Window.reading(self, start: Int, end: Int, block_size: BlockSize) -> Reading {
  claim (result is :absent(:past_end)) == (start - @start >= @bytes.size)
  claim result is not :absent(:unchecked)
  claim if result is :absent(:unreadable) { not @bad_blocks.is_empty() }
  claim every contents: List<u8> {
    if result is :bytes(held)
        and @shows(contents, block_size)
        and 0 <= @start <= start < end
        and (start - @start) % block_size + (end - start) <= block_size {
      end <= contents.size and held == contents[start..end]
    }
  }

  from = start - @start
  if from >= @bytes.size { return :absent(:past_end) }
  if @bad_blocks.has(from / block_size) { return :absent(:unreadable) }
  prove every at in from..end - @start {
    if from >= 0 and from % block_size + (end - start) <= block_size {
      at / block_size == from / block_size
    }
  }

  :bytes(@bytes[from..end - @start])
}
