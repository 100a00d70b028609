// Reads the copies of one file side by side, and takes a vote on each block.
import tasks
import ./blanks { Blanks }
import ./diagnosis { Evidence }
import ./poll { Poll }
import ./stalls { Stalls }
import ./voters { Contents, Voter }
import ./votes { Reading }
import ./window { BlockSize, Window }

// `window_size` is roughly how much of each copy is read at a time.
pub data Sizes { block_size: BlockSize, window_size: BlockSize = 1 << 20 }

pub data Comparison { poll: Poll, evidence: Evidence, blanks: Blanks }

// It reaches the end of the longest copy, and has evidence on every copy.
pub spec fn Comparison.fits(self, voters: [Voter]) -> Bool {
  @poll.ledger.size == (voters.map(voter => voter.metadata.size).max() else 0)
    and @evidence.copy_count() == voters.size
}

// `stalls` has an item for each replica.
pub fn compare(voters: [Voter], sizes: Sizes, edit stalls: [Stalls]) -> Comparison {
  require every voter in voters { voter.metadata.size >= 0 and voter.replica < stalls.size }
  claim if succeeds { result.fits(voters) }
  claim never uses files except [files.read]
  claim never uses files except [Stalls.read]
  claim if succeeds { is_fair(result.poll, voters) }

  // No copy is called unreadable without cause.
  claim every held: Contents {
    if succeeds and held.is_held_in(voters) and result.poll.has_unreadable(held.voter) {
      may_be_unreadable(voters[held.voter], old stalls)
    }
  }

  lengths = voters.map(voter => voter.metadata.size)
  block_size = sizes.block_size
  window_size = Int(sizes.window_size).round_up(block_size)
  shared_length = second_longest(lengths)
  var poll = Poll.new(), evidence = Evidence.new(lengths.size), blanks = Blanks.new()
  var windows = voters.map(voter => Window.new(stalls[voter.replica]))
  while poll.ledger.size < shared_length {
    invariant windows.size == voters.size and 0 <= poll.ledger.size <= shared_length
    invariant is_fair(poll, voters)
    invariant every held: Contents {
      if held.is_held_in(voters) and not may_be_unreadable(voters[held.voter], stalls) {
        not poll.has_unreadable(held.voter) and not windows[held.voter].stalls.has_given_up()
      }
    }

    start = poll.ledger.size
    end = start + min(window_size, shared_length - start)
    load_all(edit windows, voters, start, end, block_size)
    vote_on_blocks(edit poll, edit evidence, edit blanks, windows, end, block_size, lengths)
  }

  for index, voter in voters { stalls[voter.replica] = windows[index].stalls }

  // This tail isn't read, which also keeps a length that's corrupt from stalling the survey.
  if lengths.max() is some(longest) and longest > shared_length {
    tail =
      lengths.map(length => Reading.absent(if length == longest { :unchecked } else { :past_end }))
    poll.add(longest, tail, votes.cast(tail))
  }

  Comparison { poll, evidence, blanks }
}

// The votes and checksums are true to the copies.
pub spec fn is_fair(poll: Poll, voters: [Voter]) -> Bool {
  poll.fits(voters.map(voter => voter.metadata.size)) and every ours: Contents, theirs: Contents {
    if ours.is_held_in(voters) and theirs.is_held_in(voters) { poll.is_true_to(ours, theirs) }
  }
}

// `stalls` is as it was before the copy was read.
spec fn may_be_unreadable(voter: Voter, stalls: [Stalls]) -> Bool {
  not voter.reads_well() or (stalls.get(voter.replica) is some(row) and row.has_given_up())
}

fn load_all(edit windows: [Window], voters: [Voter], start: Int, end: Int, block_size: BlockSize) {
  require windows.size == voters.size, start >= 0

  // These are one claim because, past the tasks, a caller can only use one that's about reads.
  claim if succeeds {
    are_loaded(windows, start, end, voters.map(voter => voter.metadata.size))
      and every held: Contents {
        if held.is_held_in(voters) { is_shown(held, windows, block_size) }
      }
  }

  claim every held: Contents {
    if succeeds
        and held.is_held_in(voters)
        and voters[held.voter].reads_well()
        and not (old windows)[held.voter].stalls.has_given_up() {
      windows[held.voter].bad_blocks.is_empty() and not windows[held.voter].stalls.has_given_up()
    }
  }

  // The copies are on different disks, which can all be busy at once.
  tasks.each(edit windows, (voter, window) => window.load(voters[voter], start, end, block_size))
  prove every voter, window in windows {
    window.start == start
      and window.bytes.size == max(min(end, voters[voter].metadata.size) - start, 0)
  }

  prove every voter, window in windows {
    every contents: List<u8> {
      if voters[voter].holds(contents)
          and voters[voter].reads_well()
          and window.failure is none
          and not (old windows)[voter].stalls.has_given_up() {
        window.bad_blocks.is_empty() and not window.stalls.has_given_up()
      }
    }
  }

  for window in windows {
    if window.failure is some(failure) { fail failure }
  }
}

// Each window has as much of the range as its copy does.
spec fn are_loaded(windows: [Window], start: Int, end: Int, lengths: [Int]) -> Bool {
  windows.size == lengths.size and every voter, window in windows {
    window.start == start and window.bytes.size == max(min(end, lengths[voter]) - start, 0)
  }
}

spec fn is_shown(held: Contents, windows: [Window], block_size: BlockSize) -> Bool {
  held.voter < windows.size and windows[held.voter].shows(held.bytes, block_size)
}

// The windows start where the poll has got to, and go up to `end`.
fn vote_on_blocks(
  edit poll: Poll,
  edit evidence: Evidence,
  edit blanks: Blanks,
  windows: [Window],
  end: Int,
  block_size: BlockSize,
  lengths: [Int],
) {
  require 0 <= poll.ledger.size < end, poll.ledger.size % block_size == 0
  claim poll.ledger.size == end and evidence.copy_count() == (old evidence).copy_count()
  claim if (old poll).fits(lengths) and are_loaded(windows, old poll.ledger.size, end, lengths) {
    poll.fits(lengths)
  }

  claim every ours: Contents, theirs: Contents {
    if (old poll).is_true_to(ours, theirs)
        and are_loaded(windows, old poll.ledger.size, end, lengths)
        and is_shown(ours, windows, block_size)
        and is_shown(theirs, windows, block_size) {
      poll.is_true_to(ours, theirs)
    }
  }

  claim every voter, window in windows {
    if window.bad_blocks.is_empty() and poll.has_unreadable(voter) {
      (old poll).has_unreadable(voter)
    }
  }

  spec start = poll.ledger.size
  while poll.ledger.size < end {
    at = poll.ledger.size
    stop = next_boundary(at, end, block_size, lengths)
    prove (at - start) % block_size == at % block_size
    readings = windows.map(window => window.reading(at, stop, block_size))
    cast = votes.cast(readings)
    evidence.add(at / block_size, readings, cast)
    poll.add(stop, readings, cast)
    blanks.add(poll.ledger.spans.last() else panic("one was just recorded"), readings)
  }
}

fn second_longest(lengths: [Int]) -> Int {
  claim result >= 0 and (result == 0 or lengths.has(result))
  claim every a in 0..lengths.size, b in 0..a { min(lengths[a], lengths[b]) <= result }

  var longest = 0, second = 0
  for length in lengths {
    invariant second == 0 or lengths.has(second), longest == 0 or lengths.has(longest)

    second = max(second, min(longest, length))
    longest = max(longest, length)
  }

  second
}

// A block is split where a copy ends, so that the copy still votes on the part that it has.
fn next_boundary(at: Int, end: Int, block_size: BlockSize, lengths: [Int]) -> Int {
  require 0 <= at < end
  claim at < result <= end
  claim result - at <= block_size - at % block_size
  claim every length in lengths { length <= at or length >= result }

  var stop = at + min(block_size - at % block_size, end - at)
  for length in lengths {
    if at < length < stop { stop = length }
  }

  stop
}
