// Keeps the copies of one file that may vote. This is the only way to gather them.
import io
import unix { Metadata }
import ./timed_read { has_read_well }

// `replica` is a position on the command line. A copy that can't be used has no `file`, but
// its length still counts, or two truncated copies could pass for the whole.
pub data Voter { replica: Size, metadata: Metadata, file: io.File? }

// Whether `contents` has the copy's length, and agrees with every read of it so far. A proof can't
// know that a file stays as it is, so this is the condition of each claim about a copy's bytes.
pub spec fn Voter.holds(self, contents: [u8]) -> Bool {
  contents.size == @metadata.size and if @file is some(file) { io.holds(file.name, contents) }
}

// For claims: all the bytes of one copy, and its position among the voters.
pub data Contents { voter: Size, bytes: List<u8> }

pub spec fn Contents.is_held_in(self, voters: [Voter]) -> Bool {
  @voter < voters.size and voters[@voter].holds(@bytes)
}

pub spec fn all_hold(voters: [Voter], copies: [List<u8>]) -> Bool {
  copies.size == voters.size and every index, voter in voters { voter.holds(copies[index]) }
}

pub spec fn Voter.reads_well(self) -> Bool { @file is some(file) and has_read_well(file) }

pub type Voters { pub readonly all: List<Voter> = [] }
  // Links to one file cast one vote.
  claim every i in 0..@all.size, j in 0..i { not is_same_inode(@all[i].metadata, @all[j].metadata) }

spec fn is_same_inode(a: Metadata, b: Metadata) -> Bool {
  a.device == b.device and a.inode == b.inode
}

pub fn Voters.new() -> Voters { Voters {} }

// Adds the copy unless its file already has a vote. If it has, this returns the replica with it.
pub fn Voters.admit(edit self, take voter: Voter) -> Size? {
  claim (result is none)
    == every other in old @all { not is_same_inode(other.metadata, (old voter).metadata) }
  claim @all.size == (old @all).size + if result is none { 1 } else { 0 }

  if @all.first_where(other => other.metadata.is_same_file(voter.metadata)) is some(first) {
    return first.replica
  }

  @all.push(voter)
  none
}

// Makes all of a copy's votes absent.
pub fn Voters.withdraw(edit self, voter: Size) {
  require voter < @all.size

  @all[voter].file = none
}
