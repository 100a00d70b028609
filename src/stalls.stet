// Decides when to stop waiting for one replica's disk.
import io
import ./timed_read { read_in_time }

const max_in_copy = 3
const max_in_replica = 10

pub type GivenUp = this_copy | whole_replica

// Counts the reads in a row that ran out of time, in the copy at hand and across files.
pub type Stalls { in_copy: Int = 0, in_replica: Int = 0 }

pub fn Stalls.new() -> Stalls { Stalls {} }

pub fn Stalls.start_copy(edit self) { @in_copy = 0 }

pub fn Stalls.has_given_up(self) -> Bool {
  claim result == (@in_copy >= 3 or @in_replica >= 10)

  @in_copy >= max_in_copy or @in_replica >= max_in_replica
}

// What was given up on while the copy at hand was read.
pub fn Stalls.newly_given_up(self) -> GivenUp? {
  if @in_copy == 0 or not @has_given_up() { return none }
  if @in_replica >= max_in_replica { :whole_replica } else { :this_copy }
}

// Returns none if the read runs out of time, or if the copy has been given up on.
pub fn Stalls.read(edit self, file: io.File, at: Int, size: Size) -> List<u8>? {
  claim before read_in_time(_, _, _) { not (old self).has_given_up() }
  claim if read_in_time returned none {
    @in_copy == old @in_copy + 1 and @in_replica == old @in_replica + 1
  } else if succeeds and result is some(bytes) and not bytes.is_empty() {
    @in_copy == 0 and @in_replica == 0
  } else {
    self == old self
  }

  if @has_given_up() { return none }

  piece = read_in_time(file, at, size) else {
    @in_copy += 1
    @in_replica += 1
    return none
  }

  if not piece.is_empty() { self = Stalls.new() }
  piece
}
