// Reads a file's ranges from the replicas, each from the first copy that still has it.
import file_details
import io
import sha256 { Sha256, sha256_of }
import system { FileTime }
import unix { Metadata }
import ./plan { Range, Wanted }
import ./replicas { Replica, stop_unless_disk_fault }
import ./stalls { GivenUp, Stalls }
import ./window { BlockSize, Window }

// What came of reading one file. `obtained` has an item for each range, and `failed` and `given_up`
// for each replica. `modified` is the oldest time of the copies that gave a range.
pub data Haul {
  obtained: List<Bool> = [],
  modified: FileTime? = none,
  failed: List<Bool>,
  given_up: List<GivenUp?> = [],
}

pub fn Haul.is_empty(self) -> Bool { not @obtained.has(true) }

pub spec fn Haul.is_true_of(self, ranges: [Range], is_drafted: Bool) -> Bool {
  @obtained.size == ranges.size and every index, range in ranges {
    if @obtained[index] { was_given(range, is_drafted) }
  }
}

pub spec fn was_given(range: Range, is_drafted: Bool) -> Bool {
  any Supply.transfer(_, wanted, _, draft) returned is_given {
    is_given and wanted == range and (draft is not none) == is_drafted
  }
}

data OpenCopy { replica: Size, metadata: Metadata, file: io.File }

// `window_size` is how much is read at a time.
pub type Supply {
  pub readonly replicas: List<Replica>,
  stalls: List<Stalls>,
  block_size: BlockSize,
  window_size: BlockSize = 1 << 20,
}

pub fn Supply.new(replicas: [Replica], block_size: BlockSize) -> Supply {
  Supply { replicas, stalls: replicas.map(_ => Stalls.new()), block_size }
}

// Writes each range that's obtained at its offset in `draft`, if there is one, and leaves nothing
// in the others. A copy isn't opened until it's needed.
pub fn Supply.fetch(edit self, file: Wanted, draft: read io.File?) -> Haul {
  claim if succeeds { result.is_true_of(file.ranges, draft is not none) }

  for edit row in @stalls { row.start_copy() }

  var haul = Haul { failed: List.filled(@replicas.size, false) }, copies = Map<Size, OpenCopy?>()
  for index, range in file.ranges {
    invariant haul.is_true_of(file.ranges[..index], draft is not none)

    is_obtained = @obtain(file.path, range, draft, edit copies, edit haul)
    haul.obtained.push(is_obtained)
  }

  haul.given_up = @stalls.map(row => row.newly_given_up())
  haul
}

fn Supply.obtain(
  edit self,
  path: Str,
  range: Range,
  draft: read io.File?,
  edit copies: Map<Size, OpenCopy?>,
  edit haul: Haul,
) -> Bool {
  claim haul.obtained == old haul.obtained
  claim if succeeds and result { was_given(range, draft is not none) }

  // Nothing spoils a range once a copy has given it.
  claim before Supply.transfer(_, wanted, _, _) {
    wanted == range and not Supply.transfer returned true
  }

  claim before io.File.resize(_, size) { size == range.start and not Supply.transfer returned true }

  for replica in range.suppliers {
    if not copies.has(replica) { copies[replica] = @open(replica, path) }
    if copies.get(replica) is some(some(held)) and @transfer(range, held, draft) {
      modified = held.metadata.modified
      haul.modified = min(haul.modified else modified, modified)
      return true
    }

    haul.failed[replica] = true
    if draft is some(file) and file.size() > range.start { file.resize(range.start) }
  }

  false
}

fn Supply.open(self, replica: Size, path: Str) -> OpenCopy? {
  // An open has no time limit.
  if @stalls[replica].has_given_up() { return none }

  {
    @replicas[replica].check_top()
    file = file_details.open_regular_file(@replicas[replica].locate(path))
    some(OpenCopy { replica, metadata: file_details.metadata_of(file), file })
  } catch e {
    stop_unless_disk_fault(e)
    none
  }
}

// Returns whether the copy gave the range. It's read just once, so the bytes that are hashed are
// the ones that are written, however it changes.
fn Supply.transfer(edit self, range: Range, from: OpenCopy, draft: read io.File?) -> Bool {
  claim never uses files except [Stalls.read, io.File.write_at]
  claim before io.File.write_at(_, offset, bytes) {
    range.start <= offset <= range.end - bytes.size
  }

  claim every contents: List<u8> {
    if succeeds
        and result
        and draft is not none
        and 0 <= range.start < range.end
        and has_every_write(contents) {
      range.end <= contents.size and sha256_of(contents[range.start..range.end]) == range.sha256
    }
  }

  if from.metadata.size < range.end or @stalls[from.replica].has_given_up() { return false }

  var window = Window.new(@stalls[from.replica]), hash = Sha256.new(), at = range.start
  while at < range.end {
    invariant at >= range.start and (at == range.start or at <= range.end)
    invariant if at == range.start { hash.has_input([]) }
    invariant every contents: List<u8> {
      if draft is not none and 0 <= range.start < at and has_every_write(contents) {
        at <= contents.size and hash.has_input(contents[range.start..at])
      }
    }

    end = at + min(range.end - at, @window_size)
    is_read = window.load_whole(from.file, at, end, @block_size)
    @stalls[from.replica] = window.stalls
    if window.failure is some(failure) { fail failure }
    if not is_read { return false }

    hash.add(window.bytes)
    if draft is some(file) { file.write_at(at, window.bytes) }
    at = end
  }

  hash.digest()[..] == range.sha256
}

spec fn has_every_write(contents: [u8]) -> Bool {
  every io.File.write_at(_, at, bytes) returned _ {
    0 <= at <= contents.size - bytes.size and contents[at..at + bytes.size] == bytes
  }
}
