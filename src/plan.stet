// Reads a recipe back, and checks all of it before a rebuild acts on any.
import codec
import json
import sha256
import ./recipe_file { Line, exact_path }
import ./window { BlockSize }

pub table Flaw  | message: Str {
  malformed     | "it's malformed"
  unsafe_path   | "its path is absolute, or has a part that isn't a name"
  repeated_file | "it repeats a file"
  bad_cover     | "its ranges don't cover the file exactly once"
  no_majority   | "a source's group isn't a majority of at least two"
}

pub data BadLine { number: Int, flaw: Flaw }

// `suppliers` has the replicas to try, from the source on. An unsettled range has none.
pub data Range { start: Int, end: Int, sha256: List<u8> = [], suppliers: List<Size> = [] }

pub fn Range.is_settled(self) -> Bool { not @suppliers.is_empty() }

// No other module can make one, so these claims hold for each file that's rebuilt.
pub type Wanted {
  pub readonly path: Text,
  pub readonly size: Int,
  pub readonly is_settled: Bool,
  pub readonly ranges: List<Range>,
}
  claim stays_below(@path)
  claim are_end_to_end(@ranges, @size)

// An absolute path's first part is empty.
spec fn stays_below(path: [u8]) -> Bool {
  every name in path.parts('/') { name.size > 0 and name != ".." }
}

spec fn are_end_to_end(ranges: [Range], size: Int) -> Bool {
  (ranges.last()?.end else 0) == size and every index, range in ranges {
    range.start == (ranges.get(index - 1)?.end else 0) and 0 <= range.start < range.end <= size
  }
}

pub type GapReason = unlisted | folder_link | special_file
pub type Entry = file(Wanted) | gap(path: Text, GapReason)
pub data Recorded { name: Text, path: Text }

// `sha256` is that of the recipe itself.
pub data Plan {
  sha256: [u8; 32],
  block_size: BlockSize,
  replicas: List<Recorded>,
  entries: List<Entry>,
}

// Returns none if the recipe has no file.
pub fn Plan.read(recipe: [u8]) -> Plan? {
  if recipe.is_empty() { return none }
  lines = (recipe.strip_suffix("\n") else recipe).split('\n').list()
  (block_size, replicas) = read_header(lines[0]) catch flaw { fail BadLine { number: 1, flaw } }

  var entries = List<Entry>(), paths = Set<Text>()
  for number in 2..=lines.size {
    entry = read_entry(lines[number - 1], replicas) catch flaw { fail BadLine { number, flaw } }
    if entry is :file(file) {
      if paths.has(file.path) { fail BadLine { number, flaw: :repeated_file } }
      paths.add(file.path)
    }

    entries.push(entry)
  }

  if paths.is_empty() { return none }
  Plan { sha256: sha256.sha256(recipe), block_size, replicas, entries }
}

fn decode(line: [u8]) -> Line {
  json.decode<Line>(line) catch _ { fail Flaw.malformed }
}

fn read_header(line: [u8]) -> (BlockSize, List<Recorded>) {
  :survey(header) = decode(line) else fail Flaw.malformed
  var replicas = List<Recorded>()
  for entry in header.replicas {
    path = exact_path(entry.path, entry.path_hex) else fail Flaw.malformed
    if path.is_empty() or path.has('\0') or replicas.any(other => other.name == entry.name) {
      fail Flaw.malformed
    }

    replicas.push(Recorded { name: entry.name, path })
  }

  (BlockSize.of(header.block_size) else fail Flaw.malformed, replicas)
}

fn read_entry(line: [u8], replicas: [Recorded]) -> Entry {
  match decode(line) {
    :survey(_) => fail Flaw.malformed
    :file(file) => :file(read_file(file, replicas))
    :gap(gap) => {
      is_top = gap.path.is_empty() and gap.path_hex is none
      path = if is_top { "" } else { read_path(gap.path, gap.path_hex) }
      :gap(path, GapReason.from_name(gap.reason) else fail Flaw.malformed)
    }
  }
}

fn read_path(shown: Str, path_hex: Str?) -> Text {
  path = exact_path(shown, path_hex) else fail Flaw.malformed
  if not (only_goes_down(path) and only_goes_down(shown)) { fail Flaw.unsafe_path }
  path
}

fn only_goes_down(path: [u8]) -> Bool {
  claim if result { stays_below(path) }

  path.split('/').all(name => name != "" and name != "." and name != ".." and not name.has(0))
}

fn read_file(file: recipe_file.File, replicas: [Recorded]) -> Wanted {
  path = read_path(file.path, file.path_hex)
  if file.size < 0 { fail Flaw.malformed }

  var ranges = List<Range>(), covered = 0
  for range in file.ranges {
    invariant are_end_to_end(ranges, covered)

    if range.offset != covered or not (0 < range.length <= file.size - covered) {
      fail Flaw.bad_cover
    }

    ranges.push(read_range(range, replicas))
    covered += range.length
  }

  if covered != file.size { fail Flaw.bad_cover }

  // Only an empty file is unsettled without a range to show for it.
  if file.size > 0 and file.settled != file.ranges.all(range => range.source is not none) {
    fail Flaw.malformed
  }

  Wanted { path, size: file.size, is_settled: file.settled, ranges }
}

fn read_range(range: recipe_file.Range, replicas: [Recorded]) -> Range {
  claim if succeeds {
    result.start == range.offset and result.end == range.offset + range.length
  }

  claim if succeeds and not result.suppliers.is_empty() {
    range.source is some(name) and any agreeing in range.versions {
      agreeing.has(name)
        and agreeing.size >= 2
        and 2 * agreeing.size > range.versions.sum(version => version.size)
    }
  }

  check_voters(range.versions, replicas)
  if (range.source is none) == (range.unsettled is none) { fail Flaw.malformed }
  (start, end) = (range.offset, range.offset + range.length)
  source = range.source else return Range { start, end }

  digest = codec.from_hex(range.sha256 else fail Flaw.malformed) else fail Flaw.malformed
  if digest.size != 32 { fail Flaw.malformed }

  group = range.versions.first_where(version => version.has(source)) else fail Flaw.no_majority
  votes = range.versions.sum(version => version.size)
  if group.size < max(2, votes / 2 + 1) { fail Flaw.no_majority }

  var suppliers: List<Size> = [position_of(source, replicas)]
  for name in group { suppliers.push_unique(position_of(name, replicas)) }
  Range { start, end, sha256: digest, suppliers }
}

// A name that's repeated or made up could pass for a majority.
fn check_voters(versions: [List<Text>], replicas: [Recorded]) {
  var voters = List<Size>()
  for version in versions {
    for name in version {
      voter = position_of(name, replicas)
      if voters.has(voter) { fail Flaw.malformed }
      voters.push(voter)
    }
  }
}

fn position_of(name: Str, replicas: [Recorded]) -> Size {
  replicas.find_where(replica => replica.name == name) else fail Flaw.malformed
}
