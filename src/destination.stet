// Puts new files below one folder. It follows no link there, and replaces nothing.
import codec
import file_changes
import file_details
import io
import sha256 { Sha256 }
import system { FileTime }
import ./plan { Plan, Range, Wanted }
import ./replicas { stop_unless_disk_fault }

const max_file_size = 1 << 62  // `resize` takes no more, and a corrupt inode can claim any length.
const tag_size = 16            // This many random bytes end a draft's name.

// `folders` has all that the recipe's files may go in, with "" for the top. `turn` only keeps out
// rebuilds that have the same top, so others may have drafts in those folders too.
pub type Destination { top: io.Folder, turn: io.Lock, folders: List<Text>, draft_prefix: Text }
  claim @draft_prefix.bytes.strip_prefix(".three-copies-") is some(hash) and is_hex(hash, 64)

// No other draft ever has its path, and its file is locked to show that it's no leftover.
pub type Draft { pub readonly file: io.File, path: Text }

// Copies the ranges that are marked in `obtained`. `target` may be on another disk.
pub fn Draft.copy_ranges(self, file: Wanted, obtained: [Bool], target: io.File) {
  for index, range in file.ranges {
    if not obtained[index] { continue }

    var at = range.start
    @file.read_with(range.start, range.end - range.start, piece => {
      target.write_at(at, piece)
      at += piece.size
    })
  }
}

// Opens FOLDER and any FOLDER2, and makes them if they're missing.
pub fn open_destinations(
  path: Path,
  salvage_path: Path?,
  plan: Plan,
) -> (Destination, Destination?) {
  top = io.Folder.open_or_create(path)
  salvage_top =
    io.Folder.open_or_create(salvage_path else return (Destination.new(top, plan), none))

  // Every run takes its turns in the same order, so that no two can wait for each other.
  if rank_of(top) < rank_of(salvage_top) {
    folder = Destination.new(top, plan)
    (folder, Destination.new(salvage_top, plan))
  } else {
    salvage_folder = Destination.new(salvage_top, plan)
    (Destination.new(top, plan), salvage_folder)
  }
}

fn rank_of(folder: io.Folder) -> (Int, Int) {
  metadata = file_details.metadata_of(folder)
  (metadata.device, metadata.inode)
}

// Waits for its turn, and clears away any draft that a killed run left.
fn Destination.new(take top: io.Folder, plan: Plan) -> Destination {
  turn = top.lock()

  // No file in a recipe can be named after that recipe's hash. It could have the name of one of
  // `io.save`'s drafts, and a save would then remove it.
  draft_prefix = ".three-copies-{codec.hex(plan.sha256)}"
  destination = Destination { top, turn, folders: folders_in(plan), draft_prefix }
  for folder in destination.folders { destination.remove_leftovers(folder) }
  destination
}

fn folders_in(plan: Plan) -> List<Text> {
  var folders = Set<Text>()
  for entry in plan.entries {
    if entry is :file(file) { folders.extend(folders_above(file.path)) }
  }

  folders.keys()
}

fn folders_above(path: Str) -> List<Text> {
  var folders: List<Text> = [""]
  for at, byte in path.bytes {
    if byte == '/' { folders.push(path[..at]) }
  }

  folders
}

expect folders_above("a/bc/d") == ["", "a", "a/bc"]

fn Destination.draft_in(self, folder: Str, tag: Str) -> Text {
  if folder.is_empty() { "{@draft_prefix}{tag}" } else { "{folder}/{@draft_prefix}{tag}" }
}

// A draft's name ends in 32 hex digits. Earlier versions gave it none.
spec fn is_draft_tag(tag: [u8]) -> Bool { tag.size == 0 or is_hex(tag, 32) }

spec fn is_hex(text: [u8], size: Int) -> Bool {
  text.size == size and every byte in text { byte is '0'..='9' | 'a'..='f' | 'A'..='F' }
}

fn Destination.remove_draft(self, folder: Str, tag: Str) {
  proved require is_draft_tag(tag)
  claim never uses files except [io.Folder.remove]
  claim before io.Folder.remove(_, removed, _) {
    is_draft_tag(tag)
      and (removed == "{@draft_prefix}{tag}" or removed == "{folder}/{@draft_prefix}{tag}")
  }

  @top.remove(@draft_in(folder, tag), durable: false)
}

fn Destination.remove_leftovers(self, folder: Str) {
  names = @top.list_names(folder) catch e {
    if e.reason is :missing | :not_folder | :link | :denied | :invalid { return }
    fail e
  }

  for name in names {
    // Earlier versions gave a draft no tag.
    tag = name.strip_prefix(@draft_prefix) else continue
    if tag.is_empty() or codec.from_hex(tag)?.size == tag_size { @remove_if_unused(folder, tag) }
  }
}

fn Destination.remove_if_unused(self, folder: Str, tag: Str) {
  proved require is_draft_tag(tag)

  {
    found = @top.open(@draft_in(folder, tag))
    found.lock(0s, shared: true) catch io.Error { reason: :unsupported, .. } {}
    @remove_draft(folder, tag)
  } catch e {
    // It's in use, has just been finished with, is another user's, or is no draft.
    if e.reason is not :busy | :missing | :denied | :link | :is_folder | :not_file { fail e }
  }
}

// Whether nothing is at `path`, or in place of a folder on the way to it.
pub fn Destination.is_vacant(self, path: Str) -> Bool {
  for folder in folders_above(path)[1..] {
    stat = @top.stat(folder) else return true
    if stat.kind is not :folder { return false }
  }

  @top.stat(path) is none
}

// Whether there's a plain file with the ranges that are marked in `obtained`, and zeros elsewhere.
pub fn Destination.has(self, file: Wanted, obtained: [Bool]) -> Bool {
  {
    found = @top.open(file.path)
    if found.size() != file.size { return false }
    for index, range in file.ranges {
      is_same = if obtained[index] { has_hash(found, range) } else { is_blank(found, range) }
      if not is_same { return false }
    }

    true
  } catch e {
    stop_unless_disk_fault(e)
    false
  }
}

fn has_hash(file: io.File, range: Range) -> Bool {
  var hash = Sha256.new()
  file.read_with(range.start, range.end - range.start, piece => hash.add(piece))
  hash.digest()[..] == range.sha256
}

fn is_blank(file: io.File, range: Range) -> Bool {
  var zeros = 0
  file.read_with(
    range.start,
    range.end - range.start,
    piece => zeros += piece.count(byte => byte == 0),
  )
  zeros == range.end - range.start
}

// Calls `work` with an empty draft, which is removed unless it's published. It's made in the last
// folder that exists on the way to `path`, which is on the right disk, so that a file that's given
// up on leaves no new folder.
pub fn Destination.with_draft<T: Owned>(self, path: Str, work: fn(Draft) -> T fails io.Error) -> T {
  var home = ""
  for folder in folders_above(path)[1..] {
    if @top.stat(folder)?.kind != :folder { break }
    home = folder
  }

  loop {
    tag = codec.hex(Random.bytes(tag_size))
    outcome = work(@start_draft(home, tag) else continue) catch e {
      @remove_draft(home, tag) catch _ {}  // The first failure is the one to report.
      fail e
    }

    @remove_draft(home, tag)
    return outcome
  }
}

// The same, but `work` gets no draft if something is in the way of `path`.
pub fn Destination.with_draft_if_vacant<T: Owned>(
  self,
  path: Str,
  work: fn(read Draft?) -> T fails io.Error,
) -> T {
  if @is_vacant(path) { @with_draft(path, draft => work(draft)) } else { work(none) }
}

// Returns none if another run took it for a leftover, before it could be locked.
fn Destination.start_draft(self, folder: Str, tag: Str) -> Draft? {
  path = @draft_in(folder, tag)
  file = @top.create_new(path, none)
  file.lock() catch io.Error { reason: :unsupported, .. } {}
  if @top.exists(path) { Draft { file, path } } else { none }
}

// Gives the draft the file's size and name. Returns false if something has got in the way.
pub fn Destination.publish(self, draft: Draft, file: Wanted, modified: FileTime?) -> Bool {
  // A power cut can't leave the name on a part of the file.
  claim before io.Folder.rename_new(_, _, to, _, _) { to == file.path and io.File.sync returned _ }
  claim before io.File.resize(_, size) { size == file.size and not io.File.sync called }
  claim if succeeds and result { io.Folder.rename_new returned _ }

  {
    if file.size > max_file_size { fail @top.error(file.path, :too_large) }
    draft.file.resize(file.size)
    if modified is not none { file_details.set_metadata(draft.file, modified: modified) }
    draft.file.sync()
    if file.path.cut_last('/') is (folder, some(_)) { @top.make_folders(folder, durable: false) }
    @top.rename_new(draft.path, file.path, durable: false)
    true
  } catch io.Error { reason: :exists | :link | :not_folder, .. } {
    false
  }
}

// Makes the files' names durable, with any that a killed run gave. Their bytes already are.
pub fn Destination.sync(self) { file_changes.sync_reachable(@top, @folders) }
