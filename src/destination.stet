// Puts new files below one folder. It follows no link there, and replaces nothing.
import codec
import file_changes
import file_details
import io
import sha256 { Sha256 }
import system { FileTime }
import ./plan { Plan, Range, Wanted }
import ./replicas { stop_unless_disk_fault }

const max_file_size = 1 << 62  // `resize` takes no more, and a corrupt inode can claim any length.

// `folders` has all that the recipe's files may go in, with "" for the top. Two rebuilds would take
// each other's drafts for leftovers, so each holds `turn`.
pub type Destination { top: io.Folder, turn: io.Lock, folders: List<Text>, draft_name: Text }

pub type Draft { pub readonly file: io.File, path: Text }

pub fn Draft.copy_range(self, from: Draft, range: Range) {
  var at = range.start
  from.file.read_with(range.start, range.end - range.start, piece => {
    @file.write_at(at, piece)
    at += piece.size
  })
}

// Makes the folder if it's missing, and clears away any draft that a killed run left.
pub fn Destination.open(path: Path, plan: Plan) -> Destination {
  top = io.Folder.open_or_create(path)
  turn = top.lock()

  // No file in a recipe can be named after that recipe's hash. It could have the name of one of
  // `io.save`'s drafts, and a save would then remove it.
  draft_name = ".three-copies-{codec.hex(plan.sha256)}"
  destination = Destination { top, turn, folders: folders_in(plan), draft_name }
  for folder in destination.folders { destination.remove_draft(folder) }
  destination
}

fn folders_in(plan: Plan) -> List<Text> {
  var folders = Set<Text>()
  for entry in plan.entries {
    if entry is :file(file) { folders.extend(folders_above(file.path)) }
  }

  folders.keys()
}

fn folders_above(path: Str) -> List<Text> {
  var folders: List<Text> = [""]
  for at, byte in path.bytes {
    if byte == '/' { folders.push(path[..at]) }
  }

  folders
}

expect folders_above("a/bc/d") == ["", "a", "a/bc"]

fn Destination.draft_in(self, folder: Str) -> Text {
  if folder.is_empty() { @draft_name } else { "{folder}/{@draft_name}" }
}

fn Destination.remove_draft(self, folder: Str) {
  claim never uses files except [files.read, io.Folder.remove]
  claim before io.Folder.remove(_, removed, _) {
    removed == @draft_name or removed == "{folder}/{@draft_name}"
  }

  path = @draft_in(folder)

  // No draft can have been made in such a place.
  found = @top.stat(path) catch io.Error { reason: :link | :denied | :invalid, .. } { none }
  if found?.kind == :file { @top.remove(path, durable: false) }
}

// Whether nothing is at `path`, or in place of a folder on the way to it.
pub fn Destination.is_vacant(self, path: Str) -> Bool {
  for folder in folders_above(path)[1..] {
    stat = @top.stat(folder) else return true
    if stat.kind is not :folder { return false }
  }

  @top.stat(path) is none
}

// Whether there's a plain file with the ranges that are marked in `obtained`, and zeros elsewhere.
pub fn Destination.has(self, file: Wanted, obtained: [Bool]) -> Bool {
  {
    found = @top.open(file.path)
    if found.size() != file.size { return false }
    for index, range in file.ranges {
      is_same = if obtained[index] { has_hash(found, range) } else { is_blank(found, range) }
      if not is_same { return false }
    }

    true
  } catch e {
    stop_unless_disk_fault(e)
    false
  }
}

fn has_hash(file: io.File, range: Range) -> Bool {
  var hash = Sha256.new()
  file.read_with(range.start, range.end - range.start, piece => hash.add(piece))
  hash.digest()[..] == range.sha256
}

fn is_blank(file: io.File, range: Range) -> Bool {
  var zeros = 0
  file.read_with(
    range.start,
    range.end - range.start,
    piece => zeros += piece.count(byte => byte == 0),
  )
  zeros == range.end - range.start
}

// Calls `work` with an empty draft, which is removed unless it's published. It's made in the last
// folder that exists on the way to `path`, which is on the right disk, so that a file that's given
// up on leaves no new folder.
pub fn Destination.with_draft<T: Owned>(self, path: Str, work: fn(Draft) -> T fails io.Error) -> T {
  var home = ""
  for folder in folders_above(path)[1..] {
    if @top.stat(folder)?.kind != :folder { break }
    home = folder
  }

  draft_path = @draft_in(home)
  outcome = work(Draft { file: @top.create_new(draft_path, none), path: draft_path }) catch e {
    @remove_draft(home) catch _ {}  // The first failure is the one to report.
    fail e
  }

  @remove_draft(home)
  outcome
}

// Gives the draft the file's size and name. Returns false if something has got in the way.
pub fn Destination.publish(self, draft: Draft, file: Wanted, modified: FileTime?) -> Bool {
  // A power cut can't leave the name on a part of the file.
  claim before io.Folder.rename_new(_, _, to, _, _) { to == file.path and io.File.sync returned _ }
  claim before io.File.resize(_, size) { size == file.size and not io.File.sync called }
  claim if succeeds and result { io.Folder.rename_new returned _ }

  {
    if file.size > max_file_size { fail @top.error(file.path, :too_large) }
    draft.file.resize(file.size)
    if modified is not none { file_details.set_metadata(draft.file, modified: modified) }
    draft.file.sync()
    if file.path.cut_last('/') is (folder, some(_)) { @top.make_folders(folder, durable: false) }
    @top.rename_new(draft.path, file.path, durable: false)
    true
  } catch io.Error { reason: :exists | :link | :not_folder, .. } {
    false
  }
}

// Makes the files' names durable, with any that a killed run gave. Their bytes already are.
pub fn Destination.sync(self) { file_changes.sync_reachable(@top, @folders) }
