// Works out where a path leads, once its links are followed. Nothing needs to be there yet.
import file_details
import io
import system
import ./replicas { stop_unless_disk_fault }

const max_links = 40  // Linux gives up on a longer chain.

// A folder that's mounted twice has one id.
pub data FolderId { device: Int, inode: Int }

pub fn FolderId.of(stat: system.Stat) -> FolderId {
  FolderId { device: stat.device, inode: stat.inode }
}

// `folder` is the real path of the last folder on the way that exists, or "" for /. `folders` goes
// from / down to it, and `names` has the rest of the way.
pub type Location {
  folder: Text = "",
  pub readonly folders: List<FolderId>,
  names: List<Text> = [],
}

pub fn Location.is_folder(self) -> Bool { @names.is_empty() }

// It ends in a slash.
pub fn Location.path(self) -> Text { "{@folder}/" + @names.map(name => "{name}/").join("") }

pub fn Location.is_same(self, other: Location) -> Bool {
  @folders.last() == other.folders.last() and @names == other.names
}

pub fn Location.lies_in(self, other: Location) -> Bool {
  // After a passing error, just one of them may know of a folder that both go through.
  if @path().starts_with(other.path()) { return true }
  if other.is_folder() {
    return other.folders.last() is some(top) and @folders.has(top)
  }

  @folders.last() == other.folders.last() and @names.first_items(other.names.size) == other.names
}

pub fn Location.overlaps(self, other: Location) -> Bool { @lies_in(other) or other.lies_in(self) }

fn Location.go_up(edit self) {
  if @names.pop() is not none or @folder.is_empty() { return }
  @folder = @folder.cut_last('/').0
  _ = @folders.pop()
}

// Says what to make of a path that can't be followed all the way.
pub type Lookup =
  | as_file    // A missing folder is a failure, since saving a file makes none.
  | as_folder  // It leads where it would if its missing folders were made.
  | roughly    // The same, on a failing disk. An error or a loop counts as a missing name.

pub fn locate(path: Path, lookup: Lookup) -> Location {
  var locator = Locator.new(lookup)
  locator.locate(path)
}

// Locates many paths, and only asks the disk once about a folder that they share. `link_count` is
// for the path at hand.
pub type Locator {
  lookup: Lookup,
  root: FolderId,
  known_folders: Map<Text, FolderId> = Map(),
  link_count: Int = 0,
}

pub fn Locator.new(lookup: Lookup) -> Locator {
  root = io.stat(path_from("/")) else fail io.error(path_from("/"), :missing)
  Locator { lookup, root: FolderId.of(root) }
}

pub fn Locator.locate(edit self, path: Path) -> Location {
  var location = Location { folders: [@root] }
  @link_count = 0
  names = @names_from_root(path.display())
  for index, name in names {
    before = copy location
    if not @step(edit location, name, is_last: index == names.size - 1) {
      @stop_unless_rough(io.error(path, :invalid))
      location = before
      location.names.push(name)
    }
  }

  location
}

fn Locator.names_from_root(self, path: Str) -> List<Text> {
  absolute = if @lookup is :as_file {
    // This is what fails if a folder is missing.
    (before, after) = path.cut_last('/')
    folder = io.real_path(path_from(if after is none { "." } else { "{before}/" }))
    "{folder}/{after else before}"
  } else if path.starts_with("/") {
    copy path
  } else {
    "{io.real_path(".")}/{path}"
  }

  absolute.split('/').map(name => copy name)
}

// Moves on by one name. Returns false if that leads through too many links.
fn Locator.step(edit self, edit location: Location, name: Str, is_last: Bool) -> Bool {
  // A file's own name is never entered, even if it's a folder's.
  is_file = is_last and @lookup is :as_file
  if name == ".." and not is_file { location.go_up() }
  if name is "" | "." | ".." { return true }

  found = (if location.is_folder() { @look_up(location.folder, name) } else { none }) catch e {
    @stop_unless_rough(e)
    none
  }

  match found {
    some(:folder(id)) if not is_file => {
      location.folder += "/{name}"
      location.folders.push(id)
    }
    none | some(:folder(_)) => location.names.push(name)
    some(:link(target)) => {
      @link_count += 1
      if @link_count > max_links { return false }

      location = Location { folders: [@root] }
      parts = @names_from_root(target)
      for index, part in parts {
        if not @step(edit location, part, is_last: index == parts.size - 1) { return false }
      }
    }
  }

  true
}

fn Locator.stop_unless_rough(self, failure: io.Error) {
  if @lookup is not :roughly { fail failure }
  stop_unless_disk_fault(failure)
}

// `target` is an absolute path.
type Passage = folder(FolderId) | link(target: Text)

// Returns none if no path can go on from there.
fn Locator.look_up(edit self, folder: Str, name: Str) -> Passage? {
  path = "{folder}/{name}"
  if @known_folders.get(path) is some(id) { return :folder(id) }

  stat = try io.stat_no_follow(path_from(path))
  match stat.kind {
    :link => {
      target = system.decode_file_name(file_details.link_target(path_from(path)))
      Passage.link(if target.starts_with("/") { target } else { "{folder}/{target}" })
    }
    :folder => {
      // Entering it may mount a disk there. One that can't be entered is still known to its parent.
      inside = (io.stat(path_from("{path}/")) catch e {
        stop_unless_disk_fault(e)
        none
      }) else return :folder(FolderId.of(stat))

      id = FolderId.of(inside)
      @known_folders[path] = id
      Passage.folder(id)
    }
    else => none
  }
}

// A link may name any path at all. This is only for looking one up.
pub fn path_from(text: Str) -> Path { system.any_path(text) }
