// Finds out whether a replica leads to a place that seems to be outside it, by any chain of links.
//
// Folders are known by device and inode, so one that's mounted in two places counts as one.
import file_details
import file_trees { WalkAction, WalkEntry }
import io
import system
import ./replicas { Replica, stop_unless_disk_fault }

const max_links = 40  // Linux gives up on a longer chain.

data FolderId { device: Int, inode: Int }

// A name in a folder, which needn't have a file yet. `folders` goes from / down to that folder.
pub type Place { folders: List<FolderId>, name: Text }

// Where a write to `path` would land, once all its links are followed.
pub fn Place.at(path: Path) -> Place {
  var current = path.display()
  for _ in 0..=max_links {
    (before, after) = current.cut_last('/')
    folder = io.real_path(path_from(if after is none { "." } else { "{before}/" }))
    is_link = io.stat_no_follow(path_from(current))?.kind == :link
    if not is_link {
      return Place { folders: folders_down_to(folder), name: after else before }
    }

    target = system.decode_file_name(file_details.link_target(path_from(current)))
    current = if target.starts_with("/") { target } else { "{folder}/{target}" }
  }

  fail io.error(path, :invalid)
}

fn Place.is_same(self, other: Place) -> Bool {
  @name == other.name and @folders.last() == other.folders.last()
}

// A path and all that is or may come to be below it. `folder` is the real path of the last folder
// on the way that exists, or "" for /. `folders` goes from / down to it, and `names` has the rest.
pub type Area { folder: Text = "", folders: List<FolderId>, names: List<Text> = [] }

pub fn Area.at(path: Path) -> Area { resolve(path, failure => fail failure) }

// For a path on a failing disk. A name that can't be looked up counts as missing, as does a loop.
pub fn Area.roughly_at(path: Path) -> Area {
  resolve(path, failure => stop_unless_disk_fault(failure))
}

// Follows the links in `path`, as they'd lead if its missing folders were made.
fn resolve(path: Path, on_failure: fn(io.Error) fails io.Error) -> Area {
  var area = Area { folders: folders_down_to("") }, link_count = 0
  start = if path.display().starts_with("/") { "" } else { io.real_path(".") }
  for name in "{start}/{path.display()}".split('/') {
    before = copy area
    if not area.go_to(name, edit link_count, on_failure) {
      on_failure(io.error(path, :invalid))
      area = before
      area.names.push(name)
    }
  }

  area
}

// Takes one step along a path. Returns false if that leads through too many links.
fn Area.go_to(
  edit self,
  name: Str,
  edit link_count: Int,
  on_failure: fn(io.Error) fails io.Error,
) -> Bool {
  if name == ".." and @names.pop() is none { @go_up() }
  if name is "" | "." | ".." { return true }

  next = "{@folder}/{name}"
  found = (if @is_folder() { look_up(next) } else { none }) catch e {
    on_failure(e)
    none
  }

  match found {
    none => @names.push(name)
    some(:folder(id)) => {
      @folder = next
      @folders.push(id)
    }
    some(:link(target)) => {
      link_count += 1
      if link_count > max_links { return false }
      if target.starts_with("/") {
        @folder = ""
        @folders.truncate(1)
      }

      for part in target.split('/') {
        if not @go_to(part, edit link_count, on_failure) { return false }
      }
    }
  }

  true
}

fn Area.go_up(edit self) {
  if @folder.is_empty() { return }
  @folder = @folder.cut_last('/').0
  _ = @folders.pop()
}

type Passage = folder(FolderId) | link(target: Text)

// Returns none if no path can go on from there.
fn look_up(path: Str) -> Passage? {
  stat = try io.stat_no_follow(path_from(path))
  match stat.kind {
    :link => Passage.link(system.decode_file_name(file_details.link_target(path_from(path))))
    :folder => {
      // Entering it may mount a disk there. One that can't be entered is still known to its parent.
      inside = (io.stat(path_from("{path}/")) catch e {
        stop_unless_disk_fault(e)
        none
      }) else stat

      Passage.folder(FolderId { device: inside.device, inode: inside.inode })
    }
    else => none
  }
}

pub fn Area.is_folder(self) -> Bool { @names.is_empty() }

// It ends in a slash.
fn Area.path(self) -> Text { "{@folder}/" + @names.map(name => "{name}/").join("") }

pub fn Area.lies_in(self, other: Area) -> Bool {
  // After a passing error, just one of them may know of a folder that both go through.
  if @path().starts_with(other.path()) { return true }
  if other.is_folder() {
    return other.folders.last() is some(top) and @folders.has(top)
  }

  @folders.last() == other.folders.last() and @names.first_items(other.names.size) == other.names
}

pub fn Area.overlaps(self, other: Area) -> Bool { @lies_in(other) or other.lies_in(self) }

fn folders_down_to(real_path: Str) -> List<FolderId> {
  var path = "", folders = List<FolderId>()
  for name in real_path.split('/') {
    path += "{name}/"
    stat = io.stat(path_from(path)) else fail io.error(path_from(path), :missing)
    folders.push(FolderId { device: stat.device, inode: stat.inode })
  }

  folders
}

// A link may name any path at all. This module only ever looks one up.
fn path_from(text: Str) -> Path { system.any_path(text) }

// What's about to be written.
type Goal = file(Place) | folder(Area)

fn Goal.folders(self) -> [FolderId] {
  match self {
    :file(place) => place.folders
    :folder(area) => area.folders
  }
}

fn Goal.is_met_at(self, link: Path) -> Bool {
  match self {
    :file(place) => Place.at(link).is_same(place)
    :folder(area) => Area.roughly_at(link).overlaps(area)
  }
}

// A folder that's still to be searched. `shown` is how it's reached from the replica.
data Tree { shown: Text, real_path: Text }

type Search { trees: List<Tree>, seen: Set<FolderId> = Set(), found: Text? = none }

// Returns a path in the replica that leads to `place`, or to a folder above it. It takes one
// listing of each folder, and doesn't look up plain files.
pub fn find_way_to(place: Place, replica: Replica) -> Text? {
  search_for(:file(place), Tree { shown: replica.name, real_path: replica.real_path })
}

// The same for an area, which a replica may also lead into. The replica itself needn't exist.
pub fn find_overlap(area: Area, replica: Replica) -> Text? {
  // If it couldn't be opened, its path may still have links.
  top = Area.roughly_at(path_from(replica.real_path))
  search_for(:folder(area), Tree { shown: replica.name, real_path: top.path() })
}

fn search_for(goal: Goal, take top: Tree) -> Text? {
  var search = Search { trees: [top] }
  while search.found is none and search.trees.pop() is some(tree) {
    if goal is :folder(_) and goal.is_met_at(path_from(tree.real_path)) { return tree.shown }

    // A part that can't be read mustn't stop the survey of a failing disk.
    file_trees.walk(path_from(tree.real_path), entry => {
      search.visit(goal, tree, entry) catch e {
        stop_unless_disk_fault(e)
        WalkAction.enter
      }
    }) catch e {
      stop_unless_disk_fault(e)
    }
  }

  search.found
}

fn Search.visit(edit self, goal: Goal, tree: Tree, entry: WalkEntry) -> WalkAction {
  if entry.event is :failed(reason) { fail file_trees.error_at(entry, reason) }
  if entry.event is not :found(:folder | :link) { return :enter }

  relative = system.decode_file_name(entry.relative_path)
  below = if relative.is_empty() { "" } else { "/{relative}" }
  shown = tree.shown.trim_suffix("/") + below
  if entry.event is :found(:link) {
    @follow(goal, path_from(tree.real_path.trim_suffix("/") + below), shown)
  } else {
    metadata = file_trees.metadata_of(entry) else return :skip
    folder = FolderId { device: metadata.device, inode: metadata.inode }
    if @seen.has(folder) { return :skip }
    @seen.add(folder)
    if goal.folders().has(folder) { @found = shown }
  }

  if @found is none { :enter } else { :stop }
}

fn Search.follow(edit self, goal: Goal, link: Path, shown: Str) {
  if io.stat(link) is some(target) and target.kind is :folder {
    match goal.folders().find(FolderId { device: target.device, inode: target.inode }) {
      some(0) => {}  // If a link to / counted, every place would be in the replica.
      some(_) => @found = shown
      none => @trees.push(Tree { shown, real_path: io.real_path(link) })
    }
  } else if goal.is_met_at(link) {
    @found = shown
  }
}
