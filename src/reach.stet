// Finds out whether a replica leads to a place that seems to be outside it, by any chain of links.
//
// Folders are known by device and inode, so one that's mounted in two places counts as one.
import file_details
import file_trees { WalkAction, WalkEntry }
import io
import system
import ./replicas { Replica, stop_unless_disk_fault }

const max_links = 40  // Linux gives up on a longer chain.

data FolderId { device: Int, inode: Int }

// A name in a folder, which needn't have a file yet. `folders` goes from / down to that folder.
pub type Place { folders: List<FolderId>, name: Text }

// Where a write to `path` would land, once all its links are followed.
pub fn Place.at(path: Path) -> Place {
  var current = path.display()
  for _ in 0..=max_links {
    (before, after) = current.cut_last('/')
    folder = io.real_path(path_from(if after is none { "." } else { "{before}/" }))
    is_link = io.stat_no_follow(path_from(current))?.kind == :link
    if not is_link {
      return Place { folders: folders_down_to(folder), name: after else before }
    }

    target = system.decode_file_name(file_details.link_target(path_from(current)))
    current = if target.starts_with("/") { target } else { "{folder}/{target}" }
  }

  fail io.error(path, :invalid)
}

fn Place.is_same(self, other: Place) -> Bool {
  @name == other.name and @folders.last() == other.folders.last()
}

// A path and all that is or may come to be below it. `folders` goes from / down to the last folder
// on the way that exists, and `names` has the rest of the way.
pub type Area { folders: List<FolderId>, names: List<Text> }

pub fn Area.at(path: Path) -> Area { resolve(path, failure => fail failure) }

// For a path on a failing disk. A name that can't be looked up counts as missing.
pub fn Area.roughly_at(path: Path) -> Area {
  resolve(path, failure => stop_unless_disk_fault(failure))
}

// Follows the links in `path`, as they'd lead if its missing folders were made.
fn resolve(path: Path, on_failure: fn(io.Error) fails io.Error) -> Area {
  var folder = "", names = List<Text>(), ahead = List<Text>(), link_count = 0
  start = if path.display().starts_with("/") { "" } else { io.real_path(".") }
  go_along("{start}/{path.display()}", edit folder, edit ahead)
  while ahead.pop() is some(name) {
    if name == ".." {
      if names.pop() is none { folder = folder.cut_last('/').0 }
      continue
    }

    next = "{folder}/{name}"
    stat = (if names.is_empty() { io.stat_no_follow(path_from(next)) } else { none }) catch e {
      on_failure(e)
      none
    }

    match stat?.kind {
      some(:folder) => folder = next
      some(:link) => {
        link_count += 1
        if link_count > max_links { fail io.error(path, :invalid) }
        target = system.decode_file_name(file_details.link_target(path_from(next)))
        go_along(target, edit folder, edit ahead)
      }
      else => names.push(name)
    }
  }

  Area { folders: folders_down_to(folder), names }
}

// `folder` is "" for /, and `ahead` has the next name last.
fn go_along(path: Str, edit folder: Text, edit ahead: List<Text>) {
  if path.starts_with("/") { folder = "" }
  for name in reverse path.split('/').list() {
    if name != "" and name != "." { ahead.push(name) }
  }
}

pub fn Area.lies_in(self, other: Area) -> Bool {
  if other.names.is_empty() {
    return other.folders.last() is some(top) and @folders.has(top)
  }

  @folders.last() == other.folders.last() and @names.first_items(other.names.size) == other.names
}

pub fn Area.overlaps(self, other: Area) -> Bool { @lies_in(other) or other.lies_in(self) }

fn folders_down_to(real_path: Str) -> List<FolderId> {
  var path = "", folders = List<FolderId>()
  for name in real_path.split('/') {
    path += "{name}/"
    stat = io.stat(path_from(path)) else fail io.error(path_from(path), :missing)
    folders.push(FolderId { device: stat.device, inode: stat.inode })
  }

  folders
}

// A link may name any path at all. This module only ever looks one up.
fn path_from(text: Str) -> Path { system.any_path(text) }

// What's about to be written.
type Goal = file(Place) | folder(Area)

fn Goal.folders(self) -> [FolderId] {
  match self {
    :file(place) => place.folders
    :folder(area) => area.folders
  }
}

fn Goal.is_met_at(self, link: Path) -> Bool {
  match self {
    :file(place) => Place.at(link).is_same(place)
    :folder(area) => Area.roughly_at(link).overlaps(area)
  }
}

// A folder that's still to be searched. `shown` is how it's reached from the replica.
data Tree { shown: Text, real_path: Text }

type Search { trees: List<Tree>, seen: Set<FolderId> = Set(), found: Text? = none }

// Returns a path in the replica that leads to `place`, or to a folder above it. It takes one
// listing of each folder, and doesn't look up plain files.
pub fn find_way_to(place: Place, replica: Replica) -> Text? { search_for(:file(place), replica) }

// The same for an area, which a replica may also lead into. The replica itself needn't exist.
pub fn find_overlap(area: Area, replica: Replica) -> Text? { search_for(:folder(area), replica) }

fn search_for(goal: Goal, replica: Replica) -> Text? {
  var search = Search { trees: [Tree { shown: replica.name, real_path: replica.real_path }] }

  // A part that can't be read mustn't stop the survey of a failing disk.
  while search.found is none and search.trees.pop() is some(tree) {
    is_met = (goal is :folder(_) and goal.is_met_at(path_from(tree.real_path))) catch e {
      stop_unless_disk_fault(e)
      false
    }

    if is_met { return tree.shown }
    file_trees.walk(path_from(tree.real_path), entry => {
      search.visit(goal, tree, entry) catch e {
        stop_unless_disk_fault(e)
        WalkAction.enter
      }
    }) catch e {
      stop_unless_disk_fault(e)
    }
  }

  search.found
}

fn Search.visit(edit self, goal: Goal, tree: Tree, entry: WalkEntry) -> WalkAction {
  if entry.event is :failed(reason) { fail file_trees.error_at(entry, reason) }
  if entry.event is not :found(:folder | :link) { return :enter }

  relative = system.decode_file_name(entry.relative_path)
  below = if relative.is_empty() { "" } else { "/{relative}" }
  shown = tree.shown.trim_suffix("/") + below
  if entry.event is :found(:link) {
    @follow(goal, path_from(tree.real_path + below), shown)
  } else {
    metadata = file_trees.metadata_of(entry) else return :skip
    folder = FolderId { device: metadata.device, inode: metadata.inode }
    if @seen.has(folder) { return :skip }
    @seen.add(folder)
    if goal.folders().has(folder) { @found = shown }
  }

  if @found is none { :enter } else { :stop }
}

fn Search.follow(edit self, goal: Goal, link: Path, shown: Str) {
  if io.stat(link) is some(target) and target.kind is :folder {
    match goal.folders().find(FolderId { device: target.device, inode: target.inode }) {
      some(0) => {}  // If a link to / counted, every place would be in the replica.
      some(_) => @found = shown
      none => @trees.push(Tree { shown, real_path: io.real_path(link) })
    }
  } else if goal.is_met_at(link) {
    @found = shown
  }
}
