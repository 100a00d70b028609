// Names the files in a replica.
import io
import system

// `name` is the folder as the operator typed it.
pub data Replica { name: Text, root: Path, real_path: Text, top: Top }

// What came of opening a replica's top folder, when the command started.
pub type Top =
  | opened(device: Int)
  | not_opened  // Its `real_path` is then just as it was given, and may still have links.

// Fails if `root` isn't a folder, since a mistyped name would look like a disk that lost
// everything.
pub fn Replica.at(root: Path) -> Replica {
  stat = io.stat(root) else fail io.error(root, :missing)
  if stat.kind is not :folder { fail io.error(root, :not_folder) }
  Replica { name: root.display(), root, real_path: io.real_path(root), top: :opened(stat.device) }
}

// A recipe or `--at` may put a replica anywhere. It's only ever read.
pub fn root_from(path: Str) -> Path { system.any_path(path) }

// A replica that a recipe or `--at` names, which may be failing or have gone.
pub fn Replica.recorded(name: Str, path: Str) -> Replica {
  claim if succeeds { identical(result.root, root_from(path)) }

  root = root_from(path)
  found = Replica.at(root) catch e {
    stop_unless_disk_fault(e)
    return Replica { name, root, real_path: path, top: :not_opened }
  }

  Replica { ..found, name }
}

// Fails if its top folder couldn't be opened at first, and still can't.
pub fn Replica.check_top(self) {
  if @top is :not_opened { _ = io.stat(@root) }
}

pub fn Replica.shares_a_disk_with(self, other: Replica) -> Bool {
  @top is :opened(device) and other.top == :opened(device)
}

// `path` is relative to the replica, and "" is its top. Links are followed wherever they lead,
// since a copy may have been moved to another disk. Nothing is ever written through one.
pub fn Replica.locate(self, path: Str) -> Path {
  if path.is_empty() { return @root }
  (@root.inside(path)
    else panic("a path is made of names from listings or a checked recipe")).any_links()
}

// Whether a symbolic link takes `path` out of this replica. If that can't be told, it may.
pub fn Replica.links_elsewhere(self, path: Str) -> Bool {
  not (io.is_within(@locate(path), @root) catch _ { false })
}

// Either command goes on past most failures. These are the program's own, so no disk is blamed.
pub fn is_disk_fault(failure: io.Error) -> Bool { failure.reason is not :too_many | :canceled }

pub fn stop_unless_disk_fault(failure: io.Error) {
  if not is_disk_fault(failure) { fail failure }
}
