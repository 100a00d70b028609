import system { FakeDisk }

with Fs, Disk, FileInfo, FileControl = FakeDisk.new()

// Each link is a name and its target. The replica is a, and x and y are folders beside it.
fn make_links(links: [(Str, Str)]) {
  for folder in ["a/deep", "x/deep", "y"] { io.make_folders(path_from(folder)) }
  for (name, target) in links {
    file_details.make_symlink(path_from(target), path_from(name))
  }
}

fn way_to(path: Path) -> Text? { find_way_to(locate(path, :as_file), Replica.at("a")) }

test "a link leads to its target, whether or not a file is there yet" {
  make_links([("a/deep/link", each("../../x/out", "/here/x/out", "../../y/../x/./out"))])
  if each(true, false) { Fs.write_file("x/out", "") }
  expect way_to("x/out") == "a/deep/link"
  expect way_to("x/other") is none and way_to("y/out") is none
}

test "a link doesn't lead to a file by way of a folder that's missing" {
  make_links([("a/link", each("../gone/../out", "../out/", "../out/.", "../out/below"))])
  expect way_to("out") is none
}

test "a file can't take a folder's name, so a link to that folder doesn't lead to one" {
  make_links([("a/night", each("../x", "../x/deep", "../x/gone"))])
  expect way_to("x") is none
}

test "a linked folder leads to all that's below it" {
  make_links([("a/night", "../x")])
  expect way_to("x/out") == "a/night" and way_to("x/deep/out") == "a/night"
  expect way_to("out") is none and way_to("a/night/../out") is none
}

test "chains of links are followed from both ends" {
  make_links([
    ("a/night", "../x"),
    ("x/deep/link", "../../y/next"),
    ("y/next", "../out"),
    ("y/typed", "/here/out"),
  ])

  expect way_to("out") == "a/night/deep/link" and way_to("y/typed") == "a/night/deep/link"
}

test "loops and broken parts don't hide a later link" {
  make_links([
    ("a/again", "."),
    ("a/broken", "gone/too"),
    ("a/loop", "loop"),
    ("a/night", "../x"),
    ("x/back", "../a"),
    ("x/last", "../out"),
  ])

  file_details.chmod("a/deep", 0)
  expect way_to("out") == "a/night/last" and way_to("y/out") is none
}

test "a linked folder counts even if it can't be listed" {
  make_links([("a/night", "../x")])
  file_details.chmod("x", 0o300)
  expect way_to("x/deep/out") == "a/night"
}

test "a link to a folder above the replica counts, unless that's /" {
  make_links([("a/root", "/"), ("a/up", "..")])
  expect way_to("out") == "a/up" and way_to("/tmp/out") is none
}

table Name  | path: Str {
  in_a      | "/here/a/link"
  deep_in_a | "/here/a/deep/link"
  in_x      | "/here/x/link"
  deep_in_x | "/here/x/deep/link"
  in_y      | "/here/y/link"
  beside    | "/here/link"
}

table Folder | path: Str {
  a          | "/here/a"
  x          | "/here/x"
  deep_x     | "/here/x/deep"
  y          | "/here/y"
}

type Target = name(Name) | folder(Folder)

// Whether someone who copied the replica, following its links, would find any file.
fn shows_a_file(path: Str, edit seen: Set<Text>) -> Bool {
  stat =
    (io.stat(path_from(path)) catch io.Error { reason: :invalid, .. } { none }) else return false
  if stat.kind is :file { return true }
  real_path = io.real_path(path_from(path))
  if seen.has(real_path) { return false }
  seen.add(real_path)
  for name in io.list_names(path_from(path)) {
    if shows_a_file("{path}/{name}", edit seen) { return true }
  }

  false
}

test "a way is found exactly when a save would show in the replica" (
  links: Map<Name, Target>,
  saved: Name,
) {
  make_links(links.map((name, target) => match target {
    :name(other) => (name.path, other.path)
    :folder(folder) => (name.path, folder.path)
  }))

  // A loop or a folder can't be saved to at all.
  way = way_to(path_from(saved.path)) catch io.Error { reason: :invalid, .. } { none }
  io.save(path_from(saved.path), "recipe") catch _ { return }
  var seen = Set<Text>()
  expect (way is not none) == shows_a_file("a", edit seen)
  expect way_to(path_from(saved.path)) == way
}

fn overlap_of(folder: Str, replica: Str = "a") -> Text? {
  find_overlap(locate(path_from(folder), :as_folder), Replica.recorded(replica, replica))
}

test "a folder overlaps a replica that it is, holds or lies in" {
  make_links([("y/to_a", "../a"), ("y/to_new", "../a/new")])
  for folder in ["a", "a/", ".", "/", "a/deep", "a/new/er", "x/../a", "y/to_a/new", "y/to_new"] {
    expect overlap_of(folder) == "a"
  }

  for folder in ["x", "ab", "new/a", "a/../new", "/tmp/a"] { expect overlap_of(folder) is none }
}

test "a replica that's gone still has its path" {
  make_links([("link", "x/gone/a")])
  replica = each("x/gone/a", "link")
  for folder in ["x", "x/gone", "x/gone/a", "x/gone/a/new"] {
    expect overlap_of(folder, replica) == replica
  }

  for folder in ["x/deep", "x/gone/b", "y/gone/a"] { expect overlap_of(folder, replica) is none }
}

test "a folder holds a replica even if that can't be looked up" {
  make_links([])
  file_details.chmod("x/deep", 0)
  expect overlap_of("x", "x/deep/a") == "x/deep/a" and overlap_of("y", "x/deep/a") is none
}

test "a folder overlaps what a replica links to, whether or not that's there yet" {
  make_links([("a/night", "../y"), ("y/link", "../x/new/f")])
  match each("nothing", "file", "folder") {
    "file" => Fs.write_file("x/new/f", "")
    "folder" => io.make_folders("x/new/f")
    else => {}
  }

  for folder in ["x", "x/new", "x/new/f", "x/new/f/g"] {
    expect overlap_of(folder) == "a/night/link"
  }

  for folder in ["x/deep", "x/new/g", "new"] { expect overlap_of(folder) is none }
}

test "a link to / overlaps nothing" {
  make_links([("a/root", "/")])
  expect overlap_of("new") is none
}

test "an overlap is found whenever a rebuilt file would show in the replica" (
  links: Map<Name, (Target, Bool)>,
  folder: Name,
) {
  paths = links.map((name, (target, goes_on)) => {
    start = match target {
      :name(other) => other.path
      :folder(other) => other.path
    }

    (name.path, if goes_on { "{start}/new/night" } else { copy start })
  })

  make_links(paths.map(link => (link.0, link.1[..])))
  way = overlap_of("{folder.path}/new") catch io.Error { reason: :invalid, .. } { none }

  // Nothing can be made below a loop or a dangling link.
  io.make_folders(path_from("{folder.path}/new/night")) catch _ { return }
  io.save(path_from("{folder.path}/new/night/f"), "rebuilt")
  var seen = Set<Text>()
  if shows_a_file("a", edit seen) { expect way is not none }
}
