import file_details
import system { FakeDisk }

with Fs, Disk, FileInfo, FileControl = FakeDisk.new()

fn put(paths: [Str]) {
  for folder in ["a", "b"] { io.make_folders("./{folder}") }
  for path in paths { Fs.write_file(path, "x") }
}

fn visited() -> List<(Text, Found)> {
  var seen = List<(Text, Found)>()
  replicas = [Replica.at("a"), Replica.at("b")]
  walk(replicas, (path, found) => seen.push((copy path, found)))
  seen
}

test "a name in any replica is visited once" {
  put(["a/z", "b/z", "b/night/2", "a/night/1", "b/only/3"])
  expect visited() == [("night/1", :file), ("night/2", :file), ("only/3", :file), ("z", :file)]
}

test "a name that's both a file and a folder is visited as both" {
  put(["a/x", "b/x/y"])
  expect visited() == [("x", :file), ("x/y", :file)]
}

test "a folder that can't be listed is reported, and the other replicas still are" {
  put(["a/night/1", "b/night/2"])
  file_details.chmod("a/night", 0)
  expect visited() == [("night", :gap(:unlisted(0, :denied))), ("night/2", :file)]
}

test "a linked folder is listed beside a real one" {
  put(["moved/2", "a/night/1"])
  file_details.make_symlink("/here/moved", "b/night")
  expect visited() == [("night/1", :file), ("night/2", :file)]
}

test "links that lead back up don't make the walk loop" {
  put(["a/x/1", "b/y/2"])
  file_details.make_symlink("/here/a", "a/x/y")
  file_details.make_symlink("/here/b", "b/x")
  file_details.make_symlink("/here/b", "b/y/x")
  expect visited() == [
    ("x/1", :file),
    ("x/x", :gap(:folder_link)),
    ("x/y", :gap(:folder_link)),
    ("y/2", :file),
    ("y/x", :gap(:folder_link)),
  ]
}

test "a pipe is skipped, and a link to nothing is a lost file" {
  put([])
  file_details.make_pipe("a/pipe", 0o600)
  file_details.make_symlink("/here/gone", "b/lost")
  expect visited() == [("lost", :file), ("pipe", :gap(:special_file))]
}

test "a linked folder doesn't hide a name that another replica can't look up" {
  put(["a/night/1", "moved/1"])
  file_details.make_symlink("/here/moved", "b/night")
  file_details.chmod("a", 0o400)
  expect visited() == [("night", :file), ("night", :gap(:folder_link))]
}

test "a file doesn't hide another replica's linked folder" {
  put(["a/night", "moved/1"])
  file_details.make_symlink("/here/moved", "b/night")
  expect visited() == [("night", :file), ("night", :gap(:folder_link))]
}

test "a folder doesn't hide another replica's pipe" {
  put([])
  io.make_folders("a/night")
  file_details.make_pipe("b/night", 0o600)
  expect visited() == [("night", :gap(:special_file))]
}
