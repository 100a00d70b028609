import system { FakeDisk }
import ./sample_recipes { disputed, recipe_of, settled }

with Fs, Disk, FileInfo, FileControl = FakeDisk.new()

// Opens the folder, for a recipe whose only file is night/deep/f.
fn open_new(path: Path = "new") -> (Destination, Wanted) {
  line = sample_recipes.file("night/deep/f", [settled("aa"), disputed(2)])
  plan = Plan.read(recipe_of([line])) else panic("it has a file")
  [:file(wanted)] = plan.entries else panic("it has nothing else")
  (open_destinations(path, none, plan).0, wanted)
}

fn Destination.put(self, wanted: Wanted, meanwhile: fn() fails io.Error) -> Bool {
  @with_draft(wanted.path, draft => {
    draft.file.add("aa")
    meanwhile()
    @publish(draft, wanted, FileTime.from_seconds(99))
  })
}

test "a published draft has its file's name, size and time, even after a power cut" {
  (new, wanted) = open_new()
  expect new.is_vacant(wanted.path) and new.put(wanted, () => {})
  new.sync()
  Disk.restart(each(0..4))
  expect Fs.files.keys() == ["new/night/deep/f"] and io.read_text("new/night/deep/f") == "aa\0\0"
  expect io.stat("new/night/deep/f")?.modified == FileTime.from_seconds(99)
}

test "a subfolder may be on another disk" {
  io.make_folders("new/night")
  Fs.mount("new/night")
  (new, wanted) = open_new()
  expect new.put(wanted, () => {})
}

test "a draft that's dropped or fails leaves nothing" {
  (new, wanted) = open_new()
  new.with_draft(wanted.path, draft => draft.file.add("aa"))
  expect io.list_names("new").is_empty()
  Fs.free_bytes = 0
  expect new.put(wanted, () => {}) fails io.Error { reason: :full, .. }
  expect io.list_names("new").is_empty()
}

test "whatever is in the way is left alone, even if it comes at the last moment" {
  obstacle = system.any_path(each("new/night", "new/night/deep", "new/night/deep/f"))
  kind = each("file", "pipe", "/here/outside", "/here/outside/f", "gone")
  Fs.write_file("outside/f", "aa\0\0")
  (new, wanted) = open_new()
  is_put = new.put(wanted, () => {
    io.make_folders(system.any_path(obstacle.display().cut_last('/').0))
    match kind {
      "file" => io.save(obstacle, "mine")
      "pipe" => file_details.make_pipe(obstacle, 0o600)
      else => file_details.make_symlink(system.any_path(kind), obstacle)
    }
  })

  expect not is_put and not new.is_vacant(wanted.path) and not new.has(wanted, [true, false])
  if kind == "file" { expect io.read_text(obstacle) == "mine" }
  expect io.list_names("new") == ["night"] and io.list_names("outside") == ["f"]

  // Nor does it stop a later run.
  _ = take new
  open_new().0.sync()
}

test "a file is the same only with the right size, hashes and zeros" {
  text = each("aa\0\0", "aX\0\0", "aa\0X", "aa\0", "aa\0\0\0", "\0\0\0\0")
  Fs.write_file("new/night/deep/f", text)
  (new, wanted) = open_new()
  expect new.has(wanted, [true, false]) == (text == "aa\0\0")
}

test "a run removes its recipe's leftovers, even an earlier version's, and nothing else" {
  prefix = copy open_new().0.draft_prefix
  tag = "0f".repeat(16)
  others: List<Text> = [
    "{prefix}.bak",
    "{prefix}0f",
    "{prefix}{"1f".repeat(16)}/f",
    ".three-copies-{tag}",
  ]
  for name in others + [prefix, prefix + tag] { Fs.write_file("new/night/{name}", "aa") }
  _ = open_new()
  expect Fs.files.keys().sorted() == others.map(name => "new/night/{name}").sorted()
}

test "a draft that's in use is no leftover to a run that starts in its folder" {
  io.make_folders("new/night")
  (new, wanted) = open_new()
  expect new.put(wanted, () => {
    _ = open_new("new/night") catch e { panic("{e}") }
  })
}
