// Refuses any write that could change a replica, or anything that a replica links to.
//
// A survey writes only its recipe, and a rebuild only below FOLDER and FOLDER2. The claims of
// `run_survey` and `run_rebuild` show that these checks come first. The checks look from both
// ends: whether the path goes through a replica, and whether a replica has a link that leads to it.
import cli
import file_details
import file_trees { WalkAction, WalkEntry }
import io
import system
import unix { Metadata }
import ./location { FolderId, Location, Locator, locate, path_from }
import ./recipe_file
import ./refusal { Refusal }
import ./replicas { Replica, stop_unless_disk_fault }
import ./survey { Survey }

pub fn check_recipe_path(replicas: [Replica], file: cli.File) {
  claim if succeeds {
    every replica in replicas {
      any find_way_to(_, searched) returned way { searched.name == replica.name and way is none }
    }
  }

  recipe = file.path()

  // `is_within` on the path alone would miss a link to a name that doesn't exist yet, and a
  // replica's folder that's a link to another disk.
  paths = [file_details.resolve_link(recipe)] + folders_on_the_way_to(file)
  for replica in replicas {
    if paths.any(path => io.is_within(path, replica.root)) {
      fail Refusal { message: "the recipe can't be written inside the replica {replica.name}" }
    }
  }

  // A folder that can't be listed may hide a link to any file, so no other kind is safe to replace.
  if io.stat(recipe) is some(stat) and stat.kind is :file and stat.size > 0 {
    start = io.open(recipe).read_exact(0, recipe_file.first_bytes.size)
    if start != recipe_file.first_bytes.bytes {
      fail Refusal { message: "{recipe.display()} isn't a recipe, so it won't be replaced" }
    }
  }

  target = locate(recipe, :as_file)
  for replica in replicas {
    if find_way_to(target, replica) is some(way) { fail leads_to_recipe(way) }
  }
}

// The search for links misses any that it can't list or look up, but the survey may still get to
// one by its name. Failing then abandons the save.
pub fn check_not_a_copy(replicas: [Replica], survey: Survey, replaced: Metadata) {
  replica = survey.replica_with(replaced) else return
  fail leads_to_recipe(replicas[replica].locate(survey.path).display())
}

fn leads_to_recipe(way: Str) -> Refusal {
  Refusal { message: "the recipe can't be written where {way} leads" }
}

pub fn check_folder(replicas: [Replica], folder: cli.File) {
  claim if succeeds {
    every replica in replicas {
      any find_overlap(_, searched) returned way { identical(searched, replica) and way is none }
    }
  }

  target = locate_folder(replicas, folder)
  for replica in replicas {
    // The search would miss a link that the path goes through, in a folder that can't be listed.
    is_below = folders_on_the_way_to(folder)
      .any(above => locate(above, :as_folder).lies_in(locate(replica.root, :roughly)))
    way = if is_below { some(copy replica.name) } else { find_overlap(target, replica) }
    if way is some(shown) { fail overlap(folder, shown) }
  }
}

pub spec fn was_checked(path: Path) -> Bool {
  any check_folder(_, checked) returned _ { identical(checked.path(), path) }
}

spec fn is_clear_of(path: Path, root: Path) -> Bool {
  any check_folder(searched, checked) returned _ {
    identical(checked.path(), path) and any replica in searched { identical(replica.root, root) }
  }
}

pub spec fn is_protected(root: Path, folder_path: Path, salvage_path: Path?) -> Bool {
  is_clear_of(folder_path, root) and if salvage_path is some(path) { is_clear_of(path, root) }
}

// Salvaged files mustn't get among the whole ones.
pub fn check_apart(replicas: [Replica], folder: cli.File, salvage_folder: cli.File) {
  if locate_folder(replicas, salvage_folder).overlaps(locate(folder.path(), :as_folder)) {
    fail overlap(salvage_folder, folder.text())
  }
}

// A folder that's in a failing replica is refused for the overlap, and not for the disk's error.
fn locate_folder(replicas: [Replica], folder: cli.File) -> Location {
  locate(folder.path(), :as_folder) catch e {
    target = locate(folder.path(), :roughly)
    for replica in replicas {
      if target.lies_in(locate(replica.root, :roughly)) { fail overlap(folder, replica.name) }
    }

    fail e
  }
}

fn overlap(folder: cli.File, other: Str) -> Refusal {
  Refusal { message: "{folder.text()} overlaps {other}" }
}

// The folders that a path goes through on the way to its file, from its last .. on.
fn folders_on_the_way_to(file: cli.File) -> List<Path> {
  var folder: system.Setting = if file.text().starts_with("/") { "/" } else { "." }
  var folders: List<Path> = ["{folder}"]
  for name in file.setting().parent_folder().split_settings("/") {
    if name.is_empty() { continue }
    if name == ".." { folders.clear() }
    folder = folder.join_path(name)
    folders.push("{folder}")
  }

  folders
}

// Returns a path in the replica that leads to `file`, or to a folder above it.
fn find_way_to(file: Location, replica: Replica) -> Text? {
  var locator = Locator.new(:as_file)
  search_for(file, Tree.new(replica.name, replica.real_path), path => {
    is_folder = path.display().ends_with("/")
    not is_folder and locator.locate(path).is_same(file)
  })
}

// The same for a folder, which a replica may also lead into. The replica itself needn't exist.
fn find_overlap(folder: Location, replica: Replica) -> Text? {
  // If it couldn't be opened, its path may still have links.
  var locator = Locator.new(:roughly)
  top = locator.locate(path_from(replica.real_path))
  search_for(
    folder,
    Tree.new(replica.name, top.path()),
    path => locator.locate(path).overlaps(folder),
  )
}

// A folder that's still to be searched. `shown` is how it's reached from the replica.
type Tree { shown: Text, real_path: Text }

fn Tree.new(shown: Str, real_path: Str) -> Tree {
  Tree { shown, real_path: "{real_path.trim_suffix("/")}/" }
}

// `goal` is what's about to be written.
type Search { goal: Location, trees: List<Tree>, seen: Set<FolderId> = Set(), found: Text? = none }

// Returns a path that leads to a folder above `goal`, or that meets it. `meets_goal` is asked about
// the top of each tree, which ends in a slash, and each link that doesn't lead to a folder. The
// search takes one listing of each folder, and doesn't look up plain files.
fn search_for(
  goal: Location,
  take top: Tree,
  meets_goal: fn(Path) -> Bool fails io.Error,
) -> Text? {
  var search = Search { goal, trees: [top] }
  while search.found is none and search.trees.pop() is some(tree) {
    if meets_goal(path_from(tree.real_path)) { return tree.shown }

    // A part that can't be read mustn't stop the rescue of a failing disk.
    file_trees.walk(path_from(tree.real_path), entry => {
      search.visit(tree, entry, meets_goal) catch e {
        stop_unless_disk_fault(e)
        WalkAction.enter
      }
    }) catch e {
      stop_unless_disk_fault(e)
    }
  }

  search.found
}

fn Search.visit(
  edit self,
  tree: Tree,
  entry: WalkEntry,
  meets_goal: fn(Path) -> Bool fails io.Error,
) -> WalkAction {
  if entry.event is :failed(reason) { fail file_trees.error_at(entry, reason) }
  if entry.event is not :found(:folder | :link) { return :enter }

  relative = system.decode_file_name(entry.relative_path)
  below = if relative.is_empty() { "" } else { "/{relative}" }
  shown = tree.shown.trim_suffix("/") + below
  if entry.event is :found(:link) {
    @follow(path_from(tree.real_path + relative), shown, meets_goal)
  } else {
    metadata = file_trees.metadata_of(entry) else return :skip
    folder = FolderId { device: metadata.device, inode: metadata.inode }
    if @seen.has(folder) { return :skip }
    @seen.add(folder)
    if @goal.folders.has(folder) { @found = shown }
  }

  if @found is none { :enter } else { :stop }
}

fn Search.follow(edit self, link: Path, shown: Str, meets_goal: fn(Path) -> Bool fails io.Error) {
  if io.stat(link) is some(target) and target.kind is :folder {
    match @goal.folders.find(FolderId.of(target)) {
      some(0) => {}  // If a link to / counted, everything would be in the replica.
      some(_) => @found = shown
      none => @trees.push(Tree.new(shown, io.real_path(link)))
    }
  } else if meets_goal(link) {
    @found = shown
  }
}
