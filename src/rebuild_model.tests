// Works out from README.md and NOTES.md what a rebuild does with one file, whose ranges are each
// one byte.
import ./sample_recipes { disputed, file, recipe_of, settled }

// `order` has the replicas to try, of which the first is the source.
pub table Ruling | order: Str | versions: Str {
  unsettled      | ""         | ""
  all_from_a     | "abc"      | `[["a","b","c"]]`
  all_from_c     | "cba"      | `[["b","a","c"]]`
  b_outvoted     | "ca"       | `[["b"],["a","c"]]`
  a_absent       | "bc"       | `[["b","c"]]`
}

// What's at the file's path beforehand. `the_same` is what would be written there.
pub type Earlier = nothing | the_same | something_else

pub type Folder = a | b | c | clone

// `is_sound` says which bytes each folder still has. `places` has each replica's `--at`, if any.
pub data Case {
  rulings: [Ruling; 3],
  is_sound: [[Bool; 3]; 4],
  places: [Folder?; 3],
  salvages: Bool,
  in_folder: Earlier,
  in_parts: Earlier,
}

pub data Ending { exit_code: Int, report: Text, in_folder: Text?, in_parts: Text? }

const original = "xyz"

fn with_gaps(has: [Bool], filler: Str) -> Text {
  List.filled_by(3, at => if has[at] { original[at..at + 1] } else { filler }).join("")
}

pub fn Case.recipe(self) -> Text {
  parts = List.filled_by(3, at => match @rulings[at] {
    :unsettled => disputed(1)
    ruling => settled(original[at..at + 1], ruling.order[..1], ruling.versions)
  })

  recipe_of([file("f", parts)])
}

pub fn Case.at_options(self) -> Text {
  var options = ""
  for replica, place in @places {
    if place is some(folder) { options += " --at {Folder.all[replica].name}={folder.name}" }
  }

  options
}

pub fn Case.copy_in(self, folder: Folder) -> Text { with_gaps(@is_sound[Int(folder)], "X") }

fn Case.folder_of(self, replica: Int) -> Folder { @places[replica] else Folder.all[replica] }

fn Case.winning_turn(self, at: Int) -> Int? {
  @rulings[at].order.bytes.find_where(name => @is_sound[Int(@folder_of(name - 'a'))][at])
}

fn Case.obtainable(self) -> List<Bool> { List.filled_by(3, at => @winning_turn(at) is not none) }

fn Earlier.text(self, same: Str) -> Text? {
  match self {
    :nothing => none
    :the_same => copy same
    :something_else => "own"
  }
}

pub fn Case.folder_before(self) -> Text? { @in_folder.text(original) }
pub fn Case.parts_before(self) -> Text? { @in_parts.text(with_gaps(@obtainable(), "\0")) }

fn Case.is_settled(self) -> Bool { not @rulings.has(:unsettled) }

fn Case.is_read(self) -> Bool {
  if @is_settled() { @in_folder is :nothing } else { @salvages }
}

fn Case.fate(self) -> Str {
  if @is_settled() and @in_folder is :the_same { return "kept" }
  if @is_settled() and @in_folder is :something_else { return "blocked" }
  if not @obtainable().has(false) { return "rebuilt" }
  if not (@salvages and @obtainable().has(true)) { return "incomplete" }
  if @in_parts is :something_else { "blocked" } else { "salvaged" }
}

table lacks(text: Str) -> Str {
  "_yz" => "0-0"
  "x_z" => "1-1"
  "xy_" => "2-2"
  "__z" => "0-1"
  "x__" => "1-2"
  "_y_" => "0-0, 2-2"
  else  => "0-2"
}

pub fn Case.ending(self) -> Ending {
  fate = @fate()
  has = if @is_read() { @obtainable() } else { @rulings.map(ruling => ruling is not :unsettled) }
  var report = match fate {
    "blocked" => "blocked      f: something else is there\n"
    "salvaged" | "incomplete" => "{fate.pad_end(13)}f: lacks bytes {lacks(with_gaps(has, "_"))}\n"
    else => ""
  }

  for name in "abc".bytes {
    has_failed = [0, 1, 2].any(at => {
      @rulings[at].order.find(name) is some(turn) and turn < (@winning_turn(at) else 3)
    })

    if @is_read() and has_failed { report += "failed       {Char(name)}: 1 file\n" }
  }

  counts =
    "rebuilt kept salvaged incomplete blocked".words().map(word => "{Int(word == fate)} {word}")
  Ending {
    exit_code: if fate is "rebuilt" | "kept" { Int(report != "") } else { 3 },
    report: "{report}1 file: {counts.join(", ")}\n",
    in_folder: if fate == "rebuilt" { copy original } else { @folder_before() },
    in_parts: if fate == "salvaged" { with_gaps(has, "\0") } else { @parts_before() },
  }
}
