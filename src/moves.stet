// Reads a rebuild's `--at NAME=PLACE` options, which say where replicas have moved to.
import io
import ./location { locate }
import ./refusal { Refusal }
import ./replicas { Replica, root_from, stop_unless_disk_fault }

table Mistake   | message: Str {
  malformed     | "it has to be NAME=PLACE"
  unknown_name  | "the recipe has no replica of that name"
  repeated_name | "that name is given twice"
}

data BadMove { option: Text, mistake: Mistake }

// Returns the folder that `--at` gives for each replica, if any, named as it was typed.
pub fn find_places(moves: [Text], recorded: [Replica]) -> List<Replica?> {
  paths = read_moves(moves, recorded.map(replica => copy replica.name)) catch bad {
    fail Refusal { message: "--at {bad.option}: {bad.mistake.message}" }
  }

  paths.map(path => if path is some(typed) { find_place(typed) } else { none })
}

fn find_place(path: Str) -> Replica {
  root = root_from(path)
  is_folder = (io.stat(root)?.kind == :folder) catch e {
    stop_unless_disk_fault(e)

    // That opens it, but a folder on a failing disk may still be known to its parent.
    if not locate(root, :roughly).is_folder() {
      fail Refusal { message: "{path} isn't a folder ({e.unquoted()})" }
    }

    true
  }

  if not is_folder { fail Refusal { message: "{path} isn't a folder" } }
  Replica.recorded(path, path)
}

// Returns the place that's given for each of `names`, if any.
fn read_moves(options: [Text], names: [Text]) -> List<Text?> {
  claim if succeeds { result.size == names.size }

  // A replica only moves where an option sends it, and no option is passed over.
  claim if succeeds {
    every replica, place in result {
      if place is some(path) {
        any option in options { says(option, names[replica], path) }
      }
    }
  }

  claim if succeeds {
    every option in options {
      any replica, place in result { place is some(path) and says(option, names[replica], path) }
    }
  }

  var places: List<Text?> = names.map(_ => none)
  for option in options {
    (name, place) = split(option) else fail BadMove { option, mistake: :malformed }
    replica = names.find(name) else fail BadMove { option, mistake: :unknown_name }
    if places[replica] is not none { fail BadMove { option, mistake: :repeated_name } }
    places[replica] = place
  }

  places
}

spec fn says(option: [u8], name: [u8], place: [u8]) -> Bool {
  option == name + ['='] + place and not place.has('=')
}

fn split(option: Str) -> (Str, Str)? {
  (name, some(place)) = option.cut_last('=') else return none
  if name.is_empty() or place.is_empty() { return none }
  (name, place)
}
