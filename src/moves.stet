// Reads a rebuild's `--at NAME=PLACE` options, which say where replicas have moved to.

pub table Mistake | message: Str {
  malformed       | "it has to be NAME=PLACE"
  unknown_name    | "the recipe has no replica of that name"
  repeated_name   | "that name is given twice"
}

pub data BadMove { option: Text, mistake: Mistake }

// Returns the place that's given for each of `names`, if any.
pub fn read_moves(options: [Text], names: [Text]) -> List<Text?> {
  claim if succeeds { result.size == names.size }

  // A replica only moves where an option sends it, and no option is passed over.
  claim if succeeds {
    every replica, place in result {
      if place is some(path) {
        any option in options { says(option, names[replica], path) }
      }
    }
  }

  claim if succeeds {
    every option in options {
      any replica, place in result { place is some(path) and says(option, names[replica], path) }
    }
  }

  var places: List<Text?> = names.map(_ => none)
  for option in options {
    (name, place) = split(option) else fail BadMove { option, mistake: :malformed }
    replica = names.find(name) else fail BadMove { option, mistake: :unknown_name }
    if places[replica] is not none { fail BadMove { option, mistake: :repeated_name } }
    places[replica] = place
  }

  places
}

spec fn says(option: [u8], name: [u8], place: [u8]) -> Bool {
  option == name + ['='] + place and not place.has('=')
}

fn split(option: Str) -> (Str, Str)? {
  (name, some(place)) = option.cut_last('=') else return none
  if name.is_empty() or place.is_empty() { return none }
  (name, place)
}
