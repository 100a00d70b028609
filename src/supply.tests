import system { FakeDisk }
import ./aging_disk { AgingDisk }
import ./plan { Plan }
import ./sample_recipes { Part, disputed, recipe_of, settled }
import ./stall_model { ModelDisk, Sector }

with Fs, Disk, FileInfo, FileControl = FakeDisk.new()

const names: List<Text> = ["a", "b", "c"]

fn small_supply() -> Supply {
  Supply { ..Supply.new(names.map(name => Replica.recorded(name, name)), 1), window_size: 4 }
}

// Returns what came of reading these copies from an aging disk, and what was drafted.
fn Supply.fetch_from(edit self, copies: [Text], parts: [Part]) -> (Haul, Text) {
  for index, text in copies { Fs.write_file("{names[index]}/f", text) }
  some([:file(wanted)]) =
    Plan.read(recipe_of([sample_recipes.file("f", parts)]))?.entries else panic("it has one file")

  io.remove("draft")
  draft = io.create_new("draft", none)
  haul = with Disk = AgingDisk {} { @fetch(wanted, draft) }
  (haul, io.read_text("draft"))
}

table State | text: Str {
  sound     | "abcdef"
  decayed   | "abcdeX"
  failing   | "abcde!"
  ending    | "abcd$f"
}

test "each range comes from the first copy that has it, and a bad one leaves nothing behind" (
  states: [[State; 3]; 3],
) {
  var supply = small_supply()
  (haul, drafted) = supply.fetch_from(
    states.map(held => held.map(state => state.text).join("")),
    names.map(source => settled("abcdef", source)),
  )

  var expected = "", failed = [false, false, false]
  for range, order in [[0, 1, 2], [1, 0, 2], [2, 0, 1]] {
    turn = order.find_where(replica => states[replica][range] is :sound)
    for replica in order[..turn else 3] { failed[replica] = true }
    expected += if turn is none { "\0".repeat(6) } else { "abcdef" }
    expect haul.obtained[range] == (turn is not none)
  }

  expect drafted.pad_end(18, '\0') == expected and haul.failed == failed
}

test "a short copy gives the ranges that it has, and an unsettled range isn't read" {
  var supply = small_supply()
  (haul, drafted) = supply.fetch_from(["aa~~c"], [settled("aa"), disputed(2), settled("cc")])
  expect haul.obtained == [true, false, false] and haul.failed == [true, true, true]
  expect drafted == "aa" and supply.stalls[0] == Stalls.new()
}

test "the time is the oldest of the copies that gave a range" {
  seconds = each([1, 20, 30], [1, 30, 20])
  for index, text in ["XXXX", "aaXX", "XXbb"] {
    Fs.write_file("{names[index]}/f", text)
    time = FileTime.from_seconds(seconds[index], 7)
    file_details.set_times("./{names[index]}/f", time, time)
  }

  var supply = small_supply()
  (haul, _) = supply.fetch_from([], [settled("aa"), settled("bb")])
  expect haul.modified == FileTime.from_seconds(20, 7)
}

test "a copy is given up on after three timeouts, and a replica after ten" {
  var supply = small_supply()
  started = Clock.now()
  outcomes: List<GivenUp?> = [:this_copy, :this_copy, :this_copy, :whole_replica, none]
  for given_up in outcomes {
    // The first range costs two timeouts, and the second one more.
    (haul, drafted) =
      supply.fetch_from(["~~~~~~cc", "aaaabbcc"], [settled("aaaa"), settled("bb"), settled("cc")])
    expect haul.given_up == [given_up, none, none] and haul.failed == [true, false, false]
    expect drafted == "aaaabbcc"
  }

  expect (Clock.now() - started).seconds() == 10 * 30
  expect supply.open(0, "f") is none and supply.open(1, "f") is not none
}

test "what's read from a dying disk, and given up on, matches a model" (
  files: [([Sector; 5], [Sector; 1], [Sector; 2]); 5],
) {
  var supply = small_supply(), model = ModelDisk {}
  for (long, single, short) in files {
    ranges: List<Text> = [text_of(long), text_of(single), text_of(short)]
    expected = model.rebuild(ranges, supply.window_size)
    (haul, _) = supply.fetch_from([ranges.join("")], ranges.map(text => settled(text)))
    expect haul.obtained == expected.votes and Disk.read_at.calls.size == model.reads
    expect expected.gave_up_on == haul.given_up[0].map(what => if what is :this_copy {
      "the copy in"
    } else {
      "the replica"
    })
  }
}

fn text_of(sectors: [Sector]) -> Text { sectors.map(sector => sector.text).join("") }
