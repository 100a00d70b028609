import system
import ./sample_recipes { disputed, file, gap, header, recipe_of, settled }

fn only_file(line: Str) -> Wanted {
  plan = Plan.read(recipe_of([line])) else panic("it has no file")
  [:file(wanted)] = plan.entries else panic("it has other entries")
  wanted
}

test "a range's source is tried first, and then the rest of its group in order" {
  wanted = only_file(file("night/f", [
    settled("aa", "b"),
    disputed(3),
    settled("c", "c", `[["b"],["a","c"]]`),
  ]))
  expect wanted.path == "night/f" and wanted.size == 6 and not wanted.is_settled
  expect wanted.ranges.map(range => (range.start, range.end)) == [(0, 2), (2, 5), (5, 6)]
  expect wanted.ranges.map(range => copy range.suppliers) == [[1, 0, 2], [], [2, 0]]
}

fn with_hex(hex: Str) -> Text {
  file("g", []).replace(`"size"`, "\"path_hex\":\"{hex}\",\"size\"")
}

test "a path's exact bytes come from its hex" {
  expect system.raw_name_bytes(only_file(with_hex("66ff")).path) == [0x66, 0xff]
}

test "a recipe with no file gives no plan" {
  expect Plan.read(each("", header, recipe_of([gap("", "unlisted")]))) is none
}

// The lines around it show that the first bad one is reported.
fn expect_flaw(line: Str, flaw: Flaw) {
  _ = Plan.read(recipe_of([file("f", []), line, "junk"])) catch bad {
    expect bad == BadLine { number: 3, flaw }
    return
  }

  panic("it was accepted")
}

test "a malformed line is refused" {
  good = file("g", [settled("aaaa")])
  for line in [
    "",
    "[]",
    header,
    good[..good.size - 1],
    good.replace(`"file"`, `"folder"`),
    good.replace(`"size":4`, `"size":-4`),
    good.replace("true", "false"),
    good.replace(`"sha256"`, `"md5"`),
    good.replace(`"sha256":"`, `"sha256":"00`),
    good.replace(`"sha256":"6`, `"sha256":"x`),
    good.replace(`"source"`, `"origin"`),
    good.replace(`"source"`, `"unsettled":"no_majority","source"`),
    file("g", [disputed(4)]).replace("false", "true"),
    file("g", [settled("aaaa", "a", `[["a","a"]]`)]),
    file("g", [settled("aaaa", "a", `[["a","b"],["b"]]`)]),
    file("g", [settled("aaaa", "a", `[["a","z"]]`)]),
    with_hex("6"),
    gap("g", "lost"),
  ] {
    expect_flaw(line, :malformed)
  }
}

test "a path that doesn't just go down is refused" {
  path = each("/g", "..", "../g", "d/../g", "d/..", "./f", "d//g", "g/", "g\0")
  expect_flaw(each(file(path, []), gap(path, "unlisted"), with_hex(codec.hex(path))), :unsafe_path)
  expect_flaw(file("", []), :unsafe_path)
  expect only_file(file("..g/g../...", [])).path == "..g/g../..."
}

test "a file can't be repeated, however it's spelled" {
  expect_flaw(each(file("f", [settled("x")]), with_hex("66")), :repeated_file)
}

test "ranges have to cover the file exactly once" {
  good = file("g", [settled("aaaa"), disputed(2)])
  for (from, to) in [
    (`"size":6`, `"size":5`),
    (`"size":6`, `"size":7`),
    (`"offset":0`, `"offset":1`),
    (`"offset":4,"length":2`, `"offset":3,"length":3`),
    (`"offset":4,"length":2`, `"offset":5,"length":1`),
    (`"length":2`, `"length":9223372036854775807`),
  ] {
    expect_flaw(good.replace(from, to), :bad_cover)
  }

  expect_flaw(file("g", [disputed(4), disputed(each(0, -1))]), :bad_cover)
}

test "a source needs a majority of at least two" {
  versions = each("[]", `[["a"]]`, `[["a"],["b"]]`, `[["a"],["b","c"]]`, `[["b","c"]]`)
  expect_flaw(file("g", [settled("aaaa", "a", versions)]), :no_majority)
}

test "a tie is no majority" {
  tied = recipe_of([file("f", [settled("aaaa", "a", `[["a","b"],["c","d"]]`)])])
  expect Plan.read(
    tied.replace(`"replicas":[`, `"replicas":[{"name":"d","path":"d"},`)
  ) fails BadLine { number: 2, flaw: :no_majority }
}

test "the first line has to be a sound header" {
  first = each(
    "",
    file("g", []),
    header.replace(":4", ":0"),
    header.replace(`"name":"b"`, `"name":"a"`),
    header.replace(`"path":"b"`, `"path":""`),
  )
  expect Plan.read("{first}\n{file("f", [])}") fails BadLine { number: 1, flaw: :malformed }
}
