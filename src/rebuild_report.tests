import ./plan { Plan }
import ./sample_recipes { disputed, recipe_of }

fn wanted(path: Str, lengths: [Int]) -> Wanted {
  line = sample_recipes.file(path, lengths.map(length => disputed(length)))
  some([:file(file)]) = Plan.read(recipe_of([line]))?.entries else panic("it has one file")
  file
}

fn two_replicas() -> List<Replica> {
  ["a", "b"].map(name => Replica { name, root: "./{name}", real_path: name, top: :not_opened })
}

test "the report has a line for each trouble, and then the failures and the totals" {
  replicas = two_replicas()
  var report = RebuildReport.new(2)
  report.add_haul(replicas, "m31.fits", Haul {
    failed: [true, false],
    given_up: [:this_copy, none],
  })

  report.add_file(wanted("m31.fits", [4]), :rebuilt)
  report.add_file(wanted("m32.fits", [4]), :kept)
  report.add_file(wanted("m33.fits", [4; 5]), :incomplete([true, false, false, true, false]))
  report.add_file(wanted("flat.fits", []), :incomplete([]))
  report.add_file(wanted("m42.fits", [8, 1]), :salvaged([true, false]))
  report.add_file(wanted("m51\n.fits", [4]), :blocked)
  report.add_gap("night2", :unlisted)
  expect report.text(replicas) == """
    stalled      m31.fits: gave up on the copy in a
    incomplete   m33.fits: lacks bytes 4-11, 16-19
    incomplete   flat.fits: too few copies
    salvaged     m42.fits: lacks bytes 8-8
    blocked      m51\\x0a.fits: something else is there
    gap          night2: unlisted
    failed       a: 1 file
    6 files: 1 rebuilt, 1 kept, 1 salvaged, 2 incomplete, 1 blocked

    """
}

test "counts have commas, and offsets don't" {
  var report = RebuildReport { failed_files: [0, 1000], kept: 2000 }
  report.add_file(wanted("f", [1000, 1000, 1000]), :incomplete([true, false, true]))
  expect report.text(two_replicas()) == """
    incomplete   f: lacks bytes 1000-1999
    failed       b: 1,000 files
    2,001 files: 0 rebuilt, 2,000 kept, 0 salvaged, 1 incomplete, 0 blocked

    """
}

test "the exit code is that of the worst trouble" {
  (outcome, file_code) = each(
    (Outcome.rebuilt, 0),
    (:kept, 0),
    (:salvaged([true, false]), 3),
    (:incomplete([true, false]), 3),
    (:blocked, 3),
  )

  gap: GapReason? = each(none, :folder_link, :special_file, :unlisted)
  has_failed = each(false, true)
  var report = RebuildReport.new(2)
  report.add_haul(two_replicas(), "f", Haul { failed: [false, has_failed], given_up: [none, none] })
  report.add_file(wanted("f", [1, 1]), outcome)
  if gap is some(reason) { report.add_gap("g", reason) }
  gap_code = if gap == :unlisted { 3 } else { Int(gap is not none) }
  expect Int(report.exit_code()) == [file_code, gap_code, Int(has_failed)].max()
}
