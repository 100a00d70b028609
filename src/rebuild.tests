// These tests run the real main on a simulated machine.
import sim
import tasks
import server/scenarios {
  CommandResult, check_concurrent, main_host, power_loss, read_file, remove_file, run_command,
  write_file,
}
import ./expected_report { in_full }
import ./machine {
  expect_refusal, files_in, make_link, printed, run_with_failing_call, set_mode, with_files,
  write_copies,
}
import ./rebuild_model { Case, Ending, Folder }
import ./sample_recipes { disputed, file, gap, recipe_of, settled, unchecked }

const rebuild_new = "rebuild recipe new"
const rebuild_and_salvage = "rebuild recipe new --salvage parts"

test "a survey's recipe rebuilds a file that has no intact copy, and then keeps it" with scenarios {
  with_files(
    [
      ("a/night/m31.fits", "M31 Xn Andromeda"),
      ("b/night/m31.fits", "M31 in AndrXmeda"),
      ("c/night/m31.fits", "M31 in AndromedX"),
      ("x/night/m31.fits", "M31 in Andromeda"),
      ("y/night/m31.fits", "M31 in Andromeda"),
    ],
    () => {
      for replica in "a b c x y".words() { write_file("{replica}/done", "") }
      expect run_command("a b c --recipe recipe --block-size 4").exit_code == 1
      expect run_command(rebuild_new)
        == printed(0, ["2 files: 2 rebuilt, 0 kept, 0 salvaged, 0 incomplete, 0 blocked"])
      expect files_in("new/") == [("done", ""), ("night/m31.fits", "M31 in Andromeda")]
      expect run_command("new x y --recipe check").exit_code == 0

      write_file("a/night/m31.fits", "it would fail if it were read")
      expect run_command(rebuild_new)
        == printed(0, ["2 files: 0 rebuilt, 2 kept, 0 salvaged, 0 incomplete, 0 blocked"])
    },
  )
}

test "the rest of a group stands in for a source that's gone or has decayed" with scenarios {
  recipe = recipe_of([
    file("m31.fits", [settled("aaaabbbb")]),
    file("m33.fits", [settled("ccccdddd")]),
    file("m42.fits", [settled("eeeeffff")]),
  ])

  with_files(
    [
      ("recipe", recipe),
      ("b/m31.fits", "aaaabbbb"),
      ("c/m31.fits", "aaaabbbb"),
      ("b/m33.fits", "ccccdXdd"),
      ("c/m33.fits", "ccccdddd"),
      ("b/m42.fits", "eeeeffff"),
      ("c/m42.fits", "eeeeffff"),
      ("new/m42.fits", "eeeeffff"),
    ],
    () => {
      expect run_command(rebuild_new) == printed(1, [
        "failed       a: 2 files",
        "failed       b: 1 file",
        "3 files: 2 rebuilt, 1 kept, 0 salvaged, 0 incomplete, 0 blocked",
      ])
      expect files_in("new/") == files_in("c/")
    },
  )
}

fn with_troubled_archive(scene: fn()) {
  outvotes_c = `[["a","b"],["c"]]`
  recipe = recipe_of([
    file("flat.fits", []).replace("true", "false"),
    file("lone.fits", [unchecked(4, "b")]),
    file("m31.fits", [settled("aaaabbbb")]),
    file("m33.fits", [
      settled("aaaa"),
      disputed(4),
      settled("cccc", "a", outvotes_c),
      settled("ddddeeeeffffgggg"),
      unchecked(1, "c"),
    ]),
    file("m42.fits", [settled("aaaa"), settled("bbbb", "a", outvotes_c), settled("cccc")]),
    file("m51.fits", [settled("whirlpool")]),
    gap("pipe", "special_file"),
  ])

  with_files(
    [
      ("recipe", recipe),
      ("a/flat.fits", ""),
      ("b/lone.fits", "only"),
      ("a/m33.fits", "aaaa1bbbYcccddddeeeeffffgggg"),
      ("b/m33.fits", "aaaa2bbb"),
      ("c/m33.fits", "aaaa3bbbcccXddddeeeeffffggggh"),
      ("a/m42.fits", "aaaabbYbcccc"),
      ("c/m42.fits", "aaaabXbbcccc"),
      ("new/m51.fits", "whirlpool, with my notes"),
    ],
    () => {
      for replica in "a b c".words() {
        write_file("{replica}/m31.fits", "aaaabbbb")
        write_file("{replica}/m51.fits", "whirlpool")
      }

      scene()
    },
  )
}

test "incomplete and blocked files are reported, and stay out of the folder" with scenarios {
  with_troubled_archive(() => {
    expect run_command(rebuild_new) == printed(3, [
      "incomplete   flat.fits: too few copies",
      "incomplete   lone.fits: lacks bytes 0-3",
      "incomplete   m33.fits: lacks bytes 4-7, 28-28",
      "incomplete   m42.fits: lacks bytes 4-7",
      "blocked      m51.fits: something else is there",
      "gap          pipe: special_file",
      "failed       a: 1 file",
      "failed       b: 1 file",
      "6 files: 1 rebuilt, 0 kept, 0 salvaged, 4 incomplete, 1 blocked",
    ])
    expect files_in("new/") == [("m31.fits", "aaaabbbb"), ("m51.fits", "whirlpool, with my notes")]
  })
}

test "what can be had of an incomplete file is salvaged, and counts again later" with scenarios {
  with_troubled_archive(() => {
    _ = run_command(rebuild_new)
    report = printed(3, [
      "incomplete   flat.fits: too few copies",
      "incomplete   lone.fits: lacks bytes 0-3",
      "salvaged     m33.fits: lacks bytes 4-11, 28-28",
      "salvaged     m42.fits: lacks bytes 4-7",
      "blocked      m51.fits: something else is there",
      "gap          pipe: special_file",
      "failed       a: 2 files",
      "failed       b: 2 files",
      "6 files: 0 rebuilt, 1 kept, 2 salvaged, 2 incomplete, 1 blocked",
    ])

    // /tmp is another disk.
    parts = each("parts", "/tmp/parts")
    for _ in 0..2 {
      expect run_command("{rebuild_new} --salvage {parts}") == report
      expect files_in("new/").map(found => copy found.0) == ["m31.fits", "m51.fits"]
      expect files_in("{parts}/") == [
        ("m33.fits", "aaaa\0\0\0\0\0\0\0\0ddddeeeeffffgggg\0"),
        ("m42.fits", "aaaa\0\0\0\0cccc"),
      ]
    }
  })
}

test "an earlier salvage that's better or worse blocks a new one" with scenarios {
  with_troubled_archive(() => {
    _ = run_command(rebuild_and_salvage)
    before = files_in("parts/")
    write_file("b/m33.fits", "aaaa2bbbcccc")
    write_file("a/m42.fits", "aaaa")
    write_file("c/m42.fits", "aaaa")
    report = run_command(rebuild_and_salvage).stdout
    expect report.contains("blocked      m33.fits") and report.contains("blocked      m42.fits")
    expect files_in("parts/") == before
  })
}

test "a survey's unsettled ranges are salvaged as zeros, and a lone empty file isn't"
    with scenarios {
  report = """
    unsettled    flat.fits: too few copies
    unsettled    m31.fits: 5 of 17 bytes (no majority, too few copies)

                       a  b  c
    intact files       1  0  1
    disputed files     1  1  1
    short files        0  1  1
    missing files      0  2  1
    unconfirmed files  2  0  0
    disputed bytes     4  4  4

    3 files: 1 settled, 2 unsettled
    """
  with_files(
    [("a/dark.fits", "DARKDARK"), ("c/dark.fits", "DARKDARK"), ("a/flat.fits", "")],
    () => {
      write_copies("m31.fits", ["M31 Xn Andromeda!", "M31 iX Andromeda", "M31 in A"])
      expect run_command("a b c -o recipe --block-size 4")
        == CommandResult { exit_code: 3, stdout: in_full(report) }
      for counts in ["1 rebuilt, 0 kept", "0 rebuilt, 1 kept"] {
        expect run_command(rebuild_and_salvage) == printed(3, [
          "incomplete   flat.fits: too few copies",
          "salvaged     m31.fits: lacks bytes 4-7, 16-16",
          "3 files: {counts}, 1 salvaged, 1 incomplete, 0 blocked",
        ])
        expect files_in("parts/") == [("m31.fits", "M31 \0\0\0\0ndromeda\0")]
      }
    },
  )
}

test "what's in FOLDER2 only blocks a file of which some range was obtained" with scenarios {
  decayed = [settled("aaaa"), settled("bbbb", "a", `[["a","b"],["c"]]`)]
  unsettled = [settled("aaaa"), disputed(4)]
  recipe = recipe_of([
    file("decayed_lost.fits", [settled("aaaa")]),
    file("decayed_other.fits", decayed),
    file("decayed_same.fits", decayed),
    file("night/m31.fits", [settled("M31 in Andromeda")]),
    file("unsettled_lost.fits", unsettled),
    file("unsettled_other.fits", unsettled),
  ])

  with_files([("recipe", recipe), ("new/night", "mine")], () => {
    write_copies("decayed_lost.fits", ["aaXa"; 3])
    write_copies("decayed_other.fits", ["aaaabXbb"; 3])
    write_copies("decayed_same.fits", ["aaaabXbb"; 3])
    write_copies("night/m31.fits", ["M31 in Andromeda"; 3])
    write_copies("unsettled_lost.fits", ["aaXaaaaa", "aaXabbbb", "aaXacccc"])
    write_copies("unsettled_other.fits", ["aaaaaaaa", "aaaabbbb", "aaaacccc"])
    write_file("parts/decayed_same.fits", "aaaa\0\0\0\0")
    for name in "decayed_lost decayed_other unsettled_lost unsettled_other".words() {
      write_file("parts/{name}.fits", "mine")
    }

    before = files_in("")
    expect run_command(rebuild_and_salvage) == printed(3, [
      "incomplete   decayed_lost.fits: lacks bytes 0-3",
      "blocked      decayed_other.fits: something else is there",
      "salvaged     decayed_same.fits: lacks bytes 4-7",
      "blocked      night/m31.fits: something else is there",
      "incomplete   unsettled_lost.fits: lacks bytes 0-7",
      "blocked      unsettled_other.fits: something else is there",
      "failed       a: 4 files",
      "failed       b: 4 files",
      "failed       c: 2 files",
      "6 files: 0 rebuilt, 0 kept, 1 salvaged, 2 incomplete, 3 blocked",
    ])
    expect files_in("") == before
  })
}

test "a settled file of which nothing is left doesn't need FOLDER2" with scenarios {
  recipe = recipe_of([file("night/f", [settled("aaaa")])])
  with_files([("recipe", recipe), ("parts/night/mine", "")], () => {
    set_mode("parts/night", 0o500)
    expect run_command(rebuild_and_salvage).stdout.starts_with("incomplete   night/f: ")
  })
}

test "what's written and reported matches a model" (drawn: Case) with scenarios {
  case = Case { ..drawn, places: each([none, none, none], drawn.places) }
  with_files([("recipe", case.recipe())], () => {
    for folder in Folder.all { write_file("{folder.name}/f", case.copy_in(folder)) }
    if case.folder_before() is some(text) { write_file("new/f", text) }
    if case.parts_before() is some(text) { write_file("parts/f", text) }

    command = if case.salvages { rebuild_and_salvage } else { rebuild_new }
    result = run_command(command + case.at_options())
    expect case.ending() == Ending {
      exit_code: result.exit_code,
      report: result.stdout,
      in_folder: read_file("new/f"),
      in_parts: read_file("parts/f"),
    }

    expect files_in("") == named_files_in("")
  })
}

test "of a file and a folder that have one name, the first blocks the other" with scenarios {
  (first, second) = each(("f", "f/g"), ("f/g", "f"))
  with_files([("recipe", recipe_of([file(first, []), file(second, [])]))], () => {
    expect run_command(rebuild_new) == printed(3, [
      "blocked      {second}: something else is there",
      "2 files: 1 rebuilt, 0 kept, 0 salvaged, 0 incomplete, 1 blocked",
    ])
  })
}

test "a bad recipe is refused before anything is written" with scenarios {
  outvoted = settled("bbbb", "a", `[["a"],["b","c"]]`)
  recipe = recipe_of([file("m31.fits", [settled("aaaa")]), file("m33.fits", [outvoted])])
  with_files([("recipe", recipe), ("a/m31.fits", "aaaa"), ("a/m33.fits", "bbbb")], () => {
    expect_refusal(rebuild_new, "recipe: line 3: a source's group isn't a majority of at least two")
    write_file("recipe", recipe_of([gap("night", "unlisted")]))
    expect_refusal(rebuild_new, "recipe has no file")
    expect_refusal("rebuild other new", "other: no such file or folder")
  })
}

test "a folder that overlaps a replica is refused before anything is written" with scenarios {
  with_troubled_archive(() => {
    expect_refusal("rebuild recipe c/new", "c/new overlaps c")
    expect_refusal("rebuild recipe .", ". overlaps a")
    make_link("b/moved", "../other/night")
    expect_refusal("rebuild recipe other", "other overlaps b/moved")

    write_file("other/night/f", "x")
    set_mode("b", 0o100)
    expect_refusal("rebuild recipe b/moved/new", "b/moved/new overlaps b")
    expect_refusal("rebuild recipe b/moved", "b/moved overlaps b")
  })
}

test "the folder for salvage can't overlap a replica or the other folder" with scenarios {
  with_troubled_archive(() => {
    make_link("link", "fresh")
    expect_refusal("rebuild recipe fresh --salvage b/parts", "b/parts overlaps b")
    expect_refusal("rebuild recipe new --salvage new/parts", "new/parts overlaps new")
    for parts in ["fresh/er", "fresh", "./fresh/er/parts", "link/er"] {
      expect_refusal("rebuild recipe fresh/er --salvage {parts}", "{parts} overlaps fresh/er")
    }
  })
}

const one_rebuilt = "1 file: 1 rebuilt, 0 kept, 0 salvaged, 0 incomplete, 0 blocked"

// Each of a, b and c was outvoted on one range.
const patchwork = recipe_of([
  file("night/m31.fits", [
    settled("M31 "),
    settled("in A", "b", `[["a"],["b","c"]]`),
    settled("ndro", "a", `[["a","c"],["b"]]`),
    settled("meda", "a", `[["a","b"],["c"]]`),
  ]),
])

test "replicas are read where --at says, and may swap places" with scenarios {
  with_files(
    [
      ("recipe", patchwork),
      ("b/night/m31.fits", "M31 Xn Andromeda"),
      ("a/night/m31.fits", "M31 in AndrXmeda"),
      ("mnt/3/night/m31.fits", "M31 in AndromedX"),
    ],
    () => {
      expect run_command("{rebuild_new} --at c=mnt/3 --at a=b --at b=a")
        == printed(0, [one_rebuilt])
      expect files_in("new/") == [("night/m31.fits", "M31 in Andromeda")]
      expect read_file("recipe") == patchwork
    },
  )
}

test "two replicas may share a place, and neither is tried at its recorded path" with scenarios {
  with_files(
    [
      ("recipe", patchwork),
      ("clone/night/m31.fits", "M31 Xn Andromeda"),
      ("b/night/m31.fits", "M31 in AndrXmeda"),
    ],
    () => {
      expect run_command("{rebuild_and_salvage} --at a=clone --at b=clone") == printed(3, [
        "salvaged     night/m31.fits: lacks bytes 4-7",
        "failed       b: 1 file",
        "failed       c: 1 file",
        "1 file: 0 rebuilt, 0 kept, 1 salvaged, 0 incomplete, 0 blocked",
      ])
      expect files_in("parts/") == [("night/m31.fits", "M31 \0\0\0\0ndromeda")]
    },
  )
}

fn with_clone(scene: fn()) {
  with_files([("recipe", recipe_of([file("m31.fits", [settled("M31 in Andromeda")])]))], () => {
    for folder in "a b c clone".words() { write_file("{folder}/m31.fits", "M31 in Andromeda") }
    scene()
  })
}

test "the rest of a group stands in for a copy that's wrong or missing at its place"
    with scenarios {
  with_clone(() => {
    remove_file("clone/m31.fits")
    if each(true, false) { write_file("clone/m31.fits", "M31 Xn Andromeda") }
    expect run_command("{rebuild_new} --at a=clone")
      == printed(1, ["failed       a: 1 file", one_rebuilt])
    expect files_in("new/") == files_in("b/")
  })
}

test "a name may have an = or a dash, and a place may be a link" with scenarios {
  with_clone(() => {
    name = each("disk=1", "-a", "/mnt/1/")
    place = each("clone", "link", "/here/link/", "./b/../clone/.")
    recipe = read_file("recipe") else panic("it was just written")
    write_file("recipe", recipe.replace(`"a"`, "\"{name}\""))
    remove_file("a/m31.fits")
    make_link("link", "clone")
    expect run_command("rebuild --at {name}={place} recipe new") == printed(0, [one_rebuilt])
  })
}

test "a bad --at is refused before anything is written" with scenarios {
  with_clone(() => {
    at = "{rebuild_and_salvage} --at"
    expect_refusal("{at} a", "--at a: it has to be NAME=PLACE")
    expect_refusal("{at} ''", "--at : it has to be NAME=PLACE")
    expect_refusal("{at} ./a=clone", "--at ./a=clone: the recipe has no replica of that name")
    expect_refusal("{at} a=clone --at a=clone", "--at a=clone: that name is given twice")
  })
}

test "a place that isn't a folder is refused, even if it wouldn't be read" with scenarios {
  with_clone(() => {
    make_link("dangling", "gone")
    for place in ["clnoe", "dangling", "recipe", "recipe/below"] {
      expect_refusal("{rebuild_new} --at c={place}", "{place} isn't a folder")
    }

    set_mode("clone", 0)
    expect_refusal(
      "{rebuild_new} --at c=clone/c",
      "clone/c isn't a folder (clone/c: access is denied)",
    )
  })
}

test "neither folder may overlap a place, the path that it replaces, or what they link to"
    with scenarios {
  with_clone(() => {
    command = "rebuild recipe --at a=clone" + each("", " new --salvage")
    replica = each("clone", "a")
    make_link("{replica}/night", "../other/night")
    expect_refusal("{command} {replica}", "{replica} overlaps {replica}")
    expect_refusal("{command} {replica}/new", "{replica}/new overlaps {replica}")
    expect_refusal("{command} other", "other overlaps {replica}/night")

    write_file("mnt/2/m31.fits", "")
    expect_refusal("{command} mnt --at b=mnt/2", "mnt overlaps mnt/2")
  })
}

test "a replica that has moved away still has its recorded path" with scenarios {
  with_files([("recipe", patchwork), ("moved/f", "")], () => {
    expect_refusal("rebuild recipe a/new --at a=moved", "a/new overlaps a")
  })
}

test "a recorded path that has become a loop of links only costs that replica" with scenarios {
  with_clone(() => {
    recipe = read_file("recipe") else panic("it was just written")
    write_file("recipe", recipe.replace(`"path":"a"`, `"path":"mnt/a"`))
    for folder in ["mnt", "other"] { write_file("{folder}/notes", "") }
    make_link("mnt/a", each("a", "gone/../a", "../other/loop"))
    make_link("other/loop", "loop")

    expect run_command("{rebuild_new} --at a=clone") == printed(0, [one_rebuilt])
    expect run_command("rebuild recipe newer")
      == printed(1, ["failed       a: 1 file", one_rebuilt])
    expect files_in("new/") == files_in("b/") and files_in("newer/") == files_in("b/")
    for folder in ["mnt", "mnt/a", "mnt/a/new"] {
      expect_refusal("rebuild recipe {folder} --at a=clone", "{folder} overlaps a")
    }
  })
}

test "a folder that the survey couldn't list is a gap, though every file is rebuilt"
    with scenarios {
  with_clone(() => {
    recipe = read_file("recipe") else panic("it was just written")
    line = `{"type":"gap","path":"night","reason":"unlisted","replica":"b","error":"denied"}`
    write_file("recipe", "{recipe}{line}\n")
    expect run_command(rebuild_new) == printed(3, ["gap          night: unlisted", one_rebuilt])
  })
}

// The source of f has decayed, g is unsettled, and no copy has the end of h any more.
fn with_three_files(scene: fn()) {
  recipe = recipe_of([
    file("night/f", [settled("aa"), settled("bb")]),
    file("night/g", [disputed(1), settled("cc")]),
    file("night/h", [settled("dd"), settled("e")]),
  ])

  with_files(
    [
      ("recipe", recipe),
      ("a/night/f", "aabX"),
      ("b/night/f", "aabb"),
      ("a/night/g", "?cc"),
      ("a/night/h", "ddX"),
    ],
    scene,
  )
}

const whole: List<(Text, Text)> = [("night/f", "aabb")]
const salvages: List<(Text, Text)> = [("night/g", "\0cc"), ("night/h", "dd\0")]

fn named_files_in(prefix: Str) -> List<(Text, Text)> {
  files_in(prefix).filter(found => not found.0.contains(".three-copies-"))
}

test "a kill or a power cut leaves only whole files, and the same command finishes the job"
    with scenarios {
  with_three_files(() => {
    _ = simulate(only: [:crash, :power_loss], () => run_command(rebuild_and_salvage))
    expect named_files_in("new/").all(found => whole.has(found))
    expect named_files_in("parts/").all(found => salvages.has(found))

    expect run_command(rebuild_and_salvage).stdout
      .ends_with("2 salvaged, 0 incomplete, 0 blocked\n")
    power_loss()
    expect files_in("new/") == whole and files_in("parts/") == salvages
  })
}

test "a killed run's drafts are removed even if their files can no longer be had" with scenarios {
  with_three_files(() => {
    _ = simulate(only: [:crash], () => run_command(rebuild_and_salvage))
    for path in ["a/night/f", "b/night/f", "a/night/g", "a/night/h"] { remove_file(path) }
    expect run_command(rebuild_and_salvage).exit_code == 3 and files_in("") == named_files_in("")
  })
}

test "a killed run may be finished with other --at options, or none" with scenarios {
  with_three_files(() => {
    for (path, text) in files_in("a/") { write_file("clone/{path}", text) }
    _ = simulate(only: [:crash], () => run_command("{rebuild_and_salvage} --at a=clone"))
    expect run_command(rebuild_and_salvage + each("", " --at a=b --at b=a")).exit_code == 3
    expect files_in("new/") == whole and files_in("parts/") == salvages
  })
}

test "whichever call fails, a file is whole or reported, and no copy changes" with scenarios {
  with_three_files(() => {
    before = files_in("")
    result = run_with_failing_call(rebuild_and_salvage, 500)
    power_loss()
    expect files_in("").filter(found => found.0.cut('/').0 is not "new" | "parts") == before
    if result.exit_code == 2 {
      expect result.stdout == "" and named_files_in("new/").all(found => whole.has(found))
    } else {
      is_reported = result.stdout.contains(" night/f: ")
      expect result.exit_code == 3 and files_in("new/") == if is_reported { [] } else { whole }
    }
  })
}

// Replica a is recorded as mnt/a, and both that and its clone are links to folders on one disk.
fn with_old_disk(scene: fn()) {
  recipe = recipe_of([file("f", [settled("aa")])]).replace(`"path":"a"`, `"path":"/here/mnt/a"`)
  with_files([("recipe", recipe)], () => {
    for folder in ["mnt/disk/a", "mnt/disk/clone", "b"] { write_file("{folder}/f", "aa") }
    for name in ["a", "clone"] { make_link("mnt/{name}", "disk/{name}") }
    scene()
  })
}

test "no failing call at a recorded path or a place stops a rebuild" with scenarios {
  with_old_disk(() => {
    result = run_with_failing_call(rebuild_new + each("", " --at a=mnt/clone"), 400)
    if result.exit_code == 2 {
      path = result.stderr.trim_prefix("three-copies: ").cut(':').0.trim_prefix("/here/")
      expect path is "recipe" | "/" | "/here" | "" | "." or path.starts_with("new")
    } else {
      expect files_in("new/") == [("f", "aa")]
      expect [printed(0, [one_rebuilt]), printed(1, ["failed       a: 1 file", one_rebuilt])].has(
        result
      )
    }
  })
}

test "no failing call lets a folder that holds or lies in a replica through" with scenarios {
  with_old_disk(() => {
    before = files_in("")
    result = run_with_failing_call("rebuild recipe {each("mnt/disk", "mnt/disk/a/new")}", 200)
    expect result.exit_code == 2 and files_in("") == before
  })
}

test "a full disk stops the rebuild, and leaves no draft" with scenarios {
  with_three_files(() => {
    main_host().edit_disk(disk => { disk.free_bytes = 1 })
    result = run_command(rebuild_new)
    expect result.exit_code == 2 and result.stdout == "" and result.stderr.contains("full")
    expect files_in("new/").is_empty()
  })
}

// Runs a rebuild, with `meddle` before one of its file operations. Each is tried in turn.
fn rebuild_despite(meddle: concurrent fn()) -> CommandResult {
  operation = each(1..=300)
  (result, meddled) =
    sim.pause_at_file_operation(operation, 1s, () => run_command(rebuild_new), _ => meddle())
  if operation == 300 { expect meddled is none }  // Every operation was tried.
  result
}

test "a copy that changes during the rebuild never gets into the folder" with scenarios {
  with_three_files(() => {
    text = each("aaXb", "aab")
    result = rebuild_despite(() => write_file("b/night/f", text))
    is_reported = result.stdout.starts_with("incomplete   night/f: lacks bytes 2-3\n")
    expect files_in("new/") == if is_reported { [] } else { whole }
  })
}

test "a file of mine that arrives during the rebuild isn't replaced" with scenarios {
  with_three_files(() => {
    result = rebuild_despite(() => if read_file("new/night/f") is none {
      for path in ["new/night/f", "witness"] { write_file(path, "mine") }
    })

    is_blocked = result.stdout.starts_with("blocked      night/f")
    expect is_blocked == (read_file("witness") is not none)
    expect files_in("new/") == if is_blocked { [("night/f", "mine")] } else { whole }
  })
}

test "two rebuilds at once take turns" with scenarios {
  with_three_files(() => check_concurrent(rebuild_and_salvage, rebuild_and_salvage))
}

// The first one's salvage of h is in the second one's FOLDER, so the order shows.
test "two rebuilds take turns if each one's FOLDER is the other's FOLDER2" with scenarios {
  with_three_files(
    () => check_concurrent(rebuild_and_salvage, "rebuild recipe parts --salvage new")
  )
}

// Picks the FOLDER and FOLDER2 of a rebuild that runs beside one into x, with salvage in y/night.
fn each_pair_of_folders() -> (Str, Str) {
  each(
    ("x", "z"),
    ("x/night", "z"),
    ("z", "x/night"),
    ("y", "x/night"),
    ("x/night", "y"),
    ("y/night/night", "z"),
  )
}

// Either command may be paused before any of its file operations.
fn run_together(first: Str, second: Str) -> (CommandResult, CommandResult) {
  simulate(only: [], () => tasks.all(() => run_command(first), () => run_command(second)))
}

fn expect_job_done(result: CommandResult, folder: Str, parts: Str) {
  expect result.stdout.ends_with("2 salvaged, 0 incomplete, 0 blocked\n")
  for (path, text) in whole { expect read_file("{folder}/{path}") == text }
  for (path, text) in salvages { expect read_file("{parts}/{path}") == text }
}

test "two rebuilds both finish with their own files, however their folders overlap" with scenarios {
  (folder, parts) = each_pair_of_folders()
  with_three_files(() => {
    (first, second) = run_together(
      "rebuild recipe x --salvage y/night",
      "rebuild recipe {folder} --salvage {parts}",
    )
    expect_job_done(first, "x", "y/night")
    expect_job_done(second, folder, parts)
    expect files_in("") == named_files_in("")
  })
}

test "a rebuild into a subfolder may start at any point of another" with scenarios {
  with_three_files(() => {
    write_file("new/night/mine", "")
    check_concurrent(rebuild_new, "rebuild recipe new/night")
  })
}

test "two rebuilds that have the same files to write don't block each other" with scenarios {
  with_three_files(() => {
    recipe = read_file("recipe") else panic("it was just written")
    write_file("one_night", recipe.replace("night/", ""))
    places = "--at a=a/night --at b=b/night"
    (first, second) = run_together(
      rebuild_and_salvage,
      "rebuild one_night new/night --salvage parts/night {places}",
    )
    for result in [first, second] { expect_job_done(result, "new", "parts") }
  })
}
