// These tests run the real main on a simulated machine.
import codec
import sha256
import system { FakeDisk }
import server/scenarios {
  CommandResult, check_all_or_nothing, main_host, read_file, run_command, write_file,
}

const survey_all = "a b c --recipe out --block-size 4"
const old_recipe = `{"type":"survey","block_size":1,"replicas":[]}`

// Runs a test's commands on a machine whose replicas a, b and c have these copies of a file f.
fn with_copies(a: Str, b: Str, c: Str, scene: fn()) {
  scenarios.run(main, autostart: false, files: [("a/f", a), ("b/f", b), ("c/f", c)], scene)
}

fn recipe_lines() -> List<Text> {
  (read_file("out") else panic("there's no recipe")).lines().map(line => copy line)
}

fn checksum(text: Str) -> Text { "\"sha256\":\"{codec.hex(sha256.sha256(text))}\"," }

test "the recipe names a source for each range, or says that it's unsettled" with scenarios {
  with_copies("aaaaXbbbcccc", "aaaabbbbccc", "aaaabbbbcc", () => {
    expect run_command(survey_all).exit_code == 3
    lines = recipe_lines()
    expect lines[0]
      == `{"type":"survey","block_size":4,"replicas":[`
        + `{"name":"a","path":"/here/a"},{"name":"b","path":"/here/b"},{"name":"c","path":"/here/c"}]}`
    expect lines[1].starts_with(`{"type":"file","path":"f","size":12,"settled":false,`)
    expect lines[1].contains(`"copies":[{"replica":"a","findings":["damaged","unconfirmed"]},`)
    expect lines[1].ends_with(
      `"ranges":[`
        + `{"offset":0,"length":4,"source":"b",`
        + checksum("aaaa")
        + `"versions":[["a","b","c"]]},`
        + `{"offset":4,"length":4,"source":"b",`
        + checksum("bbbb")
        + `"versions":[["a"],["b","c"]]},`
        + `{"offset":8,"length":2,"source":"b",`
        + checksum("cc")
        + `"versions":[["a","b","c"]]},`
        + `{"offset":10,"length":1,"source":"b",`
        + checksum("c")
        + `"versions":[["a","b"]]},`
        + `{"offset":11,"length":1,"unsettled":"too_few_copies","versions":[],"unchecked":["a"]}]}`
    )
  })
}

test "the report lists what needs a decision, and tallies each disk" with scenarios {
  with_copies("aaaaXbbb", "aaaabbbb", "aaaabb", () => {
    write_file("a/flat", "aaaabbbbcccc")
    write_file("b/flat", "aaaabbbbcccc")
    write_file("c/flat", "AAAABBBBCCCC")
    write_file("b/new\nline", "lone")
    expect run_command(survey_all) == CommandResult {
      exit_code: 3,
      stdout: """
        reprocessed  flat: the copy in c has other contents throughout
        unsettled    new\\x0aline: 4 of 4 bytes (too few copies)

                           a  b   c
        intact files       1  2   0
        damaged files      1  0   0
        reprocessed files  0  0   1
        disputed files     0  0   0
        unreadable files   0  0   0
        short files        0  0   1
        missing files      1  0   1
        link files         0  0   0
        unconfirmed files  0  1   0
        unlisted folders   0  0   0
        outvoted bytes     2  0  12
        disputed bytes     0  0   0
        unreadable bytes   0  0   0

        warning: b is on the same file system as a
        warning: c is on the same file system as a

        3 files: 2 settled, 1 unsettled

        """,
    }
  })
}

test "the exit code says whether all is well, can be rebuilt or is unsettled" with scenarios {
  with_copies("good", "good", "good", () => {
    expect run_command(survey_all).exit_code == 0
    write_file("a/f", "gxod")
    expect run_command(survey_all).exit_code == 1
    write_file("b/f", "goxd")
    expect run_command(survey_all).exit_code == 3
  })
}

test "a folder that can't be listed is in the recipe and the report" with scenarios {
  with_copies("good", "good", "good", () => {
    write_file("b/night/hidden", "x")
    main_host().edit_disk(disk => with Fs, Disk, FileInfo, FileControl = edit disk {
      file_details.chmod("b/night", 0)
    })

    result = run_command(survey_all)
    expect result.exit_code == 3 and result.stdout.starts_with("unlisted     b/night: ")
    expect recipe_lines()[2]
      == `{"type":"gap","path":"night","reason":"unlisted","replica":"b","error":"denied"}`
  })
}

fn refusal(message: Str) -> CommandResult {
  CommandResult { exit_code: 2, stderr: "three-copies: {message}\n" }
}

test "a wrong command line is refused, and nothing is written" with scenarios {
  with_copies("x", "x", "x", () => {
    expect run_command("a b x -o out") == refusal("x: no such file or folder")
    expect run_command("a b c/f -o out") == refusal("c/f: it isn't a folder")
    expect run_command("a b a -o out") == refusal("a is named twice")
    expect run_command("a b -o out").exit_code == 2
    expect run_command("a b c -o out --block-size 0").exit_code == 2
    expect read_file("out") is none
  })
}

test "the recipe can't overwrite a copy" with scenarios {
  with_copies("x", "x", "x", () => {
    expect run_command("a b c -o a/../b/f")
      == refusal("the recipe can't be written inside the replica b")
    expect read_file("b/f") == "x"
  })
}

fn make_link(name: Str, target: Str) {
  main_host().edit_disk(disk => with Fs, Disk, FileInfo, FileControl = edit disk {
    file_details.make_symlink(system.any_path(target), system.any_path(name))
  })
}

test "the recipe can't be written where a replica's link leads" with scenarios {
  before: Str? = each(none, "", old_recipe)
  target = each("../other/out", "../other")
  replica = each("a", "c")
  with_copies("x", "x", "x", () => {
    write_file("other/f", "x")
    if before is some(text) { write_file("other/out", text) }
    make_link("{replica}/link", target)
    expect run_command("a b c -o other/out")
      == refusal("the recipe can't be written where {replica}/link leads")
    expect read_file("other/out") == before
    expect run_command("a b c -o out").stderr == "" and read_file("out") is not none
  })
}

// A disk error in a replica rightly changes the recipe, so errors have the next test to themselves.
test "after a kill or a power cut, the recipe is the old one or the whole new one" with scenarios {
  with_copies("x", "x", "x", () => {
    write_file("out", old_recipe)
    check_all_or_nothing(survey_all, except: [:error])
  })
}

test "whichever call fails, the damaged copy is never a source, and no copy changes"
    with scenarios {
  failing_call = each(0..120)
  with_copies("evil", "good", "good", () => {
    write_file("out", old_recipe)
    main_host().edit_disk(disk => { disk.failing_calls = [failing_call] })
    exit_code = run_command(survey_all).exit_code
    main_host().edit_disk(disk => {
      if failing_call == 119 { expect not disk.failing_calls.is_empty() }  // Every call was tried.
      disk.failing_calls = []
    })

    expect read_file("a/f") == "evil" and read_file("b/f") == "good" and read_file("c/f") == "good"
    if exit_code == 2 and read_file("out") == old_recipe { return }

    file =
      recipe_lines().first_where(line => line.contains(`"path":"f"`)) else panic("f is left out")
    expect not file.contains(`"source":"a"`)
    expect file.contains(`"settled":true`) == file.contains(`["b","c"]`)
    if file.contains(`"settled":false`) { expect exit_code == 3 }
  })
}
