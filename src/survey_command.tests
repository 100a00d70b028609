// These tests run the real main on a simulated machine.
import codec
import json
import sha256
import server/scenarios {
  CommandResult, check_all_or_nothing, main_host, read_file, run_command, write_file,
}
import ./archive_model { Archive, names }
import ./findings { Finding }
import ./machine {
  expect_report, make_folder, make_link, old_recipe, refused, run_with_failing_call, set_mode,
  survey_all, with_copies, with_files, write_copies,
}
import ./seen_output { SeenFile, SeenRange, cell }

fn recipe_lines() -> List<Text> {
  (read_file("out") else panic("there's no recipe")).lines().map(line => copy line)
}

fn checksum(text: Str) -> Text { "\"sha256\":\"{codec.hex(sha256.sha256(text))}\"," }

test "the recipe names a source for each range, or says that it's unsettled" with scenarios {
  with_copies("aaaaXbbbcccc", "aaaabbbbccc", "aaaabbbbcc", () => {
    expect run_command(survey_all).exit_code == 3
    lines = recipe_lines()
    expect lines[0]
      == `{"type":"survey","block_size":4,"replicas":[`
        + `{"name":"a","path":"/here/a"},{"name":"b","path":"/here/b"},{"name":"c","path":"/here/c"}]}`
    expect lines[1].starts_with(`{"type":"file","path":"f","size":12,"settled":false,`)
    expect lines[1].contains(`"copies":[{"replica":"a","findings":["damaged","unconfirmed"]},`)
    expect lines[1].ends_with(
      `"ranges":[`
        + `{"offset":0,"length":4,"source":"b",`
        + checksum("aaaa")
        + `"versions":[["a","b","c"]]},`
        + `{"offset":4,"length":4,"source":"b",`
        + checksum("bbbb")
        + `"versions":[["a"],["b","c"]]},`
        + `{"offset":8,"length":2,"source":"b",`
        + checksum("cc")
        + `"versions":[["a","b","c"]]},`
        + `{"offset":10,"length":1,"source":"b",`
        + checksum("c")
        + `"versions":[["a","b"]]},`
        + `{"offset":11,"length":1,"unsettled":"too_few_copies","versions":[],"unchecked":["a"]}]}`
    )
  })
}

test "the report lists what needs a decision, and tallies each disk" with scenarios {
  with_copies("aaaaXbbb", "aaaabbbb", "aaaabb", () => {
    write_file("a/flat", "aaaabbbbcccc")
    write_file("b/flat", "aaaabbbbcccc")
    write_file("c/flat", "AAAABBBBCCCC")
    write_file("b/new\nline", "lone")
    expect run_command(survey_all) == CommandResult {
      exit_code: 3,
      stdout: """
        reprocessed  flat: the copy in c has other contents throughout
        unsettled    new\\x0aline: 4 of 4 bytes (too few copies)

                           a  b   c
        intact files       1  2   0
        damaged files      1  0   0
        reprocessed files  0  0   1
        disputed files     0  0   0
        unreadable files   0  0   0
        short files        0  0   1
        missing files      1  0   1
        link files         0  0   0
        unconfirmed files  0  1   0
        unlisted folders   0  0   0
        outvoted bytes     2  0  12
        disputed bytes     0  0   0
        unreadable bytes   0  0   0

        warning: b is on the same file system as a
        warning: c is on the same file system as a

        3 files: 2 settled, 1 unsettled

        """,
    }
  })
}

test "the exit code says whether all is well, can be rebuilt or is unsettled" with scenarios {
  with_copies("good", "good", "good", () => {
    expect run_command(survey_all).exit_code == 0
    write_file("a/f", "gxod")
    expect run_command(survey_all).exit_code == 1
    write_file("b/f", "goxd")
    expect run_command(survey_all).exit_code == 3
  })
}

test "a folder that can't be listed is in the recipe and the report" with scenarios {
  with_copies("good", "good", "good", () => {
    write_file("b/night/hidden", "x")
    set_mode("b/night", 0)
    result = run_command(survey_all)
    expect result.exit_code == 3 and result.stdout.starts_with("unlisted     b/night: ")
    expect recipe_lines()[2]
      == `{"type":"gap","path":"night","reason":"unlisted","replica":"b","error":"denied"}`
  })
}

test "a name that's skipped is in the recipe, the report and the exit code" with scenarios {
  reason = each("folder_link", "special_file")
  with_copies("good", "good", "good", () => {
    main_host().edit_disk(disk => with Fs, Disk, FileInfo, FileControl = edit disk {
      if reason == "folder_link" {
        file_details.make_symlink("/here/a", "b/odd")
      } else {
        file_details.make_pipe("b/odd", 0o600)
      }
    })

    result = run_command(survey_all)
    expect result.exit_code == 1 and result.stdout.starts_with("skipped      odd: ")
    expect recipe_lines()[2] == `{"type":"gap","path":"odd","reason":"` + reason + `"}`
  })
}

test "a link to nothing is an unsettled file" with scenarios {
  with_copies("good", "good", "good", () => {
    make_link("b/lost", each("gone", "lost"))
    result = run_command(survey_all)
    expect result.exit_code == 3
      and result.stdout.starts_with("unsettled    lost: too few copies\n")
  })
}

// A disk error in a replica rightly changes the recipe, so errors have the next test to themselves.
test "after a kill or a power cut, the recipe is the old one or the whole new one" with scenarios {
  with_copies("x", "x", "x", () => {
    write_file("out", old_recipe)
    check_all_or_nothing(survey_all, except: [:error])
  })
}

test "whichever call fails, the damaged copy is never a source, and no copy changes"
    with scenarios {
  with_copies("evil", "good", "good", () => {
    write_file("out", old_recipe)
    exit_code = run_with_failing_call(survey_all, 130).exit_code
    expect read_file("a/f") == "evil" and read_file("b/f") == "good" and read_file("c/f") == "good"
    if exit_code == 2 and read_file("out") == old_recipe { return }

    file =
      recipe_lines().first_where(line => line.contains(`"path":"f"`)) else panic("f is left out")
    expect not file.contains(`"source":"a"`)
    expect file.contains(`"settled":true`) == file.contains(`["b","c"]`)
    if file.contains(`"settled":false`) { expect exit_code == 3 }
  })
}

fn named(replicas: [Int]) -> List<Text> { replicas.map(replica => copy names[replica]).sorted() }

fn expect_range(range: SeenRange, archive: Archive) {
  end = range.offset + range.length
  for at in range.offset..end {
    majority = named(archive.trusted(at))
    expect if range.source is some(name) { majority.has(name) } else { majority.is_empty() }
    expect range.versions.map(group => group.sorted()).sorted()
      == archive.versions(at).map(group => named(group)).sorted()
    expect range.unreadable.sorted() == named(archive.unreadable(at))
    expect range.unchecked == named(archive.unchecked(at))
  }

  if range.source is some(name) {
    held = archive.text(names.find(name) else panic("it was in the majority"))
    expect range.sha256 == codec.hex(sha256.sha256(held[range.offset..end]))
  }
}

fn expect_column(report: Str, replica: Int, archive: Archive) {
  findings = archive.findings(replica)
  expect cell(report, "intact files", replica) == Int(findings.is_empty())
  for finding in Finding.all {
    expect cell(report, "{finding.name} files", replica) == Int(findings.has(finding.name))
  }

  for (title, fault) in [
    ("outvoted", "damaged"),
    ("disputed", "disputed"),
    ("unreadable", "unreadable"),
  ] {
    expect cell(report, "{title} bytes", replica)
      == archive.faults(replica).count(found => found == fault)
  }
}

test "sources, findings and columns name the right replicas, whichever are missing or links" (
  archive: Archive,
) with scenarios {
  with_files([], () => {
    main_host().edit_disk(disk => archive.make(edit disk))
    result = run_command("{names.join(" ")} --recipe out --block-size 1")
    if every replica in 0..names.size { archive.speaker(replica) is none } {
      expect result == refused("no replica has a file") and read_file("out") is none
      return
    }

    file = json.decode<SeenFile>(recipe_lines()[1])
    var covered = 0
    for range in file.ranges {
      expect range.offset == covered
      expect_range(range, archive)
      covered += range.length
    }

    expect covered == file.size == archive.size() and file.settled == archive.is_settled()
    expect file.copies.map(entry => copy entry.replica) == names
    expect result.stdout.lines().any(line => line.words().map(word => copy word) == names)
    for replica, entry in file.copies {
      expect entry.findings == archive.findings(replica)
      expect (entry.link_to else entry.replica) == names[archive.speaker(replica) else replica]
      expect_column(result.stdout, replica, archive)
    }

    has_finding = file.copies.any(entry => not entry.findings.is_empty())
    expect result.exit_code == if file.settled { Int(has_finding) } else { 3 }
    expect result.stdout.starts_with("unsettled    f: ") == not file.settled
  })
}

test "a reprocessed copy is named rightly after one that's missing" with scenarios {
  with_copies("aaaabbbbcccc", "AAAABBBBCCCC", "aaaabbbbcccc", () => {
    write_file("bare/g", "")
    expect run_command("bare {survey_all}").stdout
        .lines()
        .filter(line => line.starts_with("reprocessed  "))
      == ["reprocessed  f: the copy in b has other contents throughout"]
    file = json.decode<SeenFile>(recipe_lines()[1])
    expect file.copies.map(entry => copy entry.sign) == [none, none, "rewritten_throughout", none]
    expect file.ranges.map(range => copy range.source) == ["a"]
  })
}

const one_intact_file = """
                     a  b  c
  intact files       1  1  1

  1 file: 1 settled, 0 unsettled
  """

test "an empty file is still a file" with scenarios {
  expect_report(["", "", ""], "", 0, one_intact_file)
}

test "a file of one FITS record is intact" with scenarios {
  record = ("SIMPLE  =                    T".pad_end(80) + "END").pad_end(2880)
  expect_report([record, record, record], "", 0, one_intact_file)
}

test "three empty folders are refused, and the last recipe is kept" with scenarios {
  with_files([], () => {
    for replica in ["a", "b", "c"] { make_folder(replica) }
    write_file("out", old_recipe)
    expect run_command(survey_all) == refused("no replica has a file")
    expect read_file("out") == old_recipe
  })
}

type Entry = nothing | empty_folders | empty_file | dangling_link | folder_link | locked_folder

fn make_entry(path: Str, entry: Entry) {
  match entry {
    :nothing => {}
    :empty_folders => make_folder("{path}/inner")
    :empty_file => write_file("{path}/inner", "")
    :dangling_link => make_link(path, "gone")
    :folder_link => make_link(path, "/")
    :locked_folder => {
      make_folder(path)
      set_mode(path, 0)
    }
  }
}

test "a survey is refused, and leaves no trace, just when it finds no file" with scenarios {
  before: Str? = each(none, "", old_recipe)
  entries = [each(Entry.nothing, :empty_folders), each(Entry.all), :nothing]
  with_files([], () => {
    if before is some(text) { write_file("out", text) }
    for index, replica in ["a", "b", "c"] {
      make_folder(replica)
      make_entry("{replica}/in_{replica}", entries[index])
    }

    result = run_command(survey_all)
    if not entries.any(entry => entry is :empty_file | :dangling_link) {
      gaps = match entries[1] {
        :folder_link =>
          "skipped      in_b: a replica links to a folder there, and none has a real one\n"
        :locked_folder => "unlisted     b/in_b: access is denied\n"
        else => ""
      }

      stderr = "{gaps}three-copies: no replica has a file\n"
      expect result == CommandResult { exit_code: 2, stderr } and read_file("out") == before
      main_host().edit_disk(disk => { expect disk.files.size == Int(before is not none) })
    } else {
      expect result.stderr == "" and recipe_lines().size == 2
      expect result.exit_code == 3
    }
  })
}

test "three replicas that can't be listed are named, and the last recipe is kept" with scenarios {
  with_copies("x", "x", "x", () => {
    write_file("out", old_recipe)
    for replica in ["a", "b", "c"] { make_entry(replica, :locked_folder) }
    result = run_command(survey_all)
    expect result.exit_code == 2 and result.stdout == "" and read_file("out") == old_recipe
    for replica in ["a", "b", "c"] { expect result.stderr.contains("unlisted     {replica}: ") }
  })
}
