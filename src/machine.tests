// Sets up and inspects a simulated machine, on which a test runs the real main.
import file_details
import system
import server/scenarios { CommandResult, main_host, run_command, write_file }
import ./expected_report { in_full }
import ./main as tool

pub const survey_all = "a b c --recipe out --block-size 4"
pub const old_recipe = `{"type":"survey","block_size":1,"replicas":[]}`

pub fn with_files(files: [(Str, Str)], scene: fn()) {
  scenarios.run(tool.main, autostart: false, () => {
    for (path, text) in files { write_file(path, text) }
    scene()
  })
}

// The replicas a, b and c have these copies of a file f.
pub fn with_copies(a: Str, b: Str, c: Str, scene: fn()) {
  scenarios.run(tool.main, autostart: false, files: [("a/f", a), ("b/f", b), ("c/f", c)], scene)
}

// The replicas are named from a on.
pub fn write_copies(path: Str, copies: [Str]) {
  for index, text in copies { write_file("{"abcde"[index..index + 1]}/{path}", text) }
}

pub fn make_folder(path: Str) {
  main_host().edit_disk(disk => { disk.folders[path] = true })
}

pub fn make_link(name: Str, target: Str) {
  main_host().edit_disk(disk => with Fs, Disk, FileInfo, FileControl = edit disk {
    file_details.make_symlink(system.any_path(target), system.any_path(name))
  })
}

pub fn set_mode(path: Str, mode: u16) {
  main_host().edit_disk(disk => with Fs, Disk, FileInfo, FileControl = edit disk {
    file_details.chmod(system.any_path(path), mode)
  })
}

// Every file on the machine whose path starts with `prefix`, including any draft.
pub fn files_in(prefix: Str) -> List<(Text, Text)> {
  var found = List<(Text, Text)>()
  main_host().edit_disk(
    disk => for path, bytes in disk.files {
      if path.strip_prefix(prefix) is some(rest) { found.push((copy rest, bytes.utf8_lossy())) }
    }
  )

  found.sorted()
}

pub fn printed(exit_code: Int, lines: [Str]) -> CommandResult {
  CommandResult { exit_code, stdout: lines.join("\n") + "\n" }
}

pub fn refused(message: Str) -> CommandResult {
  CommandResult { exit_code: 2, stderr: "three-copies: {message}\n" }
}

// The command has to be refused before it tries to write anything.
pub fn expect_refusal(command: Str, message: Str) {
  var changes = 0
  main_host().edit_disk(disk => { changes = disk.changes_tried })
  expect run_command(command) == refused(message)
  main_host().edit_disk(disk => { expect disk.changes_tried == changes })
}

// Surveys a replica for each of these copies of m31.fits.
pub fn expect_report(copies: [Str], options: Str, exit_code: u8, brief: Str) {
  replicas = "a b c d e".words().list()[..copies.size]
  with_files([], () => {
    write_copies("m31.fits", copies)
    expect run_command("{replicas.join(" ")} --recipe recipe.jsonl {options}")
      == CommandResult { exit_code, stdout: in_full(brief) }
  })
}

// Runs a command of which one file call fails. Each is tried in turn.
pub fn run_with_failing_call(command: Str, call_count: Int) -> CommandResult {
  failing_call = each(0..call_count)
  main_host().edit_disk(disk => { disk.failing_calls = [failing_call] })
  result = run_command(command)
  main_host().edit_disk(disk => {
    // Every call was tried.
    if failing_call == call_count - 1 { expect not disk.failing_calls.is_empty() }
    disk.failing_calls = []
  })

  result
}
