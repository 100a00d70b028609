// Words a rebuild's report, and chooses its exit code.
import system
import ./plan { GapReason, Wanted }
import ./replicas { Replica }
import ./report { stalled_line }
import ./supply { Haul }

// `obtained` has an item for each of the file's ranges. If it wasn't read, the settled ones count.
pub type Outcome =
  | rebuilt
  | kept
  | salvaged(obtained: List<Bool>)
  | incomplete(obtained: List<Bool>)
  | blocked

// `failed_files` has an item for each replica.
pub type RebuildReport {
  lines: List<Text> = [],
  failed_files: List<Size>,
  has_unlisted: Bool = false,
  rebuilt: Size = 0,
  kept: Size = 0,
  salvaged: Size = 0,
  incomplete: Size = 0,
  blocked: Size = 0,
}
  // Each file that isn't rebuilt or kept has a line.
  claim @lines.size >= @left_out()
  claim every method { @left_out() >= (old self).left_out() }

spec fn RebuildReport.left_out(self) -> Int { @salvaged + @incomplete + @blocked }

pub fn RebuildReport.new(replica_count: Size) -> RebuildReport {
  RebuildReport { failed_files: List.filled(replica_count, 0) }
}

pub fn RebuildReport.add_haul(edit self, replicas: [Replica], path: Str, haul: Haul) {
  for index, replica in replicas {
    if haul.given_up[index] is some(what) { @lines.push(stalled_line(path, what, replica)) }
    if haul.failed[index] { @failed_files[index] += 1 }
  }
}

pub fn RebuildReport.add_file(edit self, file: Wanted, outcome: Outcome) {
  claim @file_count() == (old self).file_count() + 1
  claim outcome is :rebuilt | :kept or @left_out() == (old self).left_out() + 1

  match outcome {
    :rebuilt => @rebuilt += 1
    :kept => @kept += 1
    :salvaged(obtained) => {
      @salvaged += 1
      @lines.push("salvaged     {file.path}: {describe_lack(file, obtained)}")
    }
    :incomplete(obtained) => {
      @incomplete += 1
      @lines.push("incomplete   {file.path}: {describe_lack(file, obtained)}")
    }
    :blocked => {
      @blocked += 1
      @lines.push("blocked      {file.path}: something else is there")
    }
  }
}

pub fn RebuildReport.add_gap(edit self, path: Str, reason: GapReason) {
  if reason is :unlisted { @has_unlisted = true }
  @lines.push("gap          {path}: {reason.name}")
}

fn describe_lack(file: Wanted, obtained: [Bool]) -> Text {
  if file.size == 0 { return "too few copies" }

  var runs = List<Text>(), start = 0
  for index, range in file.ranges {
    if obtained[index] {
      start = range.end
    } else if obtained.get(index + 1) != false {
      runs.push("{start}-{range.end - 1}")
    }
  }

  "lacks bytes {runs.join(", ")}"
}

pub fn RebuildReport.text(self, replicas: [Replica]) -> Text {
  var lines = copy @lines
  for index, count in @failed_files {
    if count > 0 {
      lines.push("failed       {replicas[index].name}: {count.with_noun("file")}")
    }
  }

  totals = [
    (@rebuilt, "rebuilt"),
    (@kept, "kept"),
    (@salvaged, "salvaged"),
    (@incomplete, "incomplete"),
    (@blocked, "blocked"),
  ]

  counts = totals.map(((count, word)) => "{count.with_commas()} {word}")
  lines.push("{@file_count().with_noun("file")}: {counts.join(", ")}")

  // A file's name mustn't be able to start a line or move the cursor.
  lines.map(line => "{system.unquoted_line(line)}\n").join("")
}

pub fn RebuildReport.file_count(self) -> Int {
  @rebuilt + @kept + @salvaged + @incomplete + @blocked
}

pub fn RebuildReport.exit_code(self) -> u8 {
  claim (result == 3) == (@left_out() > 0 or @has_unlisted)

  // The operator is never told that all is well while there's something to read about.
  claim if result == 0 { @lines.is_empty() and @rebuilt + @kept == @file_count() }

  if @salvaged + @incomplete + @blocked > 0 or @has_unlisted { return 3 }
  if not @lines.is_empty() or @failed_files.any(count => count > 0) { 1 } else { 0 }
}
