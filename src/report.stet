// Words the report that the operator reads. The recipe has the details.
import io
import system
import unicode { Align, format_table }
import ./diagnosis { Sign }
import ./findings { Finding, has_lost_to_blanks }
import ./recipe { Doubt }
import ./replicas { Replica }
import ./stalls { GivenUp }
import ./survey { Survey }
import ./tally { DiskTally, Tally }
import ./walk { Gap }

// `notices` has a line for each thing that calls for a person's decision.
pub type Report { pub readonly notices: Text = "" }

pub fn Report.new() -> Report { Report {} }

// A file's name mustn't be able to start a line or move the cursor.
fn Report.note(edit self, line: Str) { @notices.add("{system.unquoted_line(line)}\n") }

pub fn Report.add_file(edit self, replicas: [Replica], survey: Survey) {
  for index, replica in replicas {
    if survey.given_up[index] is some(what) { @note(stalled_line(survey.path, what, replica)) }
  }

  for index, replica in replicas {
    if survey.sign_of(index) is some(sign) {
      @note("reprocessed  {survey.path}: the copy in {replica.name} {describe_sign(sign)}")
    }
  }

  for index, replica in replicas {
    if has_lost_to_blanks(survey, index) {
      @note("blank        {survey.path}: the majority is blank where {replica.name} has data")
    }
  }

  if not survey.is_settled() {
    @note("unsettled    {survey.path}: {describe_unsettled(survey)}")
  }
}

pub fn Report.add_gap(edit self, replicas: [Replica], path: Str, gap: Gap) {
  @note(match gap {
    :unlisted(replica, reason) =>
      "unlisted     {io.error(replicas[replica].locate(path), reason).unquoted()}"
    :folder_link =>
      "skipped      {path}: a replica links to a folder there, and none has a real one"
    :special_file => "skipped      {path}: a replica has a pipe, a socket or a device there"
  })
}

pub fn stalled_line(path: Str, what: GivenUp, replica: Replica) -> Text {
  "stalled      {path}: gave up on {describe_given_up(what)} {replica.name}"
}

table describe_given_up(what: GivenUp) -> Str {
  :this_copy     => "the copy in"
  :whole_replica => "the replica"
}

table describe_sign(sign: Sign) -> Str {
  :rewritten_throughout => "has other contents throughout"
  :header_edited        => "is newer, and has another header"
}

table describe_doubt(doubt: Doubt) -> Str {
  :too_few_copies     => "too few copies"
  :no_majority        => "no majority"
  :may_be_reprocessed => "the majority may be reprocessed"
}

fn describe_unsettled(survey: Survey) -> Text {
  var bytes = 0, reasons = List<Str>()
  for step in survey.recipe.steps {
    :unsettled(doubt) = step.ruling else continue
    bytes += step.span.size()
    reasons.push_unique(describe_doubt(doubt))
  }

  if bytes == 0 { return describe_doubt(:too_few_copies) }
  "{bytes.with_commas()} of {survey.recipe.size.with_noun("byte")} ({reasons.join(", ")})"
}

pub fn Report.text(self, replicas: [Replica], tally: Tally) -> Text {
  files = tally.file_count().with_noun("file")
  sections: List<Text> = [
    @notices,
    disk_table(replicas, tally.disks),
    shared_disk_warnings(replicas),
    "{files}: {tally.settled_files.with_commas()} settled, {tally.unsettled_files.with_commas()} unsettled\n",
  ]

  sections.filter(section => not section.is_empty()).join("\n")
}

fn disk_table(replicas: [Replica], disks: [DiskTally]) -> Text {
  var rows: List<List<Text>> = [[""] + replicas.map(replica => copy replica.name)]
  rows.push(row("intact files", disks, disk => disk.intact_files))
  for finding in Finding.all {
    rows.push(row("{finding.name} files", disks, disk => disk.files_with(finding)))
  }

  rows.push(row("unlisted folders", disks, disk => disk.unlisted_folders))
  rows.push(row("outvoted bytes", disks, disk => disk.outvoted_bytes))
  rows.push(row("disputed bytes", disks, disk => disk.disputed_bytes))
  rows.push(row("unreadable bytes", disks, disk => disk.unreadable_bytes))
  format_table(rows, [Align.left] + replicas.map(_ => Align.right))
}

fn row(title: Str, disks: [DiskTally], count: fn(DiskTally) -> i128) -> List<Text> {
  [copy title] + disks.map(disk => "{count(disk)}".with_commas())
}

// A mount point whose disk isn't mounted looks like this too.
fn shared_disk_warnings(replicas: [Replica]) -> Text {
  var warnings = ""
  for index, replica in replicas {
    first = replicas[..index].first_where(other => other.shares_a_disk_with(replica)) else continue
    warning = "warning: {replica.name} is on the same file system as {first.name}"
    warnings.add("{system.unquoted_line(warning)}\n")
  }

  warnings
}
