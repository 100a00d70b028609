// Spells out the report that a test expects of a survey. It uses nothing of report.stet's.

const titles: List<Text> = [
  "intact files",
  "damaged files",
  "reprocessed files",
  "disputed files",
  "unreadable files",
  "short files",
  "missing files",
  "link files",
  "unconfirmed files",
  "unlisted folders",
  "outvoted bytes",
  "disputed bytes",
  "unreadable bytes",
]

// `brief` is the exact report, less the tally's rows of zeros and the warnings that the replicas
// share a file system. Each replica's name is one letter.
pub fn in_full(brief: Str) -> Text {
  brief.split_text("\n\n")
    .map(section => if section.starts_with(" ") { full_tally(section) } else { "{section}\n" })
    .join("\n")
}

fn full_tally(brief: Str) -> Text {
  var rows = brief.lines().map(row => copy row)
  heading = brief.lines()[0]
  zeros = heading.bytes.map(byte => if byte == ' ' { " " } else { "0" }).join("")
  for index, title in titles {
    if not brief.contains(title) { rows.insert(index + 1, title + zeros[title.size..]) }
  }

  names = heading.words().list()
  warnings = names[1..].map(name => "warning: {name} is on the same file system as {names[0]}\n")
  "{rows.join("\n")}\n\n{warnings.join("")}"
}
